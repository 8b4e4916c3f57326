// The team that most scenes begin with.
import calls { Edit, ExportCall, Seen }
import test_tabs { BrowserTab, css }
import server/scenarios { TestClient }
import ./account { joined }
import ./backlog
import ./cards { Card }
import ./invitations
import ./sponsoring
import ./task { Notes, Outcome, Title, Wording, Work }
import ./tasks
import ./team { GraceDays, QuietDays, SponsorshipLimit, WorkLimit }
import ./teams { Settings }
import ./work { PuttingBack }
import ./roster

// Ann is the lead.
pub data Crew { id: Text, code: Text, ann: TestClient, bo: TestClient, cy: TestClient }

pub fn Crew.new(
  grace_days: GraceDays = 7,
  limit: SponsorshipLimit = 2,
  work_limit: WorkLimit = 2,
  quiet_days: QuietDays = 5,
) -> Crew {
  (ann, bo, cy) = (joined("Ann"), joined("Bo"), joined("Cy"))
  id = ann.send(Server.teams.create(Settings {
    name: "Web",
    grace_days,
    limit,
    work_limit,
    quiet_days,
  }))

  code = new_code(ann, id)
  bo.send(Server.invitations.accept(id, code))
  cy.send(Server.invitations.accept(id, code))
  Crew { id, code, ann, bo, cy }
}

pub fn new_code(lead: TestClient, team_id: Str) -> Text {
  lead.send(Server.invitations.renew(team_id))
  lead.send(Server.invitations.current_code(team_id)) else panic("it has just been made")
}

pub fn Crew.path(self, rest: Str = "") -> Text { "/teams/{@id}{rest}" }

pub fn Crew.id_of(self, name: Str) -> Text {
  everyone = @cy.send(Server.roster.members(@id))
  everyone.first_where(member => member.name == name)?.id else panic("they aren't on the team")
}

// Has Cy add a task, and returns its id.
pub fn Crew.add(self, title: Title, notes: Notes = "") -> Text {
  @cy.send(Server.tasks.add(@id, Wording { title, notes }))
}

// Has Ann add the tasks A, B, C and D, and returns their ids.
pub fn Crew.add_four(self) -> (Text, Text, Text, Text) {
  ids = ["A", "B", "C", "D"].map(title => {
    @ann.send(Server.tasks.add(@id, Wording { title: Title(title), notes: "" }))
  })

  (ids[0], ids[1], ids[2], ids[3])
}

// The task as Ann is shown it.
pub fn Crew.card(self, id: Str) -> Card { @ann.send(Server.tasks.one(@id, id)) }

pub fn Crew.sponsor(self, id: Str) -> ExportCall<()> {
  Server.sponsoring.sponsor(@id, id, Seen.of(@card(id).wording))
}

pub fn Crew.start(self, id: Str) -> ExportCall<()> {
  Server.work.start(@id, id, Seen.of(@card(id).wording))
}

pub fn Crew.close(self, id: Str, outcome: Outcome = :finished) -> ExportCall<()> {
  Server.work.close(@id, id, @seen_work(id), outcome)
}

pub fn Crew.hand_over(self, id: Str, name: Str) -> ExportCall<()> {
  Server.work.hand_over(@id, id, @seen_work(id), @id_of(name))
}

pub fn Crew.check_in(self, id: Str) -> ExportCall<()> { Server.work.check_in(@id, id) }

pub fn Crew.take_over(self, id: Str) -> ExportCall<()> {
  Server.work.take_over(@id, id, @seen_work(id))
}

pub fn Crew.put_back(self, id: Str, would_lapse: Bool = false) -> ExportCall<()> {
  Server.work.put_back(@id, id, Seen.of(PuttingBack { work: @seen_work(id).value, would_lapse }))
}

pub fn Crew.change_settings(self, change: fn(edit Settings)) -> ExportCall<Settings> {
  current = @ann.send(Server.teams.one(@id)).settings
  var settings = copy current
  change(edit settings)
  Server.teams.change_settings(@id, Edit.of(current, settings))
}

pub fn Crew.seen_work(self, id: Str) -> Seen<Work> {
  Seen.of(@card(id).work else panic("it hasn't been started"))
}

pub fn Crew.live_titles(self) -> List<Text> {
  @ann.send(Server.backlog.live_tasks(@id)).map(card => Text(card.wording.title))
}

// The titles of the tasks in one part of a screen.
pub fn titles(tab: BrowserTab, part: Str) -> List<Text> { tab.texts(css("{part} h3")) }
