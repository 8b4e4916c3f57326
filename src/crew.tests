// The team that most scenes begin with, and the calls that they make about it. A helper that
// returns an ExportCall only makes the call up, from what's saved now, and the scene says who sends
// it.
import calls { Edit, ExportCall, Seen }
import test_tabs { BrowserTab, css }
import server/scenarios { TestClient }
import ./account { joined }
import ./backlog
import ./cards { Card }
import ./invitations
import ./sponsoring
import ./task { Notes, Outcome, Title, Wording, Work }
import ./tasks
import ./team { GraceDays, QuietDays, SponsorshipLimit, WorkLimit }
import ./teams { Settings }
import ./work { PuttingBack }
import ./roster

// Ann is the lead.
pub data Crew { id: Text, code: Text, ann: TestClient, bo: TestClient, cy: TestClient }

pub fn Crew.new(
  grace_days: GraceDays = 7,
  limit: SponsorshipLimit = 2,
  work_limit: WorkLimit = 2,
  quiet_days: QuietDays = 5,
) -> Crew {
  (ann, bo, cy) = (joined("Ann"), joined("Bo"), joined("Cy"))
  settings = Settings { name: "Web", grace_days, limit, work_limit, quiet_days }
  (id, code) = start_team(ann, settings, [copy bo, copy cy])
  Crew { id, code, ann, bo, cy }
}

// The others join by its link. Returns the team's id and the link's code.
pub fn start_team(lead: TestClient, settings: Settings, others: [TestClient] = []) -> (Text, Text) {
  id = lead.send(Server.teams.create(settings))
  code = new_code(lead, id)
  for member in others { member.send(Server.invitations.accept(id, code)) }
  (id, code)
}

pub fn new_code(lead: TestClient, team_id: Str) -> Text {
  lead.send(Server.invitations.renew(team_id))
  lead.send(Server.invitations.current_code(team_id)) else panic("it has just been made")
}

pub fn Crew.path(self, rest: Str = "") -> Text { "/teams/{@id}{rest}" }

pub fn Crew.id_of(self, name: Str) -> Text {
  everyone = @cy.send(Server.roster.members(@id))
  everyone.first_where(member => member.name == name)?.id else panic("they aren't on the team")
}

// Returns the new task's id. Cy adds it, unless it's `by` someone else.
pub fn Crew.add(self, title: Title, notes: Notes = "", by: TestClient? = none) -> Text {
  (by else @cy).send(Server.tasks.add(@id, Wording { title, notes }))
}

// Adds the tasks A, B, C and D as `add` does, and returns their ids.
pub fn Crew.add_four(self, by: TestClient? = none) -> (Text, Text, Text, Text) {
  (@add("A", by: by), @add("B", by: by), @add("C", by: by), @add("D", by: by))
}

// The task as Ann is shown it.
pub fn Crew.card(self, id: Str) -> Card { @ann.send(Server.tasks.one(@id, id)) }

// What isn't given stays as it is.
pub fn Crew.reword(
  self,
  id: Str,
  title: Title? = none,
  notes: Notes? = none,
) -> ExportCall<Wording> {
  rewording(@ann, @id, id, title: title, notes: notes)
}

pub fn Crew.sponsor(self, id: Str) -> ExportCall<()> {
  Server.sponsoring.sponsor(@id, id, Seen.of(@card(id).wording))
}

pub fn Crew.start(self, id: Str) -> ExportCall<()> {
  Server.work.start(@id, id, Seen.of(@card(id).wording))
}

pub fn Crew.close(self, id: Str, outcome: Outcome = :finished) -> ExportCall<()> {
  Server.work.close(@id, id, @seen_work(id), outcome)
}

pub fn Crew.hand_over(self, id: Str, name: Str) -> ExportCall<()> {
  Server.work.hand_over(@id, id, @seen_work(id), @id_of(name))
}

pub fn Crew.check_in(self, id: Str) -> ExportCall<()> { Server.work.check_in(@id, id) }

pub fn Crew.take_over(self, id: Str) -> ExportCall<()> {
  Server.work.take_over(@id, id, @seen_work(id))
}

pub fn Crew.put_back(self, id: Str, would_lapse: Bool = false) -> ExportCall<()> {
  Server.work.put_back(@id, id, Seen.of(PuttingBack { work: @seen_work(id).value, would_lapse }))
}

pub fn Crew.settings(self) -> Settings { @ann.send(Server.teams.one(@id)).settings }

pub fn Crew.change_settings(self, change: fn(edit Settings)) -> ExportCall<Settings> {
  changing_settings(@ann, @id, change)
}

pub fn Crew.seen_work(self, id: Str) -> Seen<Work> { work_seen_by(@ann, @id, id) }

pub fn Crew.live_titles(self) -> List<Text> {
  @ann.send(Server.backlog.live_tasks(@id)).map(card => Text(card.wording.title))
}

// The titles of the tasks in one part of a screen.
pub fn titles(tab: BrowserTab, part: Str) -> List<Text> { tab.texts(css("{part} h3")) }

// ## For any team
// Each of these first has `member` read what's saved.

pub fn rewording(
  member: TestClient,
  team_id: Str,
  id: Str,
  title: Title? = none,
  notes: Notes? = none,
) -> ExportCall<Wording> {
  current = member.send(Server.tasks.one(team_id, id)).wording
  wording = Wording { title: title else current.title, notes: notes else current.notes }
  Server.tasks.reword(team_id, id, Edit.of(current, wording))
}

pub fn changing_settings(
  member: TestClient,
  team_id: Str,
  change: fn(edit Settings),
) -> ExportCall<Settings> {
  current = member.send(Server.teams.one(team_id)).settings
  var settings = copy current
  change(edit settings)
  Server.teams.change_settings(team_id, Edit.of(current, settings))
}

pub fn work_seen_by(member: TestClient, team_id: Str, id: Str) -> Seen<Work> {
  Seen.of(member.send(Server.tasks.one(team_id, id)).work else panic("it hasn't been started"))
}
