// Runs this build on the data folders in test/, which three earlier releases wrote. Each is named
// for what its release didn't yet have, and has a section here.
import calls { Seen }
import test_tabs { css }
import server/scenarios { Checkpoint, TestClient, anonymous, checkpoint, move_clock, wait }
import ./account { joined, mailed_code, signed_in }
import ./backlog
import ./crew { new_code, titles, work_seen_by }
import ./invitations
import ./main { play_on }
import ./reset
import ./task { Wording }
import ./tasks
import ./teams { Settings }
import ./tour { tour_task }
import ./work

with scenarios

fn play_on_data(state_0: [u8], state_1: [u8], scene: fn()) {
  play_on([("data/state.0", state_0), ("data/state.1", state_1)], scene)
}

// ## Before text had to be visible
// This was written on 2027-01-08. There, ann@example.com leads a team, and has added two tasks:
// - The first has one comment. That, its title, her name and the team's are each just U+200E.
// - The second had its notes edited, was renamed to "Print" with new notes, and was dropped.

const before_visible_text_0: [u8] = embed "../test/before_visible_text/state.0"
const before_visible_text_1: [u8] = embed "../test/before_visible_text/state.1"

// The scene is given Ann and her team's id.
fn play_as_ann(scene: fn(TestClient, Str)) {
  play_on_data(before_visible_text_0, before_visible_text_1, () => {
    // No password in a scene matches a real hash, so she chooses a new one.
    since = checkpoint()
    anonymous().send(Server.reset.send_link("ann@example.com"))
    anonymous().send(Server.reset.set_password(mailed_code("ann", since), "a-password"))
    ann = signed_in("ann")
    scene(ann, ann.send(Server.teams.mine())[0].id)
  })
}

test "older lines of history read as before, and an old dropped task can come back" with test_tabs {
  play_as_ann((ann, team_id) => {
    tab = ann.open_tab("/teams/{team_id}/work")
    tab.click("Print")
    tab.click("Sponsor Print")
    expect tab.texts(css(".deed")).map(deed => Text(deed.cut(' ').1 else "")) == [
      "added this task",
      "edited its notes",
      "renamed it from “Export” and edited its notes",
      "started it",
      "dropped it",
      "sponsored it, which brought it back after it was dropped",
    ]
    expect tab.count(css(".history details")) == 0
  })
}

test "invisible text that's already saved opens and blocks nothing, and its task is Untitled"
    with test_tabs {
  play_as_ann((ann, team_id) => {
    tab = ann.open_tab("/")
    tab.click(css(".team-card"))
    expect tab.is_visible("Untitled")
    tab.click("Untitled")
    expect tab.texts(css("h1")) == ["Untitled"] and tab.title() == "Untitled"
    expect tab.texts(css(".comment")) == ["\u{200e}"]
    tab.click("Sponsor Untitled")

    // With a limit of 1, sponsoring Print opens the dialog for moving.
    tab.click("Team")
    tab.type("Sponsorships for each person", "1")
    tab.click("Save settings")
    tab.click("Work")
    tab.click("Sponsor Print")
    expect tab.texts(css("dialog li > div")) == ["Untitled It's still in its grace period"]
    tab.click("Cancel")

    // The form and the history have the title that was saved.
    tab.visit("/teams/{team_id}")
    tab.click(css(".task-list a"))
    tab.click("Edit")
    expect tab.value("Title") == "\u{200e}"
    tab.type("Why it matters", "Nobody knows")
    tab.click("Save")
    wording = ann.send(Server.backlog.live_tasks(team_id))[0].wording
    expect (wording.title, wording.notes) == ("\u{200e}", "Nobody knows")
    tab.click("Start Untitled")
    tab.click("Start it")
    tab.click("Edit")
    tab.type("Title", "Search")
    tab.click("Save")
    expect tab.texts(css(".deed")).map(deed => Text(deed.cut(' ').1 else ""))[2..] == [
      "sponsored it",
      "edited its notes",
      "started it, which freed 1 sponsorship",
      "renamed it from “\u{200e}”",
    ]

    tab.click("Team")
    tab.type("Sponsorships for each person", "5")
    tab.click("Save settings")
    tab.click("Make a link")
    expect tab.texts(css(".flames")) == ["0 of 5"] and tab.is_visible("Turn off")
  })
}

test "an invisible title is Untitled in mail" {
  play_as_ann((ann, team_id) => {
    bo = joined("Bo")
    bo.send(Server.invitations.accept(team_id, new_code(ann, team_id)))
    (card, since) = (bo.send(Server.backlog.live_tasks(team_id))[0], checkpoint())
    bo.send(Server.work.start(team_id, card.id, Seen.of(card.wording)))
    bo.send(Server.work.close(team_id, card.id, work_seen_by(bo, team_id, card.id), :finished))
    wait(1m)
    expect since.outgoing_calls("MAIL")
        .map(it => (it.header("to"), it.header("subject"), Text(it.body.lines()[0])))
      == [("ann@example.com", "[\u{200e}] Finished: Untitled", "Bo finished “Untitled”.")]
  })
}

// How often the screen, its labels and its tab say "Untitled", at each stop of the tour.
fn count_mentions(team_id: Str, id: Str, mate: TestClient) -> List<Int> {
  var counts = List<Int>()
  tour_task(team_id, id, mate, tab => {
    counts.push("{tab.title()} {tab.screen()}".split_text("Untitled").list().size - 1)
  })

  counts
}

test "an invisible title is shown everywhere just as the title Untitled would be" with test_tabs {
  set_time_limit(3m)
  play_as_ann((ann, old_team_id) => {
    old_id = ann.send(Server.backlog.live_tasks(old_team_id))[0].id
    found = count_mentions(old_team_id, old_id, joined("Bo"))

    again = signed_in("ann")
    settings = again.send(Server.teams.one(old_team_id)).settings
    team_id = again.send(Server.teams.create(Settings { ..settings, name: "Web" }))
    id = again.send(Server.tasks.add(team_id, Wording { title: "Untitled", notes: "" }))
    expect found == count_mentions(team_id, id, joined("Cy"))
  })
}

test "upgrading sends no mail about the past" {
  play_as_ann((_, _) => {
    wait(1h)
    expect Checkpoint {}.outgoing_calls("MAIL").map(it => it.header("subject"))
      == ["Reset your password"]
  })
}

// ## Before the work limit
// This was written in a scene 20 days before these begin. Ann leads Bo and Cy. Cy started the tasks
// A to E, which freed Bo's sponsorship of C, and Ann sponsors F.

const before_work_limit_0: [u8] = embed "../test/before_work_limit/state.0"
const before_work_limit_1: [u8] = embed "../test/before_work_limit/state.1"

test "an old team gets the default settings, and someone over the limit keeps their stalled work"
    with test_tabs {
  play_on_data(before_work_limit_0, before_work_limit_1, () => {
    move_clock(1m)  // They were started in the first second of their scene.
    cy = signed_in("Cy")
    team = cy.send(Server.teams.mine())[0]
    expect (team.settings.work_limit, team.settings.quiet_days) == (3, 14)
    tab = cy.open_tab("/teams/{team.id}/work")
    expect titles(tab, "#stalled") == ["A", "B", "C", "D", "E"]
    expect tab.texts(css(".pace")) == List.filled(5, Text("Quiet for 20d 0h"))

    for label in ["Still on it: A", "Finish B", "Put back C", "Put it back"] { tab.click(label) }
    expect titles(tab, "#stalled") == ["D", "E"] and titles(tab, "#in_progress") == ["A"]
    expect signed_in("Bo").send(Server.backlog.put_back(team.id)).cards.is_empty()

    f = cy.send(Server.backlog.live_tasks(team.id))[0]
    starting = Server.work.start(team.id, f.id, Seen.of(f.wording))
    expect cy.send(starting) fails e
      and e.message == "The work limit is 3, and you're already on “A”, “D”, “E”."
    tab.click("Finish D")
    cy.send(starting)
  })
}

test "work that was started before the upgrade is mailed about when it ends" {
  play_on_data(before_work_limit_0, before_work_limit_1, () => {
    ann = signed_in("Ann")
    team = ann.send(Server.teams.mine())[0]
    c = ann.send(Server.work.in_progress(team.id))[2]
    ann.send(Server.work.close(team.id, c.id, Seen.of(c.work else panic("it's started")), :dropped))
    wait(1m)

    // That release didn't keep the sponsors that a start freed, so Bo isn't told.
    expect Checkpoint {}.outgoing_calls("MAIL")
        .map(it => "{it.header("to")} {it.header("subject")}")
      == ["Cy@example.com [Web] Dropped: C"]
  })
}

// ## Before the limit on waiting mail
// The relay was down when member1 finished Export, which member0 had added.

const before_mail_limit_0: [u8] = embed "../test/before_mail_limit/state.0"
const before_mail_limit_1: [u8] = embed "../test/before_mail_limit/state.1"

test "mail that was waiting before the upgrade still goes out" {
  play_on_data(before_mail_limit_0, before_mail_limit_1, () => {
    wait(1m)
    expect Checkpoint {}.outgoing_calls("MAIL")
        .map(it => "{it.header("to")} {it.header("subject")}")
      == ["member0@example.com [Web] Finished: Export"]
  })
}
