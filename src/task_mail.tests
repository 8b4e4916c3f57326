import calls { Edit, Seen }
import tasks as concurrently
import test_tabs { css }
import server/scenarios {
  Checkpoint, OutgoingCall, PeerResponse, TestClient, checkpoint, day, kill, move_clock, set_peer,
  start, wait,
}
import ./account { joined, signed_in }
import ./crew { Crew, start_team }
import ./history
import ./invitations
import ./main { play }
import ./people { disable }
import ./roster
import ./sponsoring
import ./task { Outcome, Title, Wording }
import ./teams
import ./work

with scenarios

// Di is on the team too, and Ann has just added the task Export, whose id this has.
data Scene { web: Crew, di: TestClient, id: Text, since: Checkpoint }

fn Scene.new() -> Scene {
  (web, di) = (Crew(), joined("Di"))
  di.send(Server.invitations.accept(web.id, web.code))
  since = checkpoint()
  id = web.add("Export", by: web.ann)
  Scene { web, di, id, since }
}

fn Scene.link(self) -> Text { "https://app.example{@web.path("/tasks/{@id}")}" }

// The mail that has reached the relay since this was last asked, in order of address.
fn Scene.new_mail(edit self) -> List<OutgoingCall> {
  wait(11m)  // A try that fails is repeated within ten minutes.
  mails = @since.outgoing_calls("MAIL").sorted_by(it => it.header("to"))
  @since = checkpoint()
  mails
}

// Each of the people named has had just this one mail, and nobody else has had any.
fn Scene.expect_mail(edit self, names: [Str], subject: Str, news: Str) {
  mails = @new_mail()
  expect mails.map(it => it.header("to")) == names.map(name => "{name}@example.com")
  for at, sent in mails {
    expect sent.header("subject") == subject and sent.body.lines() == [news, "", @link()]
    expect names.all(name => name == names[at] or not sent.contains("{name}@"))
  }
}

test "finishing a task mails its author and the sponsors that its start freed" with test_tabs {
  play(() => {
    var scene = Scene()
    Scene { web, di, id, .. } = copy scene
    for member in [copy web.bo, copy di] { member.send(web.sponsor(id)) }
    _ = di.send(Server.sponsoring.withdraw(web.id, id))
    web.cy.send(web.start(id))
    web.cy.send(web.check_in(id))
    web.cy.send(Server.history.comment(web.id, id, "Nearly there"))
    expect scene.new_mail().is_empty()

    web.cy.send(web.close(id))
    scene.expect_mail(["Ann", "Bo"], "[Web] Finished: Export", "Cy finished “Export”.")
    tab = web.bo.open_tab(scene.link().replace("https://app.example", ""))
    expect tab.texts(css("h1")) == ["Export"] and tab.is_visible("Cy finished it")
  })
}

test "dropping a task mails its author and its old sponsors, once each" {
  play(() => {
    var scene = Scene()
    Scene { web, id, .. } = copy scene
    for member in [copy web.ann, copy web.cy] { member.send(web.sponsor(id)) }
    web.cy.send(web.start(id))
    web.cy.send(web.hand_over(id, "Bo"))
    web.bo.send(web.close(id, :dropped))
    news = "Bo dropped “Export”. A sponsorship would bring it back."
    scene.expect_mail(["Ann", "Cy"], "[Web] Dropped: Export", news)
  })
}

test "putting a task back says where it went, to the sponsors that any start freed" {
  play(() => {
    var scene = Scene()
    Scene { web, di, id, .. } = copy scene
    web.bo.send(web.sponsor(id))
    web.cy.send(web.start(id))
    move_clock(day * 2)
    web.cy.send(web.put_back(id))
    subject = "[Web] Put back: Export"
    scene.expect_mail(["Ann", "Bo"], subject, "Cy put back “Export”. It went to the backlog.")

    move_clock(day)
    di.send(web.sponsor(id))
    web.cy.send(web.start(id))
    move_clock(day * 5)
    expect di.send(web.put_back(id)) fails e and e.code == "changed_elsewhere"
    di.send(web.put_back(id, would_lapse: true))
    scene.expect_mail(["Ann", "Bo", "Cy"], subject, "Di put back “Export”. It went to the shelf.")
  })
}

test "a worker is told when the lead finishes their task" {
  play(() => {
    var scene = Scene()
    Scene { web, id, .. } = copy scene
    web.cy.send(web.start(id))
    web.ann.send(web.close(id))
    scene.expect_mail(["Cy"], "[Web] Finished: Export", "Ann finished “Export”.")
  })
}

test "a refused or repeated request adds no mail, and a disabled account gets none" with test_tabs {
  play(() => {
    var scene = Scene()
    Scene { web, id, .. } = copy scene
    web.bo.send(web.sponsor(id))
    web.cy.send(web.start(id))
    expect web.bo.send(web.close(id)) fails e and e.kind is :forbidden
    expect scene.new_mail().is_empty()

    tab = web.cy.open_tab(web.path("/work"))
    tab.set_network(:lost_reply(1))
    tab.click("Finish Export")
    scene.expect_mail(["Ann", "Bo"], "[Web] Finished: Export", "Cy finished “Export”.")

    web.cy.send(Server.work.reopen(web.id, id))
    disable(web.id_of("Bo"))
    web.cy.send(web.close(id))
    scene.expect_mail(["Ann"], "[Web] Finished: Export", "Cy finished “Export”.")
  })
}

test "someone who has left the team isn't told what becomes of its tasks" {
  play(() => {
    var scene = Scene()
    Scene { web, di, id, .. } = copy scene
    for member in [copy web.bo, copy di] { member.send(web.sponsor(id)) }
    web.bo.send(web.start(id))
    web.ann.send(Server.roster.pass_lead(web.id, web.id_of("Cy")))
    finishing = web.close(id)
    for member in [copy web.ann, copy web.bo] {
      member.send(Server.roster.leave(web.id, Seen.of(0)))
    }

    web.cy.send(finishing)
    scene.expect_mail(["Di"], "[Web] Finished: Export", "Cy finished “Export”.")
  })
}

test "a line break in a title adds no header" {
  play(() => {
    var scene = Scene()
    Scene { web, id, .. } = copy scene
    _ = web.ann.send(web.reword(id, title: "Café\nBcc: x@example.com"))
    web.cy.send(web.start(id))
    web.cy.send(web.close(id))
    title = "Café Bcc: x@example.com"
    scene.expect_mail(["Ann"], "[Web] Finished: {title}", "Cy finished “{title}”.")
  })
}

test "a title that runs from right to left is mailed as it was saved" {
  play(() => {
    var scene = Scene()
    Scene { web, id, .. } = copy scene
    _ = web.ann.send(web.reword(id, title: "דוח 3"))
    scene.finish_at_once()
    scene.expect_mail(["Ann"], "[Web] Finished: דוח 3", "Cy finished “דוח 3”.")
  })
}

// A test's build prints the mail, as `stet run` does. test/task_mail.py tries the real one.
test "a site with no mail settings works as before" {
  play(() => {
    var scene = Scene()
    Scene { web, id, .. } = copy scene
    start(["SMTP=", "MAIL_FROM=", "SITE_URL="])
    web.cy.send(web.start(id))
    web.cy.send(web.put_back(id))
    scene.finish_at_once()
    expect scene.new_mail().is_empty()
  })
}

// ## Trouble with mail

// Cy starts and finishes the task, and isn't kept waiting.
fn Scene.finish_at_once(self) {
  began = Clock.now()
  @web.cy.send(@web.start(@id))
  @web.cy.send(@web.close(@id))
  expect Clock.now() - began < 1s and @web.card(@id).status is :finished
}

test "mail outlasts an outage and a restart, with the names that it had" {
  outage = each(1h, 25h)
  play(() => {
    var scene = Scene()
    Scene { web, id, .. } = copy scene
    set_peer("smtp", :down)
    scene.finish_at_once()
    _ = web.ann.send(web.reword(id, title: "Reports"))
    _ = web.ann.send(web.change_settings(it => it.name = "Site"))
    kill()
    start([])
    wait(outage)
    set_peer("smtp", :ok)
    scene.expect_mail(["Ann"], "[Web] Finished: Export", "Cy finished “Export”.")
    expect scene.new_mail().is_empty()
  })
}

test "a relay that hangs, hangs up or refuses holds up no change, and is tried a day later" {
  trouble = each(PeerResponse.stall, :drop, :status(451), :status(550))
  play(() => {
    var scene = Scene()
    set_peer("smtp", trouble)
    scene.finish_at_once()
    wait(25h)
    set_peer("smtp", :ok)
    scene.since = checkpoint()
    wait(15m)  // This is how long a try waits for a relay that has hung.
    scene.expect_mail(["Ann"], "[Web] Finished: Export", "Cy finished “Export”.")
  })
}

test "mail is dated when its work ended, and is given up after three days" {
  (outage, dates): (Duration, List<Text>) = each((71h, ["Mon, 01 Mar 2027 09:00"]), (73h, []))
  play(() => {
    var scene = Scene()
    set_peer("smtp", :down)
    scene.finish_at_once()
    wait(outage)
    set_peer("smtp", :ok)
    expect scene.new_mail().map(it => Text(it.header("date").cut_last(':').0)) == dates
  })
}

test "mail waits while a setting is wrong" {
  play(() => {
    var scene = Scene()
    start(["MAIL_FROM=nobody"])
    scene.finish_at_once()
    expect scene.new_mail().is_empty()
    start(["MAIL_FROM=app@example.com"])
    scene.expect_mail(["Ann"], "[Web] Finished: Export", "Cy finished “Export”.")
  })
}

test "mail that has waited isn't sent to someone who has since been disabled or removed" {
  play(() => {
    var scene = Scene()
    Scene { web, di, id, .. } = copy scene
    for member in [copy web.bo, di] { member.send(web.sponsor(id)) }
    set_peer("smtp", :down)
    scene.finish_at_once()
    disable(web.id_of("Bo"))
    web.ann.send(Server.roster.remove(web.id, web.id_of("Di"), Seen.of(0)))
    set_peer("smtp", :ok)
    scene.expect_mail(["Ann"], "[Web] Finished: Export", "Cy finished “Export”.")
  })
}

test "whatever fails while two people end the same work, only the saved change is mailed" {
  set_time_limit(5m)
  play(() => {
    var scene = Scene()
    Scene { web, id, .. } = copy scene
    web.bo.send(web.sponsor(id))
    web.cy.send(web.start(id))
    (finishing, putting_back) = (web.close(id), web.put_back(id))
    simulate(() => {
      _ = concurrently.all(() => web.cy.post_call(finishing), () => web.ann.post_call(putting_back))
      wait(1s)
    })

    // A mail whose receipt was lost is sent again, under an id by which a mailbox hides the copy.
    wait(15m)
    mails = Map.of(scene.new_mail(), it => (it.header("message-id"), it)).values()
    expected: List<Text> = match web.card(id).status {
      :finished => ["Ann", "Bo"].map(name => "{name}@example.com [Web] Finished: Export")
      :in_progress => []
      else => ["Bo", "Cy"].map(name => "{name}@example.com [Web] Put back: Export")
    }

    expect mails.map(it => "{it.header("to")} {it.header("subject")}") == expected
  })
}

// ## The limit on waiting mail

fn finish_again(web: Crew, worker: TestClient, id: Str) {
  worker.send(Server.work.reopen(web.id, id))
  worker.send(web.close(id))
}

// Ann leads it, and everyone on Web is on it.
fn Scene.second_team(self) -> Crew {
  settings = teams.Settings { ..@web.settings(), name: "Ops" }
  (id, code) = start_team(@web.ann, settings, [copy @web.bo, copy @web.cy, copy @di])
  Crew { ..@web, id, code }
}

// How many of each mail have arrived, by its reader's name and its subject.
fn Scene.count_new_mail(edit self) -> Map<Text, Int> {
  var counts = Map<Text, Int>()
  for sent in @new_mail() {
    counts.get_or_insert("{sent.header("to").cut('@').0} {sent.header("subject")}", 0) += 1
  }

  counts
}

test "while 50 of a team's mails wait for someone, they get no more from that team" {
  play(() => {
    var scene = Scene()
    Scene { web, di, id, .. } = copy scene
    set_peer("smtp", :down)
    web.bo.send(web.sponsor(id))
    scene.finish_at_once()
    for _ in 1..50 { finish_again(web, web.cy, id) }
    expect not scene.since.was_logged("skipped")

    _ = web.ann.send(web.reword(id, title: "Reports"))
    for _ in 0..10 { finish_again(web, web.cy, id) }
    skips = scene.since.log_lines().filter(line => line.contains("task_mail: skipped"))
    expect skips.size == 20 and skips.all(line => line.contains(web.id) and line.contains(id))
    expect ["Ann", "Bo"].all(name => skips.count(line => line.contains(web.id_of(name))) == 10)

    ops = scene.second_team()
    print = web.add("Print", by: di)
    backup = ops.add("Backup", by: web.ann)
    for (team, task_id) in [(copy web, print), (ops, backup)] {
      team.cy.send(team.start(task_id))
      team.cy.send(team.close(task_id))
    }

    kill()
    start([])
    wait(1h)
    set_peer("smtp", :ok)
    expect scene.count_new_mail() == Map.of(
      [
        ("Ann [Web] Finished: Export", 50), ("Bo [Web] Finished: Export", 50),
        ("Di [Web] Finished: Print", 1), ("Ann [Ops] Finished: Backup", 1),
      ],
      ((mail, count)) => (Text(mail), count),
    )

    finish_again(web, web.cy, id)
    scene.expect_mail(["Ann", "Bo"], "[Web] Finished: Reports", "Cy finished “Reports”.")
  })
}

test "of two changes at once, just one gets the last place, and a refused one logs no skip" {
  play(() => {
    var scene = Scene()
    Scene { web, id, .. } = copy scene
    set_peer("smtp", :down)
    scene.finish_at_once()
    for _ in 1..49 { finish_again(web, web.cy, id) }
    (a, b, _, _) = web.add_four(by: web.ann)
    web.bo.send(web.start(a))
    web.cy.send(web.start(b))
    (dropping, putting_back) = (web.close(a, :dropped), web.put_back(b))
    _ = concurrently.all(() => web.bo.send(dropping), () => web.cy.send(putting_back))
    expect web.bo.send(dropping) fails e and e.kind is :forbidden
    expect scene.since.log_lines().count(line => line.contains("task_mail: skipped")) == 1
    set_peer("smtp", :ok)
    expect scene.new_mail().size == 50
  })
}

test "mail that's given up makes room for more" {
  play(() => {
    var scene = Scene()
    Scene { web, id, .. } = copy scene
    set_peer("smtp", :down)
    scene.finish_at_once()
    for _ in 1..50 { finish_again(web, web.cy, id) }

    // A longer wait goes in jumps, which leave too few turns to try 50 mails.
    wait(10m)
    move_clock(72h)
    wait(10m)
    finish_again(web, web.cy, id)
    set_peer("smtp", :ok)
    scene.expect_mail(["Ann"], "[Web] Finished: Export", "Cy finished “Export”.")
  })
}

// Bo or Cy reopens a task of Ann's that Bo once sponsored, and closes it.
data Round { is_in_ops: Bool, is_by_cy: Bool, outcome: Outcome }

test "however work ends in an outage, it succeeds, and each team's first 50 mails reach each reader" (
  rounds: List<Round>,
) {
  set_time_limit(5m)
  play(() => {
    var scene = Scene()
    crews = [copy scene.web, scene.second_team()]
    ids = crews.map(team => {
      id = team.add("Print", by: team.ann)
      team.bo.send(team.sponsor(id))
      team.cy.send(team.start(id))
      team.cy.send(team.close(id))
      id
    })

    _ = scene.new_mail()
    set_peer("smtp", :down)

    // This leaves Ann at the limit in both teams, and Bo one short of it in Web.
    opening = List.filled(49, Round { is_in_ops: false, is_by_cy: true, outcome: :finished })
      + List.filled(50, Round { is_in_ops: true, is_by_cy: false, outcome: :finished })
      + [Round { is_in_ops: false, is_by_cy: false, outcome: :finished }]
    var due = Map<(Str, Str), Int>(), expected = Map<Text, Int>()
    for round in opening + rounds {
      (at, name): (Int, Str) = if round.is_in_ops { (1, "Ops") } else { (0, "Web") }
      (team, id) = (crews[at], ids[at])
      worker = if round.is_by_cy { team.cy } else { team.bo }
      worker.send(Server.work.reopen(team.id, id))
      worker.send(team.close(id, round.outcome))

      label: Str = if round.outcome is :dropped { "Dropped" } else { "Finished" }
      readers: List<Str> = if round.is_by_cy { ["Ann", "Bo"] } else { ["Ann"] }
      for reader in readers {
        due.get_or_insert((name, reader), 0) += 1
        if due[(name, reader)] <= 50 {
          expected.get_or_insert("{reader} [{name}] {label}: Print", 0) += 1
        }
      }
    }

    set_peer("smtp", :ok)
    expect scene.count_new_mail() == expected
  })
}
