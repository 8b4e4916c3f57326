import calls { Edit, Seen }
import test_tabs { css }
import server/scenarios { Checkpoint, OutgoingCall, TestClient, checkpoint, day, move_clock, wait }
import ./account { joined, signed_in }
import ./crew { Crew }
import ./history
import ./invitations
import ./main { play }
import ./people
import ./roster
import ./sponsoring
import ./task { Title, Wording }
import ./tasks
import ./work

with scenarios

// Di is on the team too, and Ann has just added the task Export, whose id this has.
data Scene { web: Crew, di: TestClient, id: Text, since: Checkpoint }

fn Scene.new() -> Scene {
  (web, di) = (Crew(), joined("Di"))
  di.send(Server.invitations.accept(web.id, web.code))
  since = checkpoint()
  id = web.ann.send(Server.tasks.add(web.id, Wording { title: "Export", notes: "" }))
  Scene { web, di, id, since }
}

fn Scene.rename(self, title: Title) {
  change = Edit.of(@web.card(@id).wording, Wording { title, notes: "" })
  _ = @web.ann.send(Server.tasks.reword(@web.id, @id, change))
}

fn Scene.link(self) -> Text { "https://app.example{@web.path("/tasks/{@id}")}" }

// The mail that has reached the relay since this was last asked, in order of address.
fn Scene.new_mail(edit self) -> List<OutgoingCall> {
  wait(1m)
  mails = @since.outgoing_calls("MAIL").sorted_by(it => it.header("to"))
  @since = checkpoint()
  mails
}

// Each of the people named has had just this one mail, and nobody else has had any.
fn Scene.expect_mail(edit self, names: [Str], subject: Str, news: Str) {
  mails = @new_mail()
  expect mails.map(it => it.header("to")) == names.map(name => "{name}@example.com")
  for at, sent in mails {
    expect sent.header("subject") == subject and sent.body.lines() == [news, "", @link()]
    expect names.all(name => name == names[at] or not sent.contains("{name}@"))
  }
}

test "finishing a task mails its author and the sponsors that its start freed" with test_tabs {
  play(() => {
    var scene = Scene()
    Scene { web, di, id, .. } = copy scene
    for member in [copy web.bo, copy di] { member.send(web.sponsor(id)) }
    _ = di.send(Server.sponsoring.withdraw(web.id, id))
    web.cy.send(web.start(id))
    web.cy.send(web.check_in(id))
    web.cy.send(Server.history.comment(web.id, id, "Nearly there"))
    expect scene.new_mail().is_empty()

    web.cy.send(web.close(id))
    scene.expect_mail(["Ann", "Bo"], "[Web] Finished: Export", "Cy finished “Export”.")
    tab = web.bo.open_tab(scene.link().replace("https://app.example", ""))
    expect tab.texts(css("h1")) == ["Export"] and tab.is_visible("Cy finished it")
  })
}

test "dropping a task mails its author and its old sponsors, once each" {
  play(() => {
    var scene = Scene()
    Scene { web, id, .. } = copy scene
    for member in [copy web.ann, copy web.cy] { member.send(web.sponsor(id)) }
    web.cy.send(web.start(id))
    web.cy.send(web.hand_over(id, "Bo"))
    web.bo.send(web.close(id, :dropped))
    news = "Bo dropped “Export”. A sponsorship would bring it back."
    scene.expect_mail(["Ann", "Cy"], "[Web] Dropped: Export", news)
  })
}

test "putting a task back says where it went, to the sponsors that any start freed" {
  play(() => {
    var scene = Scene()
    Scene { web, di, id, .. } = copy scene
    web.bo.send(web.sponsor(id))
    web.cy.send(web.start(id))
    move_clock(day * 2)
    web.cy.send(web.put_back(id))
    subject = "[Web] Put back: Export"
    scene.expect_mail(["Ann", "Bo"], subject, "Cy put back “Export”. It went to the backlog.")

    move_clock(day)
    di.send(web.sponsor(id))
    web.cy.send(web.start(id))
    move_clock(day * 5)
    expect di.send(web.put_back(id)) fails e and e.code == "changed_elsewhere"
    di.send(web.put_back(id, would_lapse: true))
    scene.expect_mail(["Ann", "Bo", "Cy"], subject, "Di put back “Export”. It went to the shelf.")
  })
}

test "a worker is told when the lead finishes their task" {
  play(() => {
    var scene = Scene()
    Scene { web, id, .. } = copy scene
    web.cy.send(web.start(id))
    web.ann.send(web.close(id))
    scene.expect_mail(["Cy"], "[Web] Finished: Export", "Ann finished “Export”.")
  })
}

test "a refused or repeated request adds no mail, and a disabled account gets none" with test_tabs {
  play(() => {
    var scene = Scene()
    Scene { web, id, .. } = copy scene
    web.bo.send(web.sponsor(id))
    web.cy.send(web.start(id))
    expect web.bo.send(web.close(id)) fails e and e.kind is :forbidden
    expect scene.new_mail().is_empty()

    tab = web.cy.open_tab(web.path("/work"))
    tab.set_network(:lost_reply(1))
    tab.click("Finish Export")
    scene.expect_mail(["Ann", "Bo"], "[Web] Finished: Export", "Cy finished “Export”.")

    web.cy.send(Server.work.reopen(web.id, id))
    signed_in("admin").send(Server.people.set_disabled(web.id_of("Bo"), true))
    web.cy.send(web.close(id))
    scene.expect_mail(["Ann"], "[Web] Finished: Export", "Cy finished “Export”.")
  })
}

test "someone who has left the team isn't told what becomes of its tasks" {
  play(() => {
    var scene = Scene()
    Scene { web, di, id, .. } = copy scene
    for member in [copy web.bo, copy di] { member.send(web.sponsor(id)) }
    web.bo.send(web.start(id))
    web.ann.send(Server.roster.pass_lead(web.id, web.id_of("Cy")))
    finishing = web.close(id)
    for member in [copy web.ann, copy web.bo] {
      member.send(Server.roster.leave(web.id, Seen.of(0)))
    }

    web.cy.send(finishing)
    scene.expect_mail(["Di"], "[Web] Finished: Export", "Cy finished “Export”.")
  })
}

test "a line break in a title adds no header" {
  play(() => {
    var scene = Scene()
    Scene { web, id, .. } = copy scene
    scene.rename("Café\nBcc: x@example.com")
    web.cy.send(web.start(id))
    web.cy.send(web.close(id))
    title = "Café Bcc: x@example.com"
    scene.expect_mail(["Ann"], "[Web] Finished: {title}", "Cy finished “{title}”.")
  })
}
