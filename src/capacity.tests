import server/scenarios { day, move_clock }
import ./crew { Crew }
import ./main { play }
import ./task { Wording }
import ./tasks
import ./work

with scenarios

const idea = Wording { title: "An idea", notes: "" }

test "a full team can work on its tasks, and gets room as they're closed or lapse" {
  set_time_limit(5m)
  play(() => {
    web = Crew()
    (lapsed, done, begun, backed) =
      (web.add("Lapsed"), web.add("Done"), web.add("Begun"), web.add("Backed"))
    for call in [web.start(done), web.start(begun), web.sponsor(backed)] { web.cy.send(call) }
    web.cy.send(web.close(done))
    move_clock(day * 8)

    adding = Server.tasks.add(web.id, idea)
    for member in [copy web.ann, copy web.bo] {
      for _ in 0..999 { _ = member.send(adding) }
    }

    full = "This team has too many open tasks. Finish or drop some first."
    expect web.cy.send(adding) fails e and e.message == full
    expect web.cy.send(web.sponsor(lapsed)) fails e and e.message == full
    expect web.cy.send(Server.work.reopen(web.id, done)) fails e and e.message == full

    web.bo.send(web.sponsor(backed))
    web.bo.send(web.start(backed))
    web.bo.send(web.close(backed, :dropped))
    _ = web.cy.send(adding)
    expect web.cy.send(adding) fails e and e.message == full
    move_clock(day * 7)
    _ = web.cy.send(adding)
  })
}
