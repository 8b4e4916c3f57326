import calls { Seen }
import server/scenarios { day, kill, move_clock, start }
import ./crew { Crew, start_team }
import ./history
import ./main { play }
import ./roster
import ./task { Wording }
import ./tasks
import ./teams
import ./work
import ./invitations

with scenarios

const idea = Wording { title: "An idea", notes: "" }

test "a full team can work on its tasks, and gets room as they're closed or lapse" {
  set_time_limit(5m)
  play(() => {
    web = Crew()
    (lapsed, done, begun, backed) =
      (web.add("Lapsed"), web.add("Done"), web.add("Begun"), web.add("Backed"))
    for call in [web.start(done), web.start(begun), web.sponsor(backed)] { web.cy.send(call) }
    web.cy.send(web.close(done))
    move_clock(day * 8)

    adding = Server.tasks.add(web.id, idea)
    for member in [copy web.ann, copy web.bo] {
      for _ in 0..999 { _ = member.send(adding) }
    }

    full = "This team has too many open tasks. Finish or drop some first."
    expect web.cy.send(adding) fails e and e.message == full
    expect web.cy.send(web.sponsor(lapsed)) fails e and e.message == full
    expect web.cy.send(Server.work.reopen(web.id, done)) fails e and e.message == full

    web.bo.send(web.sponsor(backed))
    web.bo.send(web.start(backed))
    web.bo.send(web.close(backed, :dropped))
    _ = web.cy.send(adding)
    expect web.cy.send(adding) fails e and e.message == full
    expect web.cy.send(web.sponsor(backed)) fails e and e.message == full
    move_clock(day * 7)
    _ = web.cy.send(adding)
  })
}

test "someone who has made 2,000 changes waits for tomorrow, but can still run their team" {
  set_time_limit(5m)
  play(() => {
    web = Crew()
    search = web.add("Search")
    commenting = Server.history.comment(web.id, search, "Hello")
    for _ in 0..2_000 { web.ann.send(commenting) }
    kill()
    start([])

    too_many = "You've made too many changes today. Try again tomorrow."
    expect web.ann.send(commenting) fails e and e.message == too_many
    expect web.ann.send(web.sponsor(search)) fails e and e.message == too_many
    expect web.ann.send(Server.tasks.add(web.id, idea)) fails e and e.message == too_many

    web.bo.send(web.sponsor(search))
    web.ann.send(Server.roster.remove(web.id, web.id_of("Bo"), Seen.of(0)))
    move_clock(day)
    web.ann.send(commenting)
  })
}

test "someone on 100 teams has to leave one before they start or join another" {
  play(() => {
    web = Crew()
    creating = Server.teams.create(web.settings())
    for _ in 0..99 { _ = web.bo.send(creating) }
    (other, code) = start_team(web.ann, web.settings())
    joining = Server.invitations.accept(other, code)

    too_many = "You're on too many teams. Leave one first."
    expect web.bo.send(creating) fails e and e.message == too_many
    expect web.bo.send(joining) fails e and e.message == too_many
    web.bo.send(Server.roster.leave(web.id, Seen.of(0)))
    web.bo.send(joining)
  })
}
