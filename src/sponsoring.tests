import tasks as concurrently
import server/scenarios { day, move_clock }
import ./crew { Crew }
import ./main { play }
import ./teams { Settings }

with scenarios

const none_left = "You've used all of your sponsorships. Withdraw one, and try again."

test "a task outlives its grace period until its last sponsor withdraws" {
  play(() => {
    web = Crew()
    (search, _) = (web.add("Search"), web.add("Logo"))
    web.ann.send(web.sponsor(search))
    web.bo.send(web.sponsor(search))
    move_clock(day * 8)
    expect web.live_titles() == ["Search"]
    expect not web.ann.send(Server.sponsoring.withdraw(web.id, search))
    expect web.card(search).sponsor_names == ["Bo"]
    expect web.bo.send(Server.sponsoring.withdraw(web.id, search))
    expect web.live_titles().is_empty()
  })
}

test "nobody sponsors a task twice, or withdraws from one that they don't sponsor" {
  play(() => {
    web = Crew()
    search = web.add("Search")
    web.bo.send(web.sponsor(search))
    expect web.bo.send(web.sponsor(search)) fails e
      and e.message == "You already sponsor this task."
    expect web.ann.send(Server.sponsoring.withdraw(web.id, search)) fails e
      and e.message == "You don't sponsor this task."
    expect web.card(search).sponsor_names == ["Bo"]
  })
}

test "the limit is for each person in each team, and a withdrawal makes room" {
  play(() => {
    web = Crew(limit: 1)
    (search, logo) = (web.add("Search"), web.add("Logo"))
    web.bo.send(web.sponsor(search))
    expect web.bo.send(web.sponsor(logo)) fails e and e.message == none_left
    web.cy.send(web.sponsor(logo))

    ops = web.bo.send(Server.teams.create(Settings { name: "Ops", grace_days: 7, limit: 1 }))
    wording = Wording { title: "Backups", notes: "" }
    backups = web.bo.send(Server.tasks.add(ops, wording))
    web.bo.send(Server.sponsoring.sponsor(ops, backups, Seen.of(wording)))

    _ = web.bo.send(Server.sponsoring.withdraw(web.id, search))
    web.bo.send(web.sponsor(logo))
  })
}

test "a move that's refused leaves the sponsorship where it was" {
  play(() => {
    web = Crew(limit: 1)
    (search, logo) = (web.add("Search"), web.add("Logo"))
    web.bo.send(web.sponsor(search))
    outdated = Seen.of(Wording { title: "An older title", notes: "" })
    expect web.bo.send(Server.sponsoring.move(web.id, search, logo, outdated)) fails e
      and e.code == "changed_elsewhere"
    expect web.card(search).sponsor_names == ["Bo"] and web.card(logo).sponsor_names.is_empty()
  })
}

test "someone who sponsors five tasks at the same moment gets just their two" {
  play(() => {
    web = Crew(limit: 2)
    ids = ["A", "B", "C", "D", "E"].map(title => web.add(title))
    requests = ids.map(id => web.sponsor(id))
    simulate(only: [], () => {
      replies = concurrently.map_index(5, i => web.bo.post_call(requests[i]))
      expect replies.count(reply => reply.status() == 200) == 2
      expect replies.count(reply => reply.contains(none_left)) == 3
    })

    expect ids.sum(id => web.card(id).sponsor_names.size) == 2
  })
}

test "a move is saved whole and once, even if the server crashes or its disk fails" {
  play(() => {
    web = Crew(limit: 1)
    (search, logo) = (web.add("Search"), web.add("Logo"))
    web.bo.send(web.sponsor(search))
    moving = Server.sponsoring.move(web.id, search, logo, Seen.of(web.card(logo).wording))
    same_call = web.bo.with_header("idempotency-key", "the-move")
    _ = simulate(() => same_call.post_call(moving))
    expect web.card(search).sponsor_names + web.card(logo).sponsor_names == ["Bo"]
    _ = same_call.send(moving)
    expect web.card(logo).sponsor_names == ["Bo"] and web.card(search).sponsor_names.is_empty()
  })
}
