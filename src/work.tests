import tasks as concurrently
import server/scenarios { day, move_clock }
import ./crew { Crew }
import ./main { play }
import ./sponsoring

with scenarios

test "starting a task frees every sponsorship on it, and it then never lapses" {
  play(() => {
    web = Crew(limit: 1)
    (search, logo) = (web.add("Search"), web.add("Logo"))
    web.ann.send(web.sponsor(search))
    web.bo.send(web.sponsor(search))
    web.cy.send(web.start(search))
    expect web.bo.send(web.sponsor(search)) fails e
      and e.message == "This task has been started, so it has no sponsors now."
    web.ann.send(web.sponsor(logo))
    web.bo.send(web.sponsor(logo))
    move_clock(day * 8)
    expect web.card(search).status is :in_progress and web.live_titles() == ["Logo"]
  })
}

test "a lapsed task has to be sponsored before it's started" {
  play(() => {
    web = Crew()
    search = web.add("Search")
    move_clock(day * 7)
    expect web.bo.send(web.start(search)) fails e
      and e.message == "This task has lapsed. It needs a sponsor before it can be started."
    web.ann.send(web.sponsor(search))
    web.bo.send(web.start(search))
  })
}

test "if two people start a task while a third sponsors it, one gets it and nobody stays a sponsor" {
  play(() => {
    web = Crew()
    search = web.add("Search")
    (starting, backing) = (web.start(search), web.sponsor(search))
    simulate(only: [], () => {
      (bo, cy, _) = concurrently.all(
        () => web.bo.post_call(starting),
        () => web.cy.post_call(starting),
        () => web.ann.post_call(backing),
      )
      expect (bo.status() == 200) != (cy.status() == 200)
      expect (bo.body + cy.body).contains("Someone has already started this task.")
    })

    expect web.ann.send(Server.sponsoring.mine(web.id)).is_empty()
  })
}

test "only its worker or the lead closes a task or hands it on, and only to a teammate" {
  play(() => {
    web = Crew()
    search = web.add("Search")
    web.bo.send(web.start(search))
    seen = web.seen_work(search)
    expect web.cy.send(web.close(search)) fails e
      and e.message == "Only the person who is working on this, or the lead, can do that."
    expect web.cy.send(Server.work.hand_over(web.id, search, seen, seen.value.worker_id)) fails e
      and e.kind is :forbidden
    expect web.bo.send(Server.work.hand_over(web.id, search, seen, "a stranger")) fails e
      and e.message == "That person isn't on the team."
    each(copy web.ann, copy web.bo).send(web.close(search))
    expect web.bo.send(web.close(search)) fails e and e.message == "This task isn't in progress."
  })
}

test "a lead whose screen is behind can't close work that someone has reopened" {
  play(() => {
    web = Crew()
    search = web.add("Search")
    web.bo.send(web.start(search))
    closing = web.close(search)
    expect web.cy.send(Server.work.reopen(web.id, search)) fails e and e.kind is :forbidden
    web.bo.send(closing)
    web.cy.send(Server.work.reopen(web.id, search))
    expect web.ann.send(closing) fails e and e.code == "changed_elsewhere"
    expect web.card(search).worker_name == "Cy" and web.card(search).status is :in_progress
  })
}
