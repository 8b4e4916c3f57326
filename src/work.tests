import calls { Edit }
import tasks as concurrently
import test_tabs { css }
import server/scenarios { becomes_true, day, move_clock, wait }
import ./crew { Crew, titles }
import ./main { play }
import ./people { disable }
import ./sponsoring

with scenarios

test "starting a task frees every sponsorship on it, and it then never lapses" {
  play(() => {
    web = Crew(limit: 1)
    (search, logo) = (web.add("Search"), web.add("Logo"))
    web.ann.send(web.sponsor(search))
    web.bo.send(web.sponsor(search))
    web.cy.send(web.start(search))
    expect web.bo.send(web.sponsor(search)) fails e
      and e.message == "This task has been started, so it has no sponsors now."
    web.ann.send(web.sponsor(logo))
    web.bo.send(web.sponsor(logo))
    move_clock(day * 8)
    expect web.card(search).status is :in_progress and web.live_titles() == ["Logo"]
  })
}

test "a lapsed task has to be sponsored before it's started" {
  play(() => {
    web = Crew()
    search = web.add("Search")
    move_clock(day * 7)
    expect web.bo.send(web.start(search)) fails e
      and e.message == "This task has lapsed. It needs a sponsor before it can be started."
    web.ann.send(web.sponsor(search))
    web.bo.send(web.start(search))
  })
}

test "if two people start a task while a third sponsors it, one gets it and nobody stays a sponsor" {
  play(() => {
    web = Crew()
    search = web.add("Search")
    (starting, backing) = (web.start(search), web.sponsor(search))
    simulate(only: [], () => {
      (bo, cy, _) = concurrently.all(
        () => web.bo.post_call(starting),
        () => web.cy.post_call(starting),
        () => web.ann.post_call(backing),
      )
      expect (bo.status() == 200) != (cy.status() == 200)
      expect (bo.body + cy.body).contains("Someone has already started this task.")
    })

    expect web.ann.send(Server.sponsoring.mine(web.id)).is_empty()
  })
}

test "only its worker or the lead closes a task or hands it on, and only to a teammate" {
  play(() => {
    web = Crew()
    search = web.add("Search")
    web.bo.send(web.start(search))
    seen = web.seen_work(search)
    expect web.cy.send(web.close(search)) fails e
      and e.message == "Only the person who is working on this, or the lead, can do that."
    expect web.cy.send(web.hand_over(search, "Bo")) fails e and e.kind is :forbidden
    expect web.bo.send(Server.work.hand_over(web.id, search, seen, "a stranger")) fails e
      and e.message == "That person isn't on the team."
    each(copy web.ann, copy web.bo).send(web.close(search))
    expect web.bo.send(web.close(search)) fails e and e.message == "This task isn't in progress."
  })
}

test "a task isn't handed to the person who already has it" {
  play(() => {
    web = Crew()
    search = web.add("Search")
    web.bo.send(web.start(search))
    handing = web.hand_over(search, "Bo")
    expect each(copy web.ann, copy web.bo).send(handing) fails e
      and e.message == "They're already working on this task."
  })
}

test "a lead whose screen is behind can't close work that someone has reopened" {
  play(() => {
    web = Crew()
    search = web.add("Search")
    web.bo.send(web.start(search))
    closing = web.close(search)
    expect web.cy.send(Server.work.reopen(web.id, search)) fails e and e.kind is :forbidden
    web.bo.send(closing)
    web.cy.send(Server.work.reopen(web.id, search))
    expect web.ann.send(closing) fails e and e.code == "changed_elsewhere"
    expect web.card(search).worker_name == "Cy" and web.card(search).status is :in_progress
  })
}

test "a task keeps its added time, and has the times of its latest start and of its closing" {
  play(() => {
    web = Crew()
    began = Clock.now()
    (a, b) = (web.add("A"), web.add("B"))
    move_clock(day)
    web.cy.send(web.start(a))
    move_clock(day)
    web.cy.send(web.close(a))
    expect days_of(web.card(a), began) == (0, some(1), some(2))

    move_clock(day)
    web.bo.send(web.start(b))
    move_clock(day)
    _ = web.cy.send(web.reword(a, title: "A2"))
    expect days_of(web.card(a), began) == (0, some(1), some(2))
    web.bo.send(Server.work.reopen(web.id, a))
    move_clock(day)
    web.bo.send(web.hand_over(b, "Cy"))
    expect web.ann.send(Server.work.in_progress(web.id)).map(it => (it.id, days_of(it, began)))
      == [(b, (0, some(3), none)), (a, (0, some(4), none))]
  })
}

// The days on which the task was added, started and closed.
fn days_of(card: Card, began: Moment) -> (Int, Int?, Int?) {
  (
    (card.added_at - began) / day,
    card.work.map(work => (work.started_at - began) / day),
    card.work?.closing.map(closing => (closing.at - began) / day),
  )
}

// ## Through the page

test "a member starts a task and hands it on, and the teammate finishes it" with test_tabs {
  play(() => {
    web = Crew()
    search = web.add("Search")
    web.ann.send(web.sponsor(search))
    web.cy.send(web.sponsor(search))
    cy = web.cy.open_tab(web.path())
    cy.click("Start Search")
    expect cy.has_text(css("dialog"), "Its 2 sponsorships are freed.")
    cy.click("Start it")
    expect cy.texts(css(".stats dd")) == ["0", "0", "0", "2 of 2", "0"]

    cy.click("Work")
    cy.click("More for Search")
    cy.click("Hand to Bo")
    expect cy.texts(css(".caption span")) == ["Bo"] and not cy.is_visible("Finish Search")

    move_clock(day * 2)
    bo = web.bo.open_tab(web.path("/work"))
    bo.click("Finish Search")
    expect titles(bo, "#in_progress").is_empty()
    expect bo.texts(css("tbody td"))[..3] == ["Search", "Bo", "Mar 3, 2027"]
  })
}

test "a task isn't handed to a disabled account, and the menu doesn't offer one" with test_tabs {
  play(() => {
    web = Crew()
    search = web.add("Search")
    web.bo.send(web.start(search))
    handing = web.hand_over(search, "Cy")
    disable(web.id_of("Cy"))
    expect web.bo.send(handing) fails e
      and e.message == "That person's account is disabled, so they can't be handed a task."

    tab = web.bo.open_tab(web.path("/work"))
    tab.click("More for Search")
    expect tab.is_visible("Hand to Ann") and not tab.is_visible("Hand to Cy")
  })
}

test "a task that's dropped says so, and anyone can reopen it" with test_tabs {
  play(() => {
    web = Crew()
    web.bo.send(web.start(web.add("Search")))
    bo = web.bo.open_tab(web.path("/work"))
    bo.click("More for Search")
    bo.click("Drop it unfinished")
    expect titles(bo, "#closed") == ["Search"] and bo.is_visible("Dropped")

    cy = web.cy.open_tab(web.path("/work"))
    cy.click("Reopen Search")
    expect titles(cy, "#closed").is_empty() and cy.is_visible("Finish Search")
  })
}

test "someone who is beaten to a task while they confirm is told so" with test_tabs {
  play(() => {
    web = Crew()
    search = web.add("Search")
    cy = web.cy.open_tab(web.path())
    cy.click("Start Search")
    web.bo.send(web.start(search))
    wait(5s)
    expect not cy.is_visible("Start it") and cy.screen().contains("This page changed before you")
  })
}

test "someone whose start is overtaken on its way is told so" with test_tabs {
  play(() => {
    web = Crew()
    search = web.add("Search")
    cy = web.cy.open_tab(web.path())
    cy.click("Start Search")
    cy.set_network(:late_request(2s))
    cy.click("Start it")
    web.bo.send(web.start(search))
    expect becomes_true(5s, () => cy.is_visible("Someone has already started this task."))
    expect web.card(search).worker_name == "Bo"
  })
}

test "work is listed by when it was started or closed, and not added" with test_tabs {
  play(() => {
    web = Crew(work_limit: 4)
    ids = ["A", "B", "C", "D"].map(title => web.add(title))
    for call in ids.reversed().map(id => web.start(id)) {
      web.bo.send(call)
      move_clock(1h)
    }

    web.bo.send(web.close(ids[3]))
    move_clock(1h)
    web.bo.send(web.close(ids[2]))
    tab = web.cy.open_tab(web.path("/work"))
    expect titles(tab, "#in_progress") == ["B", "A"] and titles(tab, "#closed") == ["C", "D"]
  })
}

test "a start says what it frees, and the work screen says if there's no work or all has stalled"
    with test_tabs {
  play(() => {
    web = Crew()
    _ = web.add("Export", by: web.ann)
    tab = web.cy.open_tab(web.path("/work"))
    expect tab.is_visible("Nobody is working on anything. Start a task from the backlog.")

    tab.click("Backlog")
    tab.click("Start Export")
    expect tab.texts(css("dialog p")) == ["It becomes yours, and leaves the backlog."]
    tab.click("Cancel")
    tab.click("Sponsor Export")
    tab.click("Start Export")
    expect tab.texts(css("dialog p"))
      == ["It becomes yours, and leaves the backlog. Its sponsorship is freed."]
    tab.click("Start it")

    move_clock(day * 6)
    tab.visit(web.path("/work"))
    expect titles(tab, "#stalled") == ["Export"] and tab.is_visible("All of the work has stalled.")
    tab.click("Export")
    expect tab.is_visible("It's still in Cy's name.")
  })
}
