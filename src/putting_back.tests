import tasks as concurrently
import test_tabs { css }
import server/scenarios { becomes_true, day, move_clock, wait }
import ./crew { Crew, titles }
import ./main { play }
import ./roster
import ./history

with scenarios

test "a task that's put back in its grace period is live, and its old sponsors are told"
    with test_tabs {
  play(() => {
    web = Crew()
    (a, _, _, _) = web.add_four(by: web.ann)
    for member in [copy web.ann, copy web.bo] { member.send(web.sponsor(a)) }
    move_clock(day)
    web.cy.send(web.start(a))
    move_clock(day)

    cy = web.cy.open_tab(web.path("/work"))
    cy.click("Put back A")
    expect cy.has_text(css("dialog"), "It stays in the backlog")
    cy.click("Put it back")
    card = web.card(a)
    expect card.status is :in_grace and card.work is none and card.sponsor_names.is_empty()
    expect card.lapses_at == card.added_at + day * 7
    expect web.ann.send(Server.roster.members(web.id)).map(it => (it.sponsorships, it.workload))
      == [(0, 0), (0, 0), (0, 0)]

    cy.click("Backlog")
    (ann, bo) = (web.ann.open_tab(web.path()), web.bo.open_tab(web.path()))
    expect titles(ann, "#put_back") == ["A"] and titles(bo, "#put_back") == ["A"]
    expect not cy.is_visible("Put back")
    bo.click(css("#put_back button.sponsor"))
    expect not bo.is_visible("Put back") and titles(bo, "#single_sponsor") == ["A"]
    expect web.bo.send(Server.history.of_task(web.id, a)).lines.size == 6

    move_clock(day * 7 - 1m)
    ann.reload()
    expect titles(ann, "#put_back") == ["A"]
    wait(1m)
    expect becomes_true(3s, () => not ann.is_visible("Put back"))
  })
}

test "a task that's put back with no grace left lapses at that moment" with test_tabs {
  play(() => {
    web = Crew()
    (a, b, c, _) = web.add_four(by: web.ann)
    for id in [a, b] { web.bo.send(web.sponsor(id)) }
    move_clock(day * 8)
    web.cy.send(web.start(a))
    web.bo.send(web.sponsor(c))
    move_clock(day * 5)

    bo = web.bo.open_tab(web.path("/work"))
    bo.click("Put back A")
    expect bo.has_text(css("dialog"), "Its grace period is over, so it goes to the shelf")
    bo.click("Put it back")
    expect web.cy.send(web.start(a)) fails e and e.message.starts_with("This task has lapsed.")
    bo.click("Shelf")
    expect titles(bo, "table") == ["A", "D"] and bo.texts(css("tbody td"))[2] == "Mar 14, 2027"
    bo.click("A")
    expect bo.texts(css(".deed"))[3..] == ["Bo put it back, which ended Cy's work on it"]

    bo.click("Backlog")
    expect bo.texts(css("#put_back :is(h3, .lifeline)")) == ["A", "On the shelf"]
    bo.click("Revive A")
    bo.click("Take it from B")
    expect web.live_titles() == ["A", "C"] and web.card(b).status is :lapsed
    expect not bo.is_visible("Put back") and bo.is_visible("“B” has lapsed, and is on the shelf.")
  })
}

test "a task isn't sent to the shelf by someone who was told that it would stay" with test_tabs {
  play(() => {
    web = Crew(quiet_days: 30)
    search = web.add("Search")
    web.cy.send(web.start(search))
    putting_back = web.put_back(search)
    move_clock(day * 7 - 10s)
    tab = web.cy.open_tab(web.path("/work"))
    tab.click("Put back Search")
    expect tab.has_text(css("dialog"), "It stays in the backlog")
    wait(15s)
    tab.click("Put it back")
    expect web.cy.send(putting_back) fails e and e.code == "changed_elsewhere"
    expect web.card(search).status is :in_progress

    tab.click("Put back Search")
    expect tab.has_text(css("dialog"), "it goes to the shelf")
    tab.click("Put it back")
    expect web.card(search).status is :lapsed
  })
}

test "if stalled work is checked in on, put back and taken over at once, just one happens" {
  play(() => {
    web = Crew()
    search = web.add("Search")
    web.cy.send(web.start(search))
    move_clock(day * 5)
    (putting_back, taking) = (web.put_back(search), web.take_over(search))
    simulate(only: [], () => {
      (ann, bo, cy) = concurrently.all(
        () => web.ann.post_call(putting_back),
        () => web.bo.post_call(taking),
        () => web.cy.post_call(web.check_in(search)),
      )
      expect (
        ann.status(),
        bo.status(),
        cy.status(),
        web.card(search).worker_name else "nobody",
      ) is (200, 403, 403, "nobody") | (400, 200, 403, "Bo") | (400, 403, 200, "Cy")
    })
  })
}

test "a long list of what was put back has the latest first, and leaves none out" with test_tabs {
  play(() => {
    web = Crew()
    for number in 0..=100 {
      id = web.add("Idea {number}")
      for call in [web.sponsor(id), web.start(id)] { web.bo.send(call) }
      web.bo.send(web.put_back(id))
    }

    move_clock(day * 7 - 1h)
    tab = web.bo.open_tab(web.path())
    expect titles(tab, "#put_back") == List.filled_by(100, at => "Idea {100 - at}")
    tab.click("Put back earlier")
    expect titles(tab, "#put_back") == ["Idea 0"] and not tab.is_visible("Put back earlier")
    tab.click("Latest put back")
    expect titles(tab, "#put_back").size == 100
  })
}

test "someone who is putting back a stalled task is told if its worker checks in first"
    with test_tabs {
  play(() => {
    web = Crew()
    search = web.add("Search")
    web.cy.send(web.start(search))
    move_clock(day * 5)
    bo = web.bo.open_tab(web.path("/work"))
    bo.click("Put back Search")
    bo.set_network(:late_request(2s))
    bo.click("Put it back")
    web.cy.send(web.check_in(search))
    expect becomes_true(5s, () => bo.screen().contains("This task isn't stalled"))
    expect web.card(search).worker_name == "Cy"
  })
}

test "a start that's put straight back still frees the task's sponsors" {
  play(() => {
    web = Crew()
    search = web.add("Search")
    for member in [copy web.ann, copy web.bo] { member.send(web.sponsor(search)) }
    move_clock(day * 8)
    web.cy.send(web.start(search))
    web.cy.send(web.put_back(search, would_lapse: true))
    expect web.card(search).status is :lapsed
    expect web.ann.send(Server.roster.members(web.id)).map(it => it.sponsorships) == [0, 0, 0]
  })
}
