import tasks as concurrently
import test_tabs { css }
import server/scenarios { becomes_true, day, move_clock }
import ./crew { Crew, titles }
import ./main { play }
import ./teams { Settings }

with scenarios

const none_left = "You've used all of your sponsorships. Withdraw one, and try again."

test "a task outlives its grace period until its last sponsor withdraws" {
  play(() => {
    web = Crew()
    (search, _) = (web.add("Search"), web.add("Logo"))
    web.ann.send(web.sponsor(search))
    web.bo.send(web.sponsor(search))
    move_clock(day * 8)
    expect web.live_titles() == ["Search"]
    expect not web.ann.send(Server.sponsoring.withdraw(web.id, search))
    expect web.card(search).sponsor_names == ["Bo"]
    expect web.bo.send(Server.sponsoring.withdraw(web.id, search))
    expect web.live_titles().is_empty()
  })
}

test "nobody sponsors a task twice, or withdraws from one that they don't sponsor" {
  play(() => {
    web = Crew()
    search = web.add("Search")
    web.bo.send(web.sponsor(search))
    expect web.bo.send(web.sponsor(search)) fails e
      and e.message == "You already sponsor this task."
    expect web.ann.send(Server.sponsoring.withdraw(web.id, search)) fails e
      and e.message == "You don't sponsor this task."
    expect web.card(search).sponsor_names == ["Bo"]
  })
}

test "the limit is for each person in each team, and a withdrawal makes room" {
  play(() => {
    web = Crew(limit: 1)
    (search, logo) = (web.add("Search"), web.add("Logo"))
    web.bo.send(web.sponsor(search))
    expect web.bo.send(web.sponsor(logo)) fails e and e.message == none_left
    web.cy.send(web.sponsor(logo))

    ops = web.bo.send(Server.teams.create(Settings { name: "Ops", grace_days: 7, limit: 1 }))
    wording = Wording { title: "Backups", notes: "" }
    backups = web.bo.send(Server.tasks.add(ops, wording))
    web.bo.send(Server.sponsoring.sponsor(ops, backups, Seen.of(wording)))

    _ = web.bo.send(Server.sponsoring.withdraw(web.id, search))
    web.bo.send(web.sponsor(logo))
  })
}

test "a move that's refused leaves the sponsorship where it was" {
  play(() => {
    web = Crew(limit: 1)
    (search, logo) = (web.add("Search"), web.add("Logo"))
    web.bo.send(web.sponsor(search))
    outdated = Seen.of(Wording { title: "An older title", notes: "" })
    expect web.bo.send(Server.sponsoring.move(web.id, search, logo, outdated)) fails e
      and e.code == "changed_elsewhere"
    expect web.card(search).sponsor_names == ["Bo"] and web.card(logo).sponsor_names.is_empty()
  })
}

test "someone who sponsors five tasks at the same moment gets just their two" {
  play(() => {
    web = Crew(limit: 2)
    ids = ["A", "B", "C", "D", "E"].map(title => web.add(title))
    requests = ids.map(id => web.sponsor(id))
    simulate(only: [], () => {
      replies = concurrently.map_index(5, i => web.bo.post_call(requests[i]))
      expect replies.count(reply => reply.status() == 200) == 2
      expect replies.count(reply => reply.contains(none_left)) == 3
    })

    expect ids.sum(id => web.card(id).sponsor_names.size) == 2
  })
}

test "if the limit is lowered as someone sponsors, just one of those happens" {
  play(() => {
    web = Crew(limit: 2)
    web.bo.send(web.sponsor(web.add("Search")))
    backing = web.sponsor(web.add("Logo"))
    settings = web.ann.send(Server.teams.one(web.id)).settings
    lowering = Server.teams.change_settings(web.id, calls.Edit.of(settings, Settings {
      ..settings,
      limit: 1,
    }))

    simulate(only: [], () => {
      (bo, ann) =
        concurrently.all(() => web.bo.post_call(backing), () => web.ann.post_call(lowering))
      expect (bo.status() == 200 and ann.contains("Ask Bo to withdraw down to 1 first."))
        or (ann.status() == 200 and bo.contains(none_left))
    })

    expect web.bo.send(Server.sponsoring.mine(web.id)).size
      == web.ann.send(Server.teams.one(web.id)).settings.limit
  })
}

test "a move is saved whole and once, even if the server crashes or its disk fails" {
  play(() => {
    web = Crew(limit: 1)
    (search, logo) = (web.add("Search"), web.add("Logo"))
    web.bo.send(web.sponsor(search))
    moving = Server.sponsoring.move(web.id, search, logo, Seen.of(web.card(logo).wording))
    same_call = web.bo.with_header("idempotency-key", "the-move")
    _ = simulate(() => same_call.post_call(moving))
    expect web.card(search).sponsor_names + web.card(logo).sponsor_names == ["Bo"]
    _ = same_call.send(moving)
    expect web.card(logo).sponsor_names == ["Bo"] and web.card(search).sponsor_names.is_empty()
  })
}

// ## Through the page

test "the backlog groups tasks by their sponsors, and shows what hangs on the reader"
    with test_tabs {
  play(() => {
    web = Crew(limit: 4)
    (search, export, logo, _) =
      (web.add("Search"), web.add("Export"), web.add("Logo"), web.add("Gone"))
    move_clock(day * 8)
    (fresh, _) = (web.add("Fresh"), web.add("Idle"))
    for id in [fresh, search, copy export] { web.bo.send(web.sponsor(id)) }
    for id in [export, logo] { web.ann.send(web.sponsor(id)) }

    tab = web.bo.open_tab(web.path())
    expect tab.texts(css(".stats dd")) == ["5", "0", "3", "1 of 4"]
    expect titles(tab, "#single_sponsor") == ["Search", "Logo", "Fresh"]
    expect tab.texts(css("#single_sponsor .caption > *")) == ["Bo", "Ann", "Bo", "7d 0h grace"]
    expect titles(tab, "#well_backed") == ["Export"] and tab.is_visible("2 sponsors")
    expect tab.attribute(css("#well_backed .people"), "data-tip") == "Sponsored by Ann and Bo"
    expect titles(tab, ".my-sponsorships") == ["Search", "Export", "Fresh"]
    expect tab.texts(css(".slot small"))
      == ["It would lapse without you", "It has 1 other sponsor", "It's still in its grace period"]
    expect tab.count(css(".slot.free")) == 1
    expect tab.is_visible("Sponsor Logo") and not tab.is_visible("Withdraw from Logo")
  })
}

test "someone at their limit is offered a move, and is told what has lapsed" with test_tabs {
  play(() => {
    web = Crew(limit: 1)
    web.bo.send(web.sponsor(web.add("Search")))
    move_clock(day * 8)
    _ = web.add("Logo")
    tab = web.bo.open_tab(web.path())
    tab.click("Sponsor Logo")
    expect tab.has_text(css("dialog"), "It would lapse without you")
    tab.click("Take it from Search")
    expect titles(tab, ".groups") == ["Logo"] and titles(tab, ".my-sponsorships") == ["Logo"]
    expect tab.is_visible("“Search” has lapsed, and is on the shelf.")
  })
}

test "if both sponsors withdraw at once, the last is told that it has lapsed, and can undo"
    with test_tabs {
  play(() => {
    web = Crew()
    search = web.add("Search")
    web.ann.send(web.sponsor(search))
    web.bo.send(web.sponsor(search))
    move_clock(day * 8)
    (ann, bo) = (web.ann.open_tab(web.path()), web.bo.open_tab(web.path()))
    bo.set_network(:late_request(2s))
    bo.click("Withdraw from Search")
    ann.click("Withdraw from Search")
    expect becomes_true(5s, () => bo.is_visible("“Search” has lapsed, and is on the shelf."))
    expect web.live_titles().is_empty() and not ann.is_visible("Undo")

    bo.set_network(:ok)
    bo.click("Undo")
    expect web.card(search).sponsor_names == ["Bo"]
  })
}

test "the best backed task comes first, even if it's the newest" with test_tabs {
  play(() => {
    web = Crew()
    (older, newer) = (web.add("Older"), web.add("Newer"))
    for id in [older, copy newer] {
      web.ann.send(web.sponsor(id))
      web.bo.send(web.sponsor(id))
    }

    web.cy.send(web.sponsor(newer))
    tab = web.bo.open_tab(web.path())
    expect titles(tab, "#well_backed") == ["Newer", "Older"]
    expect tab.texts(css(".caption span")) == ["3 sponsors", "2 sponsors"]
  })
}
