import tasks as concurrently
import test_tabs { css }
import time
import extra/data_table { Query }
import server/scenarios { becomes_true, day, move_clock }
import ./archive
import ./crew { Crew, titles }
import ./history
import ./main { play }
import ./roster
import ./teams { Settings }
import ./work

with scenarios

const none_left = "You've used all of your sponsorships. Withdraw one, and try again."

test "a task outlives its grace period until its last sponsor withdraws" {
  play(() => {
    web = Crew()
    (search, _) = (web.add("Search"), web.add("Logo"))
    web.ann.send(web.sponsor(search))
    web.bo.send(web.sponsor(search))
    move_clock(day * 8)
    expect web.live_titles() == ["Search"]
    expect not web.ann.send(Server.sponsoring.withdraw(web.id, search))
    expect web.card(search).sponsor_names == ["Bo"]
    expect web.bo.send(Server.sponsoring.withdraw(web.id, search))
    expect web.live_titles().is_empty()
  })
}

test "nobody sponsors a task twice, or withdraws from one that they don't sponsor" {
  play(() => {
    web = Crew()
    search = web.add("Search")
    web.bo.send(web.sponsor(search))
    expect web.bo.send(web.sponsor(search)) fails e
      and e.message == "You already sponsor this task."
    expect web.ann.send(Server.sponsoring.withdraw(web.id, search)) fails e
      and e.message == "You don't sponsor this task."
    expect web.card(search).sponsor_names == ["Bo"]
  })
}

test "the limit is for each person in each team, and a withdrawal makes room" {
  play(() => {
    web = Crew(limit: 1)
    (search, logo) = (web.add("Search"), web.add("Logo"))
    web.bo.send(web.sponsor(search))
    expect web.bo.send(web.sponsor(logo)) fails e and e.message == none_left
    web.cy.send(web.sponsor(logo))

    ops = web.bo.send(Server.teams.create(Settings { name: "Ops", grace_days: 7, limit: 1 }))
    wording = Wording { title: "Backups", notes: "" }
    backups = web.bo.send(Server.tasks.add(ops, wording))
    web.bo.send(Server.sponsoring.sponsor(ops, backups, Seen.of(wording)))

    _ = web.bo.send(Server.sponsoring.withdraw(web.id, search))
    web.bo.send(web.sponsor(logo))
  })
}

test "a move that's refused leaves the sponsorship where it was" {
  play(() => {
    web = Crew(limit: 1)
    (search, logo) = (web.add("Search"), web.add("Logo"))
    web.bo.send(web.sponsor(search))
    outdated = Seen.of(Wording { title: "An older title", notes: "" })
    expect web.bo.send(Server.sponsoring.move(web.id, search, logo, outdated)) fails e
      and e.code == "changed_elsewhere"
    expect web.card(search).sponsor_names == ["Bo"] and web.card(logo).sponsor_names.is_empty()
  })
}

test "someone who sponsors five tasks at the same moment gets just their two" {
  play(() => {
    web = Crew(limit: 2)
    ids = ["A", "B", "C", "D", "E"].map(title => web.add(title))
    requests = ids.map(id => web.sponsor(id))
    simulate(only: [], () => {
      replies = concurrently.map_index(5, i => web.bo.post_call(requests[i]))
      expect replies.count(reply => reply.status() == 200) == 2
      expect replies.count(reply => reply.contains(none_left)) == 3
    })

    expect ids.sum(id => web.card(id).sponsor_names.size) == 2
  })
}

test "if the limit is lowered as someone sponsors, just one of those happens" {
  play(() => {
    web = Crew(limit: 2)
    web.bo.send(web.sponsor(web.add("Search")))
    backing = web.sponsor(web.add("Logo"))
    lowering = web.change_settings(it => it.limit = 1)
    simulate(only: [], () => {
      (bo, ann) =
        concurrently.all(() => web.bo.post_call(backing), () => web.ann.post_call(lowering))
      expect (bo.status() == 200 and ann.contains("Ask Bo to withdraw down to 1 first."))
        or (ann.status() == 200 and bo.contains(none_left))
    })

    expect web.bo.send(Server.sponsoring.mine(web.id)).size == web.settings().limit
  })
}

test "a move is saved whole and once, even if the server crashes or its disk fails" {
  play(() => {
    web = Crew(limit: 1)
    (search, logo) = (web.add("Search"), web.add("Logo"))
    web.bo.send(web.sponsor(search))
    moving = Server.sponsoring.move(web.id, search, logo, Seen.of(web.card(logo).wording))
    same_call = web.bo.with_header("idempotency-key", "the-move")
    _ = simulate(() => same_call.post_call(moving))
    expect web.card(search).sponsor_names + web.card(logo).sponsor_names == ["Bo"]
    _ = same_call.send(moving)
    expect web.card(logo).sponsor_names == ["Bo"] and web.card(search).sponsor_names.is_empty()
  })
}

// ## Dropped tasks

fn start_and_drop(web: Crew, id: Str) {
  web.cy.send(web.start(id))
  web.cy.send(web.close(id, :dropped))
}

test "one sponsorship brings a dropped task back, with no worker and no new grace" {
  play(() => {
    web = Crew()
    export = web.add("Export")
    web.ann.send(web.sponsor(export))
    web.bo.send(web.sponsor(export))
    move_clock(day * 8)
    start_and_drop(web, export)
    move_clock(day)
    web.bo.send(web.sponsor(export))

    card = web.card(export)
    expect web.live_titles() == ["Export"] and card.status is :single_sponsor
    expect card.sponsor_names == ["Bo"] and card.work is none and card.worker_name is none
    expect web.ann.send(Server.archive.closed(web.id, Query {})).total == 0
    expect web.ann.send(Server.roster.members(web.id)).map(it => it.sponsorships) == [0, 1, 0]
    lines = web.ann.send(Server.history.of_task(web.id, export)).lines
    expect lines.map(line => "{line.actor_name} {line.deed}") == [
      "Cy added this task",
      "Ann sponsored it",
      "Bo sponsored it",
      "Cy started it, which freed 2 sponsorships",
      "Cy dropped it",
      "Bo sponsored it, which brought it back after it was dropped",
    ]

    move_clock(day)
    expect web.bo.send(Server.sponsoring.withdraw(web.id, export))
    shelved = web.ann.send(Server.archive.shelf(web.id, Query {})).rows
    expect shelved.map(it => (it.id, time.date(it.lapses_at)))
      == [(export, time.date(card.added_at + day * 10))]
    expect web.cy.send(web.start(export)) fails e
      and e.message == "This task has lapsed. It needs a sponsor before it can be started."
  })
}

test "someone at their limit can move a sponsorship to a dropped task, but not a finished one" {
  play(() => {
    web = Crew()
    (a, b, c, d) = (web.add("A"), web.add("B"), web.add("C"), web.add("D"))
    start_and_drop(web, a)
    web.cy.send(web.start(d))
    web.cy.send(web.close(d))
    web.bo.send(web.sponsor(b))
    web.bo.send(web.sponsor(c))
    expect web.bo.send(web.sponsor(a)) fails e and e.message == none_left
    expect web.card(a).status is :dropped

    expect web.bo.send(Server.sponsoring.move(web.id, b, d, Seen.of(web.card(d).wording))) fails e
      and e.message == "This task has been started, so it has no sponsors now."
    expect web.card(b).sponsor_names == ["Bo"] and web.card(d).status is :finished
    _ = web.bo.send(Server.sponsoring.move(web.id, b, a, Seen.of(web.card(a).wording)))
    expect web.card(a).sponsor_names == ["Bo"] and web.card(b).sponsor_names.is_empty()

    move_clock(day)
    expect not web.bo.send(Server.sponsoring.withdraw(web.id, a))
    move_clock(day * 6 - 1m)
    expect web.card(a).status.is_live()
    move_clock(1m)
    expect web.card(a).status is :lapsed
  })
}

test "if a dropped task is sponsored and reopened at once, just one of those happens" {
  play(() => {
    web = Crew()
    export = web.add("Export")
    start_and_drop(web, export)
    backing = web.sponsor(export)
    simulate(only: [], () => {
      (bo, ann) = concurrently.all(
        () => web.bo.post_call(backing),
        () => web.ann.post_call(Server.work.reopen(web.id, export)),
      )
      card = web.card(export)
      expect (bo.status(), ann.status(), card.sponsor_names.size, card.worker_name) is (
        200,
        403,
        1,
        none,
      ) | (403, 200, 0, some("Ann"))
    })
  })
}

// ## Through the page

test "a dropped task is sponsored from its screen or the closed list" with test_tabs {
  play(() => {
    web = Crew(limit: 1)
    (export, search) = (web.add("Export"), web.add("Search"))
    start_and_drop(web, export)
    web.cy.send(web.start(search))
    web.cy.send(web.close(search))
    is_at_limit = each(false, true)
    if is_at_limit { web.bo.send(web.sponsor(web.add("Logo"))) }

    tab = web.bo.open_tab(web.path(each("/work", "/tasks/{export}")))
    expect tab.is_visible("Reopen Export") and not tab.is_visible("Sponsor Search")
    tab.click("Sponsor Export")
    if is_at_limit { tab.click("Take it from Logo") }
    expect is_at_limit or tab.is_visible("“Export” is back in the backlog.")
    expect not tab.is_visible("Reopen Export") and not tab.is_visible("Dropped")
    tab.click("Backlog")
    expect titles(tab, "#single_sponsor") == ["Export"]
  })
}

test "the backlog groups tasks by their sponsors, and shows what hangs on the reader"
    with test_tabs {
  play(() => {
    web = Crew(limit: 4)
    (search, export, logo, _) =
      (web.add("Search"), web.add("Export"), web.add("Logo"), web.add("Gone"))
    move_clock(day * 8)
    (fresh, _) = (web.add("Fresh"), web.add("Idle"))
    for id in [fresh, search, copy export] { web.bo.send(web.sponsor(id)) }
    for id in [export, logo] { web.ann.send(web.sponsor(id)) }

    tab = web.bo.open_tab(web.path())
    expect tab.texts(css(".stats dd")) == ["5", "0", "3", "1 of 4", "0"]
    expect titles(tab, "#single_sponsor") == ["Search", "Logo", "Fresh"]
    expect tab.texts(css("#single_sponsor .caption > *")) == ["Bo", "Ann", "Bo", "7d 0h grace"]
    expect titles(tab, "#well_backed") == ["Export"] and tab.is_visible("2 sponsors")
    expect tab.attribute(css("#well_backed .people"), "data-tip") == "Sponsored by Ann and Bo"
    expect titles(tab, ".my-sponsorships") == ["Search", "Export", "Fresh"]
    expect tab.texts(css(".slot small"))
      == ["It would lapse without you", "It has 1 other sponsor", "It's still in its grace period"]
    expect tab.count(css(".slot.free")) == 1
    expect tab.is_visible("Sponsor Logo") and not tab.is_visible("Withdraw from Logo")
  })
}

test "someone at their limit is offered a move, and is told what has lapsed" with test_tabs {
  play(() => {
    web = Crew(limit: 1)
    web.bo.send(web.sponsor(web.add("Search")))
    move_clock(day * 8)
    _ = web.add("Logo")
    tab = web.bo.open_tab(web.path())
    tab.click("Sponsor Logo")
    expect tab.has_text(css("dialog"), "It would lapse without you")
    tab.click("Take it from Search")
    expect titles(tab, ".groups") == ["Logo"] and titles(tab, ".my-sponsorships") == ["Logo"]
    expect tab.is_visible("“Search” has lapsed, and is on the shelf.")
  })
}

test "if both sponsors withdraw at once, the last is told that it has lapsed, and can undo"
    with test_tabs {
  play(() => {
    web = Crew()
    search = web.add("Search")
    web.ann.send(web.sponsor(search))
    web.bo.send(web.sponsor(search))
    move_clock(day * 8)
    (ann, bo) = (web.ann.open_tab(web.path()), web.bo.open_tab(web.path()))
    bo.set_network(:late_request(2s))
    bo.click("Withdraw from Search")
    ann.click("Withdraw from Search")
    expect becomes_true(5s, () => bo.is_visible("“Search” has lapsed, and is on the shelf."))
    expect web.live_titles().is_empty() and not ann.is_visible("Undo")

    bo.set_network(:ok)
    bo.click("Undo")
    expect web.card(search).sponsor_names == ["Bo"]
  })
}

test "the best backed task comes first, even if it's the newest" with test_tabs {
  play(() => {
    web = Crew()
    (older, newer) = (web.add("Older"), web.add("Newer"))
    for id in [older, copy newer] {
      web.ann.send(web.sponsor(id))
      web.bo.send(web.sponsor(id))
    }

    web.cy.send(web.sponsor(newer))
    tab = web.bo.open_tab(web.path())
    expect titles(tab, "#well_backed") == ["Newer", "Older"]
    expect tab.texts(css(".caption span")) == ["3 sponsors", "2 sponsors"]
  })
}
