import calls { Edit, Seen }
import tasks as concurrently
import test_tabs { css }
import server/scenarios { becomes_true, day, kill, move_clock, start, wait }
import ./account { joined, signed_in }
import ./crew { Crew, new_code, titles }
import ./history
import ./invitations
import ./main { play }
import ./people { disable, enable }
import ./roster
import ./work { PuttingBack }

with scenarios

fn move_clock_to(target: Moment) { move_clock(target - Clock.now()) }

test "only its worker's check-in puts off a stall, and then a teammate can take it over" {
  play(() => {
    web = Crew()
    (a, _, _, _) = web.add_four(by: web.ann)
    web.cy.send(web.start(a))
    started_at = web.seen_work(a).value.started_at
    move_clock(day * 2)
    day_7 = Clock.now() + day * 5
    web.cy.send(web.check_in(a))

    move_clock(day * 2)
    web.cy.send(Server.history.comment(web.id, a, "Nearly there"))
    _ = web.ann.send(web.reword(a, title: "A2"))
    expect web.ann.send(web.check_in(a)) fails e
      and e.message == "Only the person who is working on this can check in."

    move_clock_to(day_7 - 1s)
    expect not web.card(a).is_stalled
    expect web.bo.send(web.take_over(a)) fails e and e.message == "This task isn't stalled."
    expect web.bo.send(web.put_back(a)) fails e and e.message.starts_with("This task isn't stalled")
    move_clock(2s)
    expect web.card(a).is_stalled
    kill()
    start([])
    expect web.card(a).is_stalled

    expect web.cy.send(web.take_over(a)) fails e
      and e.message == "You're already working on this task."
    web.bo.send(web.take_over(a))
    expect web.card(a).worker_name == "Bo" and web.card(a).work?.started_at == started_at
    expect web.cy.send(web.check_in(a)) fails e and e.kind is :forbidden
    expect web.card(a).pace is some(:active(at, _)) and (at - started_at) / 1m == day * 12 / 1m
  })
}

test "stalled work counts towards its worker's limit, and goes to just one of two who take it" {
  play(() => {
    web = Crew()
    (a, b, c, _) = web.add_four(by: web.ann)
    for id in [a, b] { web.cy.send(web.start(id)) }
    move_clock(day * 5)
    expect web.bo.send(Server.work.stalled_count(web.id)) == 2
    expect web.cy.send(web.start(c)) fails e and e.message.starts_with("The work limit is 2")

    taking = web.take_over(a)
    simulate(only: [], () => {
      (ann, bo) = concurrently.all(() => web.ann.post_call(taking), () => web.bo.post_call(taking))
      expect (ann.status(), bo.status()) is (200, 403) | (403, 200)
      expect web.card(a).worker_name == if ann.status() == 200 { "Ann" } else { "Bo" }
    })

    putting_back = web.put_back(b)
    web.cy.send(web.check_in(b))
    expect web.bo.send(putting_back) fails e and e.message.starts_with("This task isn't stalled")
    expect web.ann.send(putting_back) fails e and e.code == "changed_elsewhere"
    move_clock(day * 2)
    expect web.bo.send(Server.work.stalled_count(web.id)) == 0
    _ = web.ann.send(web.change_settings(settings => { settings.quiet_days = 1 }))
    expect web.bo.send(Server.work.stalled_count(web.id)) == 2
  })
}

test "a takeover beyond the work limit is refused" {
  play(() => {
    web = Crew(work_limit: 1)
    (a, b, _, _) = web.add_four(by: web.ann)
    web.cy.send(web.start(a))
    web.bo.send(web.start(b))
    move_clock(day * 5)
    expect web.bo.send(web.take_over(a)) fails e
      and e.message == "The work limit is 1, and you're already on “B”."
    expect web.card(a).worker_name == "Cy"
  })
}

test "work is stalled while its worker is away, and nobody acts on it once it's dropped" {
  play(() => {
    web = Crew()
    (a, b, _, _) = web.add_four(by: web.ann)
    for id in [a, b] { web.cy.send(web.start(id)) }
    move_clock(day)
    web.cy.send(Server.roster.leave(web.id, Seen.of(0)))
    expect web.card(a).is_stalled and web.card(b).is_stalled
    web.bo.send(web.take_over(a))

    move_clock(day)
    web.cy.send(Server.invitations.accept(web.id, new_code(web.ann, web.id)))
    expect not web.card(b).is_stalled
    move_clock_to(web.seen_work(b).value.started_at + day * 5 - 1s)
    expect not web.card(b).is_stalled
    move_clock(1s)
    expect web.card(b).is_stalled

    (handing, cy_id) = (web.hand_over(a, "Cy"), web.id_of("Cy"))
    disable(cy_id)
    expect web.bo.send(handing) fails e and e.message.contains("account is disabled")
    enable(cy_id)

    web.ann.send(web.close(b, :dropped))
    for member in [copy web.ann, copy web.bo, signed_in("Cy")] {
      for call in [web.put_back(b), web.take_over(b), web.check_in(b)] {
        expect member.send(call) fails e and e.message == "This task isn't in progress."
      }
    }

    move_clock(day)
    (di, nowhere, seen) = (joined("Di"), "no-such-team", web.seen_work(a))
    told = Seen.of(PuttingBack { work: seen.value, would_lapse: false })
    for (real_call, missing_call) in [
      (web.put_back(a), Server.work.put_back(nowhere, a, told)),
      (web.take_over(a), Server.work.take_over(nowhere, a, seen)),
      (web.check_in(a), Server.work.check_in(nowhere, a)),
    ] {
      (real, missing) = (di.post_call(real_call), di.post_call(missing_call))
      expect real.status() == 404 and (real.status(), real.body) == (missing.status(), missing.body)
    }
  })
}

test "a handover starts the quiet period again" {
  play(() => {
    web = Crew()
    search = web.add("Search")
    web.cy.send(web.start(search))
    move_clock(day * 6)
    web.ann.send(web.hand_over(search, "Bo"))
    expect web.card(search).pace is some(:active(_, left)) and left == day * 5
  })
}

test "only the lead sets the quiet period, from 1 to 90 days" {
  play(() => {
    web = Crew()
    raising = web.change_settings(settings => { settings.quiet_days = 90 })
    expect web.bo.send(raising) fails e and e.kind is :forbidden

    // The page wouldn't send these.
    request = web.ann.new_call(raising)
    for wrong in ["0", "91"] {
      body = request.body.replace(`"quiet_days":90`, "\"quiet_days\":{wrong}")
      expect web.ann.post(request.path, body).contains("Choose from 1 to 90 days.")
    }

    expect web.settings().quiet_days == 5
    expect web.ann.send(raising).quiet_days == 90
  })
}

// ## Through the page

test "stalled work is counted on the backlog, and listed first with the longest quiet at the top"
    with test_tabs {
  play(() => {
    web = Crew()
    (a, b, c, d) = web.add_four(by: web.ann)
    for (member, id) in [(copy web.ann, a), (copy web.ann, b), (copy web.bo, c), (copy web.cy, d)] {
      member.send(web.start(id))
      move_clock(1h)
    }

    web.ann.send(web.check_in(a))
    move_clock(day * 3)
    web.bo.send(web.check_in(c))
    web.cy.send(web.check_in(d))
    web.cy.send(Server.roster.leave(web.id, Seen.of(0)))
    move_clock(day * 3)

    tab = web.bo.open_tab(web.path())
    expect tab.texts(css(".stats dd"))[4] == "3"
    tab.click("Stalled")
    expect tab.texts(css("h2")) == ["Stalled", "In progress", "Closed"]
    expect titles(tab, "#stalled") == ["B", "A", "D"] and titles(tab, "#in_progress") == ["C"]
    expect tab.texts(css(".pace"))
      == ["Quiet for 6d 3h", "Quiet for 6d 0h", "Its worker has left", "Stalls in 2d 0h"]
    expect tab.is_visible("Still on it: C") and not tab.is_visible("Still on it: B")
  })
}

test "work stalls on an open screen, and one click on it checks in" with test_tabs {
  play(() => {
    web = Crew()
    search = web.add("Search")
    web.cy.send(web.start(search))
    move_clock(day * 5 - 10s)
    tab = web.cy.open_tab(web.path("/tasks/{search}"))
    expect tab.texts(css(".standing :is(h2, .pace)")) == ["In progress", "Stalls in 1m"]
    expect becomes_true(15s, () => tab.is_visible("Stalled"))
    expect tab.is_visible("Quiet for 5d 0h")

    wait(1s)
    tab.click("Still on it: Search")
    expect tab.texts(css(".standing :is(h2, .pace)")) == ["In progress", "Stalls in 5d 0h"]
    expect tab.texts(css(".deed"))[2..] == ["Cy checked in, and is still on it"]

    // Their own check-in doesn't make the screen out of date.
    tab.click("Finish Search")
    expect tab.is_visible("Finished") and tab.count(css(".pace")) == 0
  })
}

test "the quiet period is chosen with the team, and a change applies to all work at once"
    with test_tabs {
  play(() => {
    web = Crew()
    web.cy.send(web.start(web.add("Search")))
    move_clock(day * 2)
    tab = web.ann.open_tab(web.path("/members"))
    for (days, stalled) in [("1", 1), ("3", 0)] {
      tab.type("Quiet days before work stalls", days)
      tab.click("Save settings")
      expect web.bo.send(Server.work.stalled_count(web.id)) == stalled
    }

    tab.visit("/")
    tab.type("Team name", "Ops")
    tab.type("Quiet days before work stalls", "30")
    tab.click("Create team")
    expect tab.has_text(css("hgroup"), "work stalls after 30 quiet days.")
  })
}

test "a member takes over a stalled task, and its history names the former worker" with test_tabs {
  play(() => {
    web = Crew()
    web.cy.send(web.start(web.add("Search")))
    move_clock(day * 5)
    tab = web.bo.open_tab(web.path("/work"))
    tab.click("Take over Search")
    expect titles(tab, "#in_progress") == ["Search"] and not tab.is_visible("Stalled")
    expect tab.is_visible("You're working on “Search”.")
    tab.click("Search")
    expect tab.texts(css(".deed"))[2..] == ["Bo took it over from Cy"]
  })
}

test "a disabled account's work doesn't stall any sooner" {
  play(() => {
    web = Crew()
    search = web.add("Search")
    web.bo.send(web.start(search))
    day_5 = web.seen_work(search).value.started_at + day * 5
    disable(web.id_of("Bo"))
    move_clock_to(day_5 - 1s)
    expect web.cy.send(web.take_over(search)) fails e and e.message == "This task isn't stalled."
    move_clock(2s)
    web.cy.send(web.take_over(search))
  })
}
