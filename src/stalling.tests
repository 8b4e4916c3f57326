import calls { Edit, Seen }
import test_tabs { css }
import server/scenarios { becomes_true, day, kill, move_clock, start, wait }
import ./crew { Crew, titles }
import ./history
import ./main { play }
import ./roster
import ./task { Wording }
import ./tasks
import ./teams
import ./work

with scenarios

fn move_clock_to(target: Moment) { move_clock(target - Clock.now()) }

test "only its worker's check-in puts off a stall, and a restart doesn't" {
  play(() => {
    web = Crew()
    (a, _, _, _) = web.add_four()
    web.cy.send(web.start(a))
    move_clock(day * 2)
    day_7 = Clock.now() + day * 5
    web.cy.send(web.check_in(a))

    move_clock(day * 2)
    web.cy.send(Server.history.comment(web.id, a, "Nearly there"))
    renaming = Edit.of(web.card(a).wording, Wording { title: "A2", notes: "" })
    _ = web.ann.send(Server.tasks.reword(web.id, a, renaming))
    expect web.ann.send(web.check_in(a)) fails e
      and e.message == "Only the person who is working on this can check in."

    move_clock_to(day_7 - 1s)
    expect not web.card(a).is_stalled
    move_clock(2s)
    expect web.card(a).is_stalled
    kill()
    start([])
    expect web.card(a).is_stalled
  })
}

test "a handover starts the quiet period again" {
  play(() => {
    web = Crew()
    search = web.add("Search")
    web.cy.send(web.start(search))
    move_clock(day * 6)
    web.ann.send(web.hand_over(search, "Bo"))
    expect web.card(search).pace is some(:active(_, left)) and left == day * 5
  })
}

test "only the lead sets the quiet period, from 1 to 90 days" {
  play(() => {
    web = Crew()
    raising = web.change_settings(settings => { settings.quiet_days = 90 })
    expect web.bo.send(raising) fails e and e.kind is :forbidden

    // The page wouldn't send these.
    request = web.ann.new_call(raising)
    for wrong in ["0", "91"] {
      body = request.body.replace(`"quiet_days":90`, "\"quiet_days\":{wrong}")
      expect web.ann.post(request.path, body).contains("Choose from 1 to 90 days.")
    }

    expect web.ann.send(Server.teams.one(web.id)).settings.quiet_days == 5
    expect web.ann.send(raising).quiet_days == 90
  })
}

// ## Through the page

test "stalled work is counted on the backlog, and listed first with the longest quiet at the top"
    with test_tabs {
  play(() => {
    web = Crew()
    (a, b, c, d) = web.add_four()
    for (member, id) in [(copy web.ann, a), (copy web.ann, b), (copy web.bo, c), (copy web.cy, d)] {
      member.send(web.start(id))
      move_clock(1h)
    }

    web.ann.send(web.check_in(a))
    move_clock(day * 3)
    web.bo.send(web.check_in(c))
    web.cy.send(web.check_in(d))
    web.cy.send(Server.roster.leave(web.id, Seen.of(0)))
    move_clock(day * 3)

    tab = web.bo.open_tab(web.path())
    expect tab.texts(css(".stats dd"))[4] == "3"
    tab.click("Stalled")
    expect tab.texts(css("h2")) == ["Stalled", "In progress", "Closed"]
    expect titles(tab, "#stalled") == ["B", "A", "D"] and titles(tab, "#in_progress") == ["C"]
    expect tab.texts(css(".pace"))
      == ["Quiet for 6d 3h", "Quiet for 6d 0h", "Its worker has left", "Stalls in 2d 0h"]
    expect tab.is_visible("Still on it: C") and not tab.is_visible("Still on it: B")
  })
}

test "work stalls on an open screen, and one click on it checks in" with test_tabs {
  play(() => {
    web = Crew()
    search = web.add("Search")
    web.cy.send(web.start(search))
    move_clock(day * 5 - 10s)
    tab = web.cy.open_tab(web.path("/tasks/{search}"))
    expect tab.texts(css(".standing :is(h2, .pace)")) == ["In progress", "Stalls in 1m"]
    expect becomes_true(15s, () => tab.is_visible("Stalled"))
    expect tab.is_visible("Quiet for 5d 0h")

    wait(1s)
    tab.click("Still on it: Search")
    expect tab.texts(css(".standing :is(h2, .pace)")) == ["In progress", "Stalls in 5d 0h"]
    expect tab.texts(css(".deed"))[2..] == ["Cy checked in, and is still on it"]

    // Their own check-in doesn't make the screen out of date.
    tab.click("Finish Search")
    expect tab.is_visible("Finished") and tab.count(css(".pace")) == 0
  })
}

test "the quiet period is chosen with the team, and a change applies to all work at once"
    with test_tabs {
  play(() => {
    web = Crew()
    web.cy.send(web.start(web.add("Search")))
    move_clock(day * 2)
    tab = web.ann.open_tab(web.path("/members"))
    for (days, stalled) in [("1", 1), ("3", 0)] {
      tab.type("Quiet days before work stalls", days)
      tab.click("Save settings")
      expect web.bo.send(Server.work.stalled_count(web.id)) == stalled
    }

    tab.visit("/")
    tab.type("Team name", "Ops")
    tab.type("Quiet days before work stalls", "30")
    tab.click("Create team")
    expect tab.has_text(css("hgroup"), "work stalls after 30 quiet days.")
  })
}
