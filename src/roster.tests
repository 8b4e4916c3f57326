import tasks as concurrently
import test_tabs { css }
import server/scenarios { becomes_true, day, move_clock }
import ./account { joined, joined_as, signed_in }
import ./crew { Crew, new_code }
import ./main { play }
import ./backlog
import ./invitations
import ./teams
import ./sponsoring
import ./people { disable, enable }
import ./tasks

with scenarios

// Bo alone sponsors Search, and shares Export with Cy. Both are past their grace. Bo also
// sponsors Logo, which isn't, so only Search would lapse without them.
fn crew_that_needs_bo() -> Crew {
  web = Crew(limit: 3)
  (search, export) = (web.add("Search"), web.add("Export"))
  web.bo.send(web.sponsor(search))
  web.bo.send(web.sponsor(export))
  web.cy.send(web.sponsor(export))
  move_clock(day * 8)
  web.bo.send(web.sponsor(web.add("Logo")))
  web
}

test "someone who is removed loses their sponsorships, their access and their link" {
  play(() => {
    web = crew_that_needs_bo()
    bo_id = web.id_of("Bo")
    expect web.ann.send(Server.roster.remove(web.id, bo_id, Seen.of(0))) fails e
      and e.code == "changed_elsewhere"
    web.ann.send(Server.roster.remove(web.id, bo_id, Seen.of(1)))
    expect web.live_titles() == ["Export", "Logo"]
    expect web.bo.send(Server.backlog.live_tasks(web.id)) fails e and e.kind is :not_found
    expect web.bo.send(Server.invitations.accept(web.id, web.code)) fails e and e.kind is :not_found
  })
}

test "someone who leaves and comes back holds no sponsorships" {
  play(() => {
    web = crew_that_needs_bo()
    web.bo.send(Server.roster.leave(web.id, Seen.of(1)))
    expect web.bo.send(Server.teams.mine()).is_empty()
    web.bo.send(Server.invitations.accept(web.id, new_code(web.ann, web.id)))
    expect web.ann.send(Server.roster.members(web.id)).map(it => it.sponsorships) == [0, 0, 1]
  })
}

test "leaving turns the link off, so the way back is by a new one" with test_tabs {
  play(() => {
    web = crew_that_needs_bo()
    web.bo.send(Server.roster.leave(web.id, Seen.of(1)))
    for outsider in [copy web.bo, joined("Di")] {
      expect outsider.send(Server.invitations.accept(web.id, web.code)) fails e
        and e.kind is :not_found
    }

    tab = web.ann.open_tab(web.path("/members"))
    expect tab.is_visible("Nobody can join until you make a link and send it to them.")
    tab.click("Make a link")
    web.bo.send(
      Server.invitations.accept(web.id, tab.value("Invitation link").cut_last('/').1 else "")
    )
    expect web.bo.send(Server.sponsoring.mine(web.id)).is_empty()
  })
}

test "nobody comes off a team on a warning that's out of date" {
  play(() => {
    web = crew_that_needs_bo()
    (bo_id, is_removal) = (web.id_of("Bo"), each(false, true))

    // Logo's grace ends, so it now hangs on Bo as Search does.
    move_clock(day * 7)
    expect web.bo.send(Server.roster.members(web.id)).map(it => it.would_lapse) == [0, 2, 0]
    for warned_of in [0, 1, 3] {
      expect take_off(web, bo_id, is_removal, warned_of) fails e and e.code == "changed_elsewhere"
      expect web.bo.send(Server.sponsoring.mine(web.id)).size == 3
    }

    take_off(web, bo_id, is_removal, 2)
    expect web.live_titles() == ["Export"]
  })
}

fn take_off(web: Crew, bo_id: Str, is_removal: Bool, warned_of: Int) {
  if is_removal {
    web.ann.send(Server.roster.remove(web.id, bo_id, Seen.of(warned_of)))
  } else {
    web.bo.send(Server.roster.leave(web.id, Seen.of(warned_of)))
  }
}

test "an outsider who asks for a team's members can't tell whether it exists" {
  play(() => {
    web = Crew()
    web.bo.send(Server.roster.leave(web.id, Seen.of(0)))
    for outsider in [copy web.bo, joined("Di"), signed_in("admin")] {
      real = outsider.post_call(Server.roster.members(web.id))
      missing = outsider.post_call(Server.roster.members("no-such-team"))
      expect real.status() == 404 and (real.status(), real.body) == (missing.status(), missing.body)
    }
  })
}

test "only the lead removes people or passes on the lead, which they do before leaving" {
  play(() => {
    web = Crew()
    (ann_id, bo_id, cy_id) = (web.id_of("Ann"), web.id_of("Bo"), web.id_of("Cy"))
    only_lead = "Only the team's lead can do that."
    expect web.bo.send(Server.roster.remove(web.id, cy_id, Seen.of(0))) fails e
      and e.message == only_lead
    expect web.bo.send(Server.roster.pass_lead(web.id, bo_id)) fails e and e.message == only_lead
    expect web.ann.send(Server.roster.pass_lead(web.id, "a stranger")) fails e
      and e.kind is :invalid
    expect web.ann.send(Server.roster.remove(web.id, ann_id, Seen.of(0))) fails e
      and e.kind is :forbidden
    expect web.ann.send(Server.roster.leave(web.id, Seen.of(0))) fails e
      and e.message == "Make someone else the lead before you leave."

    web.ann.send(Server.roster.pass_lead(web.id, bo_id))
    expect web.ann.send(Server.invitations.renew(web.id)) fails e and e.message == only_lead
    web.ann.send(Server.roster.leave(web.id, Seen.of(0)))
    expect web.bo.send(Server.teams.one(web.id)).is_lead
  })
}

test "someone who sponsors and uses the link as they're removed ends up out, with nothing" {
  play(() => {
    web = Crew()
    search = web.add("Search")
    (backing, removing) =
      (web.sponsor(search), Server.roster.remove(web.id, web.id_of("Bo"), Seen.of(0)))
    simulate(only: [], () => {
      (backed, accepted, removed) = concurrently.all(
        () => web.bo.post_call(backing),
        () => web.bo.post_call(Server.invitations.accept(web.id, web.code)),
        () => web.ann.post_call(removing),
      )
      expect removed.status() == 200
        and backed.status() is 200 | 404
        and accepted.status() is 200 | 404
    })

    expect web.ann.send(Server.teams.one(web.id)).member_names.sorted() == ["Ann", "Cy"]
    expect web.card(search).sponsor_names.is_empty()
  })
}

test "a disabled account keeps its sponsorships until the lead removes it" {
  play(() => {
    web = crew_that_needs_bo()
    disable(web.id_of("Bo"))
    expect web.live_titles() == ["Export", "Search", "Logo"]
    web.ann.send(Server.roster.remove(web.id, web.id_of("Bo"), Seen.of(1)))
    expect web.live_titles() == ["Export", "Logo"]
  })
}

const lead_is_there = "You can take the lead only while the lead's account is disabled."

test "the lead isn't passed to a disabled account" {
  play(() => {
    web = Crew()
    cy_id = web.id_of("Cy")
    disable(cy_id)
    expect web.ann.send(Server.roster.pass_lead(web.id, cy_id)) fails e
      and e.message == "That person's account is disabled, so they can't be the lead."
    expect web.bo.send(Server.roster.take_lead(web.id)) fails e and e.message == lead_is_there
    expect web.ann.send(Server.teams.one(web.id)).is_lead

    enable(cy_id)
    web.ann.send(Server.roster.pass_lead(web.id, cy_id))
    expect signed_in("Cy").send(Server.teams.one(web.id)).is_lead
  })
}

test "if two members take the lead at once, one gets it, and the old lead stays a member" {
  play(() => {
    web = Crew()
    (search, logo, ann_id) = (web.add("Search"), web.add("Logo"), web.id_of("Ann"))
    web.ann.send(web.sponsor(search))
    web.ann.send(web.start(logo))
    disable(ann_id)

    (admin, taking) = (signed_in("admin"), Server.roster.take_lead(web.id))
    (real, missing) = (admin.post_call(taking), admin.post_call(Server.roster.take_lead("none")))
    expect real.status() == 404 and (real.status(), real.body) == (missing.status(), missing.body)

    simulate(only: [], () => {
      (bo, cy) = concurrently.all(() => web.bo.post_call(taking), () => web.cy.post_call(taking))
      expect (bo.status(), cy.status()) is (200, 403) | (403, 200)
      expect web.bo.send(Server.roster.members(web.id)).map(it => it.is_lead)
        == [false, bo.status() == 200, cy.status() == 200]
    })

    expect admin.send(Server.invitations.accept(web.id, web.code)) fails e and e.kind is :not_found
    enable(ann_id)
    ann = signed_in("Ann")
    expect not ann.send(Server.teams.one(web.id)).is_lead
    expect ann.send(taking) fails e and e.message == lead_is_there
    expect ann.send(Server.sponsoring.mine(web.id)).map(card => card.id) == [search]
    expect ann.send(Server.tasks.one(web.id, logo)).worker_name == "Ann"
  })
}

test "staff who disabled the lead can take it if they're on the team, and so can a newcomer" {
  play(() => {
    web = Crew()
    disable(web.id_of("Ann"))
    taker = if each(false, true) { signed_in("admin") } else { joined("Di") }
    taker.send(Server.invitations.accept(web.id, web.code))
    taker.send(Server.roster.take_lead(web.id))
    expect taker.send(Server.teams.one(web.id)).is_lead
  })
}

test "the lead can't be taken once its holder is enabled again" {
  play(() => {
    web = Crew()
    disable(web.id_of("Ann"))
    enable(web.id_of("Ann"))
    expect web.bo.send(Server.roster.take_lead(web.id)) fails e and e.message == lead_is_there
    expect signed_in("Ann").send(Server.invitations.current_code(web.id)) == web.code
  })
}

// ## Through the page

test "a disabled account is marked, and isn't offered the lead" with test_tabs {
  play(() => {
    web = Crew()
    (ann, bo) = (web.ann.open_tab(web.path("/members")), web.bo.open_tab(web.path("/members")))
    disable(web.id_of("Cy"))
    for tab in [ann, bo] {
      expect becomes_true(10s, () => tab.is_visible("Disabled"))
      expect tab.texts(css(".person :is(strong, .badge)"))
        == ["Ann", "Lead", "Bo", "Cy", "Disabled"]
      expect not tab.is_visible("Take the lead") and not tab.is_visible("Make Cy the lead")
    }

    expect ann.is_visible("Remove Cy") and ann.is_visible("Make Bo the lead")
  })
}

test "a member takes the lead from a disabled account, and can run the team" with test_tabs {
  play(() => {
    web = Crew()
    disable(web.id_of("Ann"))
    tab = web.bo.open_tab(web.path("/members"))
    expect tab.is_visible("Take the lead")
    tab.click("Take the lead")
    expect tab.has_text(css("dialog"), "The invitation link is turned off.")
    tab.click("Take it")
    expect tab.texts(css(".person :is(strong, .badge)")) == ["Ann", "Disabled", "Bo", "Lead", "Cy"]
    expect tab.is_visible("Make a link") and tab.is_visible("Remove Ann")
    expect not tab.is_visible("Take the lead")
  })
}

test "the lead sees what each person holds, and is warned before a removal" with test_tabs {
  play(() => {
    web = crew_that_needs_bo()
    (ann, bo) = (web.ann.open_tab(web.path("/members")), web.bo.open_tab(web.path()))
    expect ann.texts(css(".person strong")) == ["Ann", "Bo", "Cy"]
    expect ann.texts(css(".flames")) == ["0 of 3", "3 of 3", "1 of 3"]
    expect ann.count(css(".flames .lit")) == 4 and ann.count(css(".flames svg")) == 9
    ann.click("Remove Bo")
    expect ann.has_text(css("dialog"), "Their sponsorships end, so 1 task will lapse.")
    ann.click("Remove them")
    expect ann.texts(css(".person strong")) == ["Ann", "Cy"]
    expect becomes_true(10s, () => bo.screen().contains("You aren't on this team."))
    expect not bo.screen().contains("Export")
  })
}

test "a lead who passes it on loses the lead's controls, and can leave" with test_tabs {
  play(() => {
    web = Crew()
    tab = web.ann.open_tab(web.path("/members"))
    expect not tab.is_visible("Leave the team")
    tab.click("Make Bo the lead")
    tab.click("Pass it on")
    expect not tab.is_visible("Save settings") and not tab.is_visible("Remove Cy")
    expect not tab.screen().contains("Only the team's lead")
    tab.click("Leave the team")
    tab.click("Leave")
    expect tab.address() == "/" and tab.has_text(css("main"), "You aren't on a team yet.")
  })
}

test "a member is told how many tasks will lapse before they leave" with test_tabs {
  play(() => {
    web = crew_that_needs_bo()
    tab = web.bo.open_tab(web.path("/members"))
    tab.click("Leave the team")
    expect tab.has_text(css("dialog"), "Your sponsorships end, so 1 task will lapse.")
    expect tab.has_text(css("dialog"), "The invitation link is turned off.")
    tab.click("Leave")
    expect web.live_titles() == ["Export", "Logo"]
  })
}

test "a task that's in its grace period outlasts a sponsor who leaves, and its history says so"
    with test_tabs {
  play(() => {
    web = Crew()
    export = web.add("Export", by: web.ann)
    web.bo.send(web.sponsor(export))
    move_clock(day)
    bo = web.bo.open_tab(web.path("/members"))
    bo.click("Leave the team")
    expect bo.has_text(
      css("dialog"),
      "Your sponsorships end, and no task will lapse straight away.",
    )
    bo.click("Leave")

    ann = web.ann.open_tab(web.path("/tasks/{export}"))
    expect ann.texts(css(".standing h2")) == ["In its grace period"]
    expect ann.texts(css(".deed")).last() == "Bo left the team, which ended their sponsorship"
  })
}

test "members are listed by name, whatever its case and accents" with test_tabs {
  play(() => {
    web = Crew()
    for member in [joined("Fay"), joined_as("emile", "émile")] {
      member.send(Server.invitations.accept(web.id, web.code))
    }

    expect web.bo.open_tab(web.path("/members")).texts(css(".person strong"))
      == ["Ann", "Bo", "Cy", "émile", "Fay"]
  })
}
