import test_tabs { css, open_tab }
import server/scenarios { day, move_clock }
import ./account { join_by_form, joined }
import ./crew { Crew }
import ./main { play }
import ./sponsoring

test "a newcomer starts a team, which nobody else is shown" with scenarios, test_tabs {
  play(() => {
    tab = open_tab("/")
    join_by_form(tab, "ann")
    expect tab.has_text(css("main"), "You aren't on a team yet.")
    tab.type("Team name", "Web")
    tab.type("Days of grace for a new task", "0")
    tab.click("Create team")
    expect tab.is_visible("Choose from 1 to 90 days.")

    tab.type("Days of grace for a new task", "10")
    tab.click("Create team")
    expect tab.has_text(css("hgroup"), "3 tasks each, and work stalls after 14 quiet days.")
    tab.visit("/")
    expect tab.texts(css(".team-card h2")) == ["Web"]
    expect tab.is_visible("10 days of grace · 3 sponsorships each") and tab.is_visible("You lead")
    expect joined("bo").send(Server.teams.mine()).is_empty()
  })
}

test "the lead can't lower the limit until those above it have withdrawn"
    with scenarios, test_tabs {
  play(() => {
    web = Crew(limit: 2)
    (search, logo) = (web.add("Search"), web.add("Logo"))
    web.bo.send(web.sponsor(search))
    web.bo.send(web.sponsor(logo))
    web.cy.send(web.sponsor(logo))
    tab = web.ann.open_tab(web.path("/members"))
    tab.type("Sponsorships for each person", "1")
    tab.click("Save settings")
    expect tab.has_text(css("form"), "Ask Bo to withdraw down to 1 first.")

    _ = web.bo.send(Server.sponsoring.withdraw(web.id, logo))
    tab.click("Save settings")
    expect tab.texts(css(".flames")) == ["0 of 1", "1 of 1", "1 of 1"]
  })
}

test "a limit that's too low names everyone above it, and no other setting is saved"
    with scenarios, test_tabs {
  play(() => {
    web = Crew()
    (a, b, c, d) = web.add_four()
    for id in [a, b] { web.bo.send(web.sponsor(id)) }
    for id in [c, d] { web.cy.send(web.sponsor(id)) }
    tab = web.ann.open_tab(web.path("/members"))
    tab.type("Sponsorships for each person", "1")
    tab.type("Quiet days before work stalls", "9")
    tab.click("Save settings")
    expect tab.has_text(css("form"), "Ask Bo and Cy to withdraw down to 1 first.")
    expect (web.settings().limit, web.settings().quiet_days) == (2, 5)
  })
}

test "a new team's form opens with the defaults, and a team's settings with its own"
    with scenarios, test_tabs {
  play(() => {
    web = Crew()
    labels = [
      "Team name", "Days of grace for a new task", "Sponsorships for each person",
      "Tasks in progress for each person", "Quiet days before work stalls",
    ]
    tab = web.ann.open_tab("/")
    expect labels.map(label => tab.value(label)) == ["", "14", "3", "3", "14"]
    tab.visit(web.path("/members"))
    expect labels.map(label => tab.value(label)) == ["Web", "7", "2", "2", "5"]
  })
}

test "only the lead sets the grace period, and older tasks keep theirs" with scenarios {
  play(() => {
    web = Crew(grace_days: 7)
    _ = web.add("Old")
    shortening = web.change_settings(it => it.grace_days = 2)
    expect web.bo.send(shortening) fails e and e.kind is :forbidden
    _ = web.ann.send(shortening)
    _ = web.add("New")
    move_clock(day * 3)
    expect web.live_titles() == ["Old"]
  })
}
