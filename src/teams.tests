import test_tabs { css, open_tab }
import server/scenarios
import ./account { join_by_form, joined }
import ./main { play }

test "a newcomer starts a team, which nobody else is shown" with scenarios, test_tabs {
  play(() => {
    tab = open_tab("/")
    join_by_form(tab, "ann")
    expect tab.has_text(css("main"), "You aren't on a team yet.")
    tab.type("Team name", "Web")
    tab.type("Days of grace for a new task", "0")
    tab.click("Create team")
    expect tab.is_visible("Choose from 1 to 90 days.")

    tab.type("Days of grace for a new task", "10")
    tab.click("Create team")
    tab.visit("/")
    expect tab.texts(css(".team-card h2")) == ["Web"]
    expect tab.is_visible("10 days of grace · 3 sponsorships each") and tab.is_visible("You lead")
    expect joined("bo").send(Server.teams.mine()).is_empty()
  })
}
