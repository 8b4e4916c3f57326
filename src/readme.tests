// Follows the example in README.md, step by step.
import test_tabs { css, open_tab }
import server/scenarios
import ./account { join_by_form }
import ./crew { titles }
import ./main { play }

test "a newcomer takes a task from an idea to being finished" with scenarios, test_tabs {
  play(() => {
    tab = open_tab("/")
    join_by_form(tab, "Ann")
    tab.type("Team name", "Web")
    tab.click("Create team")

    tab.click("Backlog")
    tab.click("Add a task")
    tab.type("Title", "Export")
    tab.click("Add to the backlog")
    expect tab.texts(css(".group :is(h2, h3, .lifeline)"))
      == ["In their grace period", "Export", "Lapses in 14d 0h"]

    tab.click(css("button", text: "Sponsor"))
    expect tab.texts(css(".group :is(h2, h3)")) == ["On a single sponsor", "Export"]
    expect tab.is_visible("2 of 3")

    tab.click(css("button", text: "Start"))
    tab.click("Start it")
    expect titles(tab, ".groups").is_empty() and tab.is_visible("3 of 3")

    tab.click("Work")
    tab.click(css("button", text: "Finish"))
    expect titles(tab, "#closed") == ["Export"]
    tab.click("Export")
    expect tab.texts(css(".deed")).last() == "Ann finished it"

    tab.click("Team")
    tab.click("Make a link")
    expect tab.value("Invitation link").contains("/join/")
  })
}
