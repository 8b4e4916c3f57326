import test_tabs { css }
import server/scenarios { becomes_true, day, kill, move_clock, start, wait }
import ./crew { Crew, titles }
import ./main { play }

with scenarios

test "a member adds a task, and a teammate's screen shows it" with test_tabs {
  play(() => {
    web = Crew()
    (bo, cy) = (web.bo.open_tab(web.path()), web.cy.open_tab(web.path()))
    expect bo.has_text(css("main"), "Nothing is live right now.")
    bo.click("Add a task")
    bo.type("Title", " ")
    bo.click("Add to the backlog")
    expect bo.is_visible("Enter a title of up to 120 characters.")
    bo.type("Title", "Search")
    bo.click("Add to the backlog")
    expect titles(bo, "#in_grace") == ["Search"] and bo.is_visible("Lapses in 7d 0h")
    expect becomes_true(5s, () => titles(cy, "#in_grace") == ["Search"])
  })
}

test "a stray Escape doesn't throw away a task that's being written" with test_tabs {
  play(() => {
    web = Crew()
    tab = web.bo.open_tab(web.path())
    tab.click("Add a task")
    tab.press("escape")
    expect not tab.is_visible("Add to the backlog")

    field = each("Title", "Why it matters")
    tab.click("Add a task")
    tab.type(field, "An hour's thought")
    tab.press("escape")
    tab.click("Keep writing")
    expect tab.value(field) == "An hour's thought"
    tab.press("escape")
    tab.click("Discard")
    expect not tab.is_visible("Add to the backlog")
  })
}

test "tasks burn down, are flagged, and leave a screen that stays open" with test_tabs {
  play(() => {
    web = Crew(grace_days: 10)
    _ = web.add("Old")
    move_clock(day * 5)
    _ = web.add("New")
    move_clock(day * 3 - 90m)
    tab = web.bo.open_tab(web.path())
    expect titles(tab, "#lapsing_soon") == ["Old"] and titles(tab, "#in_grace") == ["New"]
    expect tab.texts(css(".lifeline")) == ["Lapses in 2d 1h", "Lapses in 7d 1h"]
    expect tab.attribute(css("#lapsing_soon .fuse div"), "style") == "width: 20%;"
    expect tab.attribute(css("#in_grace .fuse div"), "style") == "width: 70%;"
    expect tab.texts(css(".stats dd"))[..2] == ["2", "1"]
    expect web.cy.open_tab("/").texts(css(".team-card .badge")) == ["2 live", "1 lapsing soon"]

    move_clock(day * 2 + 2h)
    expect becomes_true(10s, () => titles(tab, ".groups") == ["New"])
    expect becomes_true(5s, () => titles(tab, ".latest-lapses") == ["Old"])
  })
}

test "the backlog names just the last three tasks to lapse, latest first" with test_tabs {
  play(() => {
    web = Crew()
    for title in ["A", "B", "C", "D"] {
      _ = web.add(title, by: web.ann)
      move_clock(day)
    }

    move_clock(day * 7)
    expect titles(web.bo.open_tab(web.path()), ".latest-lapses") == ["D", "C", "B"]
  })
}

test "a task lapses on time even if the server is down" {
  play(() => {
    web = Crew()
    _ = web.add("Old")
    move_clock(day)
    _ = web.add("New")
    kill()
    move_clock(day * 6)
    start([])
    expect web.live_titles() == ["New"]
  })
}

test "a task is added once, whatever the network does" with test_tabs {
  play(() => {
    web = Crew()
    tab = web.bo.open_tab(web.path())
    tab.click("Add a task")
    tab.type("Title", "Search")
    tab.set_network(each(:lost_request(1), :lost_reply(1), :repeat(5s)))
    tab.click("Add to the backlog")
    wait(45s)
    expect web.live_titles() == ["Search"]
  })
}
