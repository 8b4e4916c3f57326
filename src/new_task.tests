// The form for a new task, and the similar ideas that it lists.
import test_tabs { BrowserTab, css }
import server/scenarios { day, move_clock, wait }
import ./backlog
import ./crew { Crew }
import ./main { play }
import ./task { Wording }

with scenarios, test_tabs

// Bo has written this task, and hasn't yet saved it.
fn writing(web: Crew, wording: Wording) -> BrowserTab {
  tab = web.bo.open_tab(web.path())
  tab.click("Add a task")
  tab.type("Title", wording.title)
  tab.type("Why it matters", wording.notes)
  wait(1s)
  tab
}

test "a similar idea opens in a new tab, and the form stays as it is" {
  play(() => {
    web = Crew()
    old_id = web.add("Export")
    move_clock(day * 8)
    wording = Wording { title: "Export", notes: "Finance needs PDF" }
    tab = writing(web, wording)
    link = css(".similar a")
    expect tab.attribute(link, "href") == web.path("/tasks/{old_id}")
    tab.click(link)
    expect (tab.value("Title"), tab.value("Why it matters")) == ("Export", "Finance needs PDF")
    expect tab.attribute(link, "target") == "_blank"
    expect tab.is_visible("Already on the shelf") and tab.is_visible("Each opens in a new tab.")
    tab.click("Add to the backlog")
    expect web.bo.send(Server.backlog.live_tasks(web.id)).map(card => card.wording) == [wording]
  })
}
