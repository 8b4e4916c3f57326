// The form for a new task, and the similar ideas that it lists.
import test_tabs { BrowserTab, css }
import server/scenarios { day, move_clock, wait }
import ./backlog
import ./crew { Crew }
import ./main { play }
import ./task { Wording }

with scenarios, test_tabs

// Bo has written this task, and hasn't yet saved it.
fn writing(web: Crew, wording: Wording) -> BrowserTab {
  tab = web.bo.open_tab(web.path())
  tab.click("Add a task")
  tab.type("Title", wording.title)
  tab.type("Why it matters", wording.notes)
  wait(1s)
  tab
}

test "a similar idea opens in a new tab, and the form stays as it is" {
  play(() => {
    web = Crew()
    old_id = web.add("Export")
    move_clock(day * 8)
    wording = Wording { title: "Export", notes: "Finance needs PDF" }
    tab = writing(web, wording)
    link = css(".similar a")
    expect tab.attribute(link, "href") == web.path("/tasks/{old_id}")
    tab.click(link)
    expect (tab.value("Title"), tab.value("Why it matters")) == ("Export", "Finance needs PDF")
    expect tab.attribute(link, "target") == "_blank"
    expect tab.is_visible("Already on the shelf") and tab.is_visible("Each opens in a new tab.")
    tab.click("Add to the backlog")
    expect web.bo.send(Server.backlog.live_tasks(web.id)).map(card => card.wording) == [wording]
  })
}

// It finds the form's links and buttons by itself, so it covers any that are added later.
test "only Cancel and saving close a form that has been written in" {
  set_time_limit(2m)
  play(() => {
    web = Crew()
    for number in 0..4 { _ = web.add("Export {number}") }
    move_clock(day * 8)
    tab = writing(web, Wording { title: "Export", notes: "Finance needs PDF" })
    controls = "dialog :is(a, button, summary)"
    labels = tab.texts(css(controls)).filter(it => it != "Cancel" and it != "Add to the backlog")
    expect labels.size >= 3
    for label in labels {
      tab.click(css(controls, text: label))
      expect tab.address() == web.path()
      expect (tab.value("Title"), tab.value("Why it matters")) == ("Export", "Finance needs PDF")
    }
  })
}
