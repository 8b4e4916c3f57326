// Takes one task through every screen, dialog, notice and refusal that names it. A test of how
// names and titles are shown looks at each stop, so add a stop for each new place that has one.
import calls { Edit }
import test_tabs { BrowserTab, css }
import server/scenarios { TestClient, day, move_clock, wait }
import ./account { signed_in }
import ./crew { changing_settings, new_code, rewording }
import ./invitations
import ./task { Wording }
import ./tasks

// Ann leads the team, and is alone on it. The task `id` is live, and has no sponsors. `mate` joins.
pub fn tour_task(team_id: Str, id: Str, mate: TestClient, look: fn(BrowserTab)) {
  ann = signed_in("ann")
  mate.send(Server.invitations.accept(team_id, new_code(ann, team_id)))
  _ = ann.send(changing_settings(ann, team_id, it => { (it.limit, it.work_limit) = (1, 1) }))
  _ = ann.send(rewording(ann, team_id, id, notes: "Ledger"))
  other_id = mate.send(Server.tasks.add(team_id, Wording { title: "Backup", notes: "" }))

  backlog: Text = "/teams/{team_id}"
  (work, shelf): (Text, Text) = ("{backlog}/work", "{backlog}/shelf")
  (task, other): (Text, Text) = ("{backlog}/tasks/{id}", "{backlog}/tasks/{other_id}")
  early = ann.open_tab(backlog)
  look(early)
  stop(early, task, ["Sponsor"], look)
  stop(early, backlog, [], look)
  stop(early, task, ["Start", "Start it"], look)
  stop(early, work, [], look)
  stop(early, other, ["Start", "Start it"], look)  // Ann is at the work limit.
  hand_over(early, task, look)
  stop(early, other, ["Start", "Start it"], look)
  hand_over(early, other, look)  // So is her teammate.
  stop(early, other, ["Put back", "Put it back"], look)
  early.close()

  move_clock(day * 100)
  late = signed_in("ann").open_tab(work)
  look(late)
  stop(late, task, ["Take over", "Put back", "Put it back"], look)
  stop(late, shelf, [], look)
  stop(late, backlog, ["Add a task"], look)
  late.type("Title", "Ledger")
  wait(1s)
  look(late)
  late.click("Cancel")
  stop(late, task, ["Revive", "Withdraw", "Revive"], look)
  stop(late, other, ["Revive", "Take this one"], look)
  stop(late, task, ["Revive", "Take this one", "Start", "Start it", "Finish"], look)
  stop(late, work, [], look)
  late.close()
}

// Opens a screen and presses the buttons that have these words, with a look after each step.
pub fn stop(tab: BrowserTab, path: Str, buttons: [Str], look: fn(BrowserTab)) {
  tab.visit(path)
  look(tab)
  for words in buttons {
    tab.click(css("button", text: words))
    look(tab)
  }
}

fn hand_over(tab: BrowserTab, path: Str, look: fn(BrowserTab)) {
  tab.visit(path)
  tab.click(css("[aria-label^='More for']"))
  look(tab)
  tab.click(css("[role=menuitem]", showing: "Hand to"))
  look(tab)
}
