import test_tabs { css }
import server/scenarios { TestClient, day, kill, move_clock, start, wait }
import ./crew { Crew }
import ./main { play }
import ./roster

with scenarios

test "a task's screen tells its whole story" with test_tabs {
  play(() => {
    web = Crew()
    (search, _) = (web.add("Search", "It's slow"), web.add("Logo"))
    move_clock(day * 8)
    tab = web.cy.open_tab(web.path("/shelf"))
    tab.click("Search")
    expect tab.has_text(css(".standing"), "It lapsed on Mar 8, 2027")
      and tab.is_visible("It's slow")
    tab.type("Your comment", "Customers keep asking")
    tab.click("Comment")
    tab.click("Revive Search")
    web.bo.send(web.sponsor(search))
    wait(3s)
    expect tab.texts(css(".standing strong")) == ["Bo", "Cy"] and tab.is_visible("Well backed")

    web.ann.send(Server.roster.remove(web.id, web.id_of("Bo"), calls.Seen.of(0)))
    web.ann.send(web.start(search))
    wait(3s)
    expect tab.is_visible("Ann is working on it.") and tab.is_visible("Customers keep asking")
    expect tab.texts(css(".deed")) == [
      "Cy added this task",
      "Cy commented",
      "Cy sponsored it, which brought it back from the shelf",
      "Bo sponsored it",
      "Ann removed its sponsor Bo from the team",
      "Ann started it, which freed 1 sponsorship",
    ]
  })
}

test "a long history is shown a hundred lines at a time, and none is left out" with test_tabs {
  play(() => {
    web = Crew()
    search = web.add("Search")
    numbers = List.filled_by(102, number => "{number}")
    for number in numbers { web.bo.send(Server.history.comment(web.id, search, number)) }
    tab = web.ann.open_tab(web.path("/tasks/{search}"))
    expect tab.texts(css(".comment")) == numbers[2..] and not tab.is_visible("Latest history")

    tab.type("Your comment", "Enough")
    tab.click("Earlier history")
    expect tab.texts(css(".deed")) == ["Cy added this task", "Bo commented", "Bo commented"]
    expect tab.texts(css(".comment")) == ["0", "1"] and not tab.is_visible("Earlier history")
    tab.click("Comment")
    expect tab.texts(css(".comment")) == numbers[3..] + ["Enough"]
  })
}

test "a task's screen says what it's waiting for, or what it depends on" with test_tabs {
  play(() => {
    web = Crew()
    tab = web.bo.open_tab(web.path("/tasks/{web.add("Search")}"))
    expect tab.has_text(css(".standing"), "It needs a sponsor by Mar 8, 2027")
    tab.click("Sponsor Search")
    expect tab.has_text(css(".standing"), "Its grace period ends on Mar 8, 2027")
    move_clock(day * 8)
    wait(5s)
    expect tab.is_visible("Its grace period is over, so it depends on:")
  })
}

test "only its author or the lead rewords a task, and neither that nor a comment buys it time" {
  play(() => {
    web = Crew()
    search = web.add("Search")
    move_clock(day * 6)
    renaming = web.reword(search, title: "Faster search")
    expect web.bo.send(renaming) fails e
      and e.message == "Only the task's author or the lead can edit it."
    _ = each(copy web.ann, copy web.cy).send(renaming)
    web.bo.send(Server.history.comment(web.id, search, "Please!"))
    expect web.live_titles() == ["Faster search"]
    move_clock(day)
    expect web.live_titles().is_empty()
  })
}

test "a new title doesn't hide that the notes were changed too" {
  play(() => {
    web = Crew()
    search = web.add("Serach", "Make it faster")
    (title, notes, deed) = each(
      ("Search", "Make it faster", "renamed it from “Serach”"),
      ("Serach", "Remove it", "edited its notes"),
      ("Search", "Remove it", "renamed it from “Serach” and edited its notes"),
    )
    _ = web.cy.send(web.reword(search, title: title, notes: notes))
    expect web.bo.send(Server.history.of_task(web.id, search)).lines.map(line => line.deed)
      == ["added this task", deed]
  })
}

test "a sponsor can unfold the notes that each rewording replaced" with test_tabs {
  play(() => {
    web = Crew()
    export = web.add("Export", "CSV, with dates")
    web.bo.send(web.sponsor(export))
    _ = web.cy.send(web.reword(export, notes: "PDF only"))
    _ = web.ann.send(web.reword(export, title: "Print", notes: ""))
    kill()
    start([])

    tab = web.bo.open_tab(web.path("/tasks/{export}"))
    expect tab.texts(css(".deed"))[2..]
      == ["Cy edited its notes", "Ann renamed it from “Export” and edited its notes"]
    expect tab.count(css(".history details")) == 2 and not tab.is_visible("CSV, with dates")
    for (line, notes) in [(3, "CSV, with dates"), (4, "PDF only")] {
      tab.click(css(".history li:nth-child({line}) summary"))
      expect tab.texts(css(".history li:nth-child({line}) details p")) == [notes]
      expect tab.is_visible(notes)
    }

    expect tab.is_visible("Withdraw from Print")
  })
}

test "a task whose longest notes were changed 300 times opens, and has each version"
    with test_tabs {
  set_time_limit(2m)
  play(() => {
    web = Crew()
    export = web.add("Export")
    versions = [""] + List.filled_by(300, number => "{number}".pad_start(4_000, 'x'))
    for notes in versions[1..] { _ = web.cy.send(web.reword(export, notes: notes)) }

    tab = web.bo.open_tab(web.path("/tasks/{export}"))
    expect tab.is_visible(versions[300])
    for first in [200, 100, 0] {
      expect tab.count(css(".history details")) == 100
      tab.click(css(".history li:first-child summary"))
      expect tab.is_visible(if first == 0 { "There were none." } else { versions[first] })
      tab.click("Earlier history")
    }

    expect tab.texts(css(".deed")) == ["Cy added this task"]
  })
}

test "a task that has been reworded isn't sponsored or started from a screen that's behind" {
  play(() => {
    web = Crew()
    search = web.add("Search")
    outdated = each(web.sponsor(search), web.start(search))
    _ = web.cy.send(web.reword(search, title: "Rewrite it all"))
    expect web.bo.send(outdated) fails e and e.code == "changed_elsewhere"
  })
}

test "an edit doesn't overwrite someone else's until the person says so" with test_tabs {
  play(() => {
    web = Crew()
    address = web.path("/tasks/{web.add("Search")}")
    (ann, cy) = (web.ann.open_tab(address), web.cy.open_tab(address))
    expect not web.bo.open_tab(address).is_visible("Edit")
    for tab in [ann, cy] { tab.click("Edit") }
    ann.type("Title", "Fuzzy search")
    cy.type("Title", "Faster search")
    ann.click("Save")
    cy.click("Save")
    expect cy.screen().contains("This changed to “Fuzzy search” while you were editing")
    expect web.live_titles() == ["Fuzzy search"]
    cy.click("Keep mine")
    cy.click("Save")
    expect cy.texts(css(".deed")).last() == "Cy renamed it from “Fuzzy search”"
  })
}
