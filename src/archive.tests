import test_tabs { BrowserTab, css }
import server/scenarios { day, move_clock, wait }
import ./crew { Crew, titles }
import ./main { play }
import ./team { SponsorshipLimit }
import ./sponsoring

with scenarios

// Café menu lapses on March 8, Logo on March 10, and Export when Bo lets go on March 13.
fn crew_with_shelf(limit: SponsorshipLimit = 2) -> Crew {
  web = Crew(limit: limit)
  (export, kept, started) = (web.add("Export"), web.add("Kept"), web.add("Started"))
  _ = web.add("Café menu", "With a dark theme")
  web.bo.send(web.sponsor(export))
  web.ann.send(web.sponsor(kept))
  web.ann.send(web.start(started))
  move_clock(day * 2)
  _ = web.add("Logo", "Dark and light", by: web.bo)
  move_clock(day * 10)
  _ = web.bo.send(Server.sponsoring.withdraw(web.id, export))
  _ = web.add("Fresh")
  web
}

test "the shelf has just what has lapsed, latest first, and can be searched" with test_tabs {
  play(() => {
    web = crew_with_shelf()
    tab = web.cy.open_tab(web.path("/shelf"))
    expect titles(tab, "tbody") == ["Export", "Logo", "Café menu"]
    expect tab.texts(css("tbody td:nth-child(2)")) == ["Cy", "Bo", "Cy"]
    expect tab.texts(css("tbody td:nth-child(3)"))
      == ["Mar 13, 2027", "Mar 10, 2027", "Mar 8, 2027"]

    expect found_by(tab, "dark") == ["Logo", "Café menu"]
    expect found_by(tab, "DARK cafe") == ["Café menu"]
    expect found_by(tab, "bo") == ["Logo"]
    expect found_by(tab, "kept").is_empty()
  })
}

test "the shelf can be sorted by title, or by who added each task" with test_tabs {
  play(() => {
    web = crew_with_shelf()
    tab = web.cy.open_tab(web.path("/shelf?sort=title"))
    expect titles(tab, "tbody") == ["Café menu", "Export", "Logo"]
    tab.click("Added by")
    expect tab.texts(css("tbody td:nth-child(2)")) == ["Bo", "Cy", "Cy"]
  })
}

test "closed tasks are listed, searched and sorted by their worker, whoever closed them"
    with test_tabs {
  play(() => {
    web = Crew()
    print = web.add("Print", by: web.ann)
    export = web.add("Export", by: web.ann)
    logo = web.add("Logo", by: web.ann)
    web.cy.send(web.start(print))
    web.cy.send(web.close(print))
    move_clock(1h)
    web.bo.send(web.start(export))
    web.bo.send(web.close(export, :dropped))
    move_clock(1h)
    web.bo.send(web.start(logo))
    web.bo.send(web.hand_over(logo, "Cy"))
    web.ann.send(web.close(logo))

    tab = web.bo.open_tab(web.path("/work"))
    expect titles(tab, "#closed") == ["Logo", "Export", "Print"]
    expect tab.texts(css("tbody td:nth-child(2)")) == ["Cy", "Bo", "Cy"]
    expect found_by(tab, "cy") == ["Logo", "Print"]
    expect found_by(tab, "ann").is_empty()
    expect found_by(tab, "").size == 3
    tab.click("Task")
    expect titles(tab, "#closed") == ["Export", "Logo", "Print"]

    tab.click("Logo")
    expect tab.texts(css(".standing p")) == ["Cy worked on it until Mar 1, 2027, 11:00 AM."]
    tab.click("Reopen Logo")
    expect tab.texts(css(".deed"))[2..]
      == ["Bo handed it to Cy", "Ann finished it", "Bo reopened it"]
  })
}

fn found_by(tab: BrowserTab, words: Str) -> List<Text> {
  tab.type("Search titles, notes and names", words)
  wait(1s)
  titles(tab, "tbody")
}

test "a sponsorship brings a task back from the shelf, even one that has to be moved"
    with test_tabs {
  play(() => {
    web = crew_with_shelf(limit: 1)
    tab = web.cy.open_tab(web.path("/shelf"))
    tab.click("Revive Logo")
    expect titles(tab, "tbody") == ["Export", "Café menu"]
    expect tab.is_visible("“Logo” is back in the backlog.")
    expect web.live_titles() == ["Kept", "Logo", "Fresh"]

    wait(1s)
    tab.click("Revive Export")
    tab.click("Take it from Logo")
    expect titles(tab, "tbody") == ["Logo", "Café menu"]
    expect tab.count(css("dialog")) == 0
  })
}

test "each page of the shelf starts where the last one ended" {
  play(() => {
    web = Crew()
    for number in 1..=12 { _ = web.add("Idea {number.zero_pad(2)}") }
    move_clock(day * 8)
    second =
      web.bo.send(Server.archive.shelf(web.id, Query { sort: "title", page: 2, page_size: 10 }))
    expect second.total == 12
    expect second.rows.map(card => Text(card.wording.title)) == ["Idea 11", "Idea 12"]
  })
}

test "a search or an order that's far too long is refused" {
  play(() => {
    web = crew_with_shelf()
    numbers = List.filled_by(1_000, number => "{number}")
    for query in [Query { search: numbers.join(" ") }, Query { sort: numbers.join(",") }] {
      for call in [Server.archive.shelf(web.id, query), Server.archive.closed(web.id, query)] {
        expect web.bo.send(call) fails e and e.message == "That search is too long."
      }
    }
  })
}

test "someone who is adding a task is shown similar ones on the shelf" with test_tabs {
  play(() => {
    web = crew_with_shelf()
    tab = web.cy.open_tab(web.path())
    tab.click("Add a task")
    expect not tab.is_visible("Already on the shelf")
    tab.type("Title", "logo")
    wait(1s)
    expect tab.texts(css(".similar li")) == ["Logo"]

    // The longest search is answered, and a longer one isn't sent.
    tab.type("Title", "cafe ".repeat(40))
    wait(1s)
    expect tab.texts(css(".similar li")) == ["Café menu"]
    tab.type("Title", "cafe ".repeat(41))
    wait(1s)
    expect not tab.received_text().contains("too long")
  })
}

test "the buttons of lapsed and closed tasks are in view at any width" with test_tabs {
  set_time_limit(2m)
  play(() => {
    web = crew_with_shelf()
    id = web.add("Print")
    web.cy.send(web.start(id))
    web.cy.send(web.close(id, :dropped))
    for screen in ["/shelf", "/work"] {
      tab = web.cy.open_tab(web.path(screen))
      for width in [390, 780, 820, 940, 1100, 1280] {
        tab.resize(width, 800)
        expect tab.count(css("td button")) > 0
        expect not tab.overflows_horizontally(css("html, .archive [role=region]"))
      }
    }
  })
}
