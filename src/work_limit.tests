import tasks as concurrently
import test_tabs { css }
import server/scenarios
import ./crew { Crew }
import ./main { play }
import ./roster
import ./work

with scenarios

test "a start, a handover or a reopening beyond the limit is refused, and names the work"
    with test_tabs {
  play(() => {
    web = Crew()
    (a, b, c, d) = web.add_four(by: web.ann)
    web.bo.send(web.sponsor(c))
    for id in [a, b] { web.cy.send(web.start(id)) }
    tab = web.cy.open_tab(web.path())
    tab.click("Start C")
    tab.click("Start it")
    expect tab.is_visible("The work limit is 2, and you're already on “A”, “B”.")
    expect web.card(c).sponsor_names == ["Bo"]

    web.ann.send(web.start(d))
    expect web.ann.send(web.hand_over(d, "Cy")) fails e
      and e.message == "The work limit is 2, and Cy is already on “A”, “B”."
    web.cy.send(web.close(a))
    web.cy.send(web.start(c))
    expect web.cy.send(Server.work.reopen(web.id, a)) fails e
      and e.message == "The work limit is 2, and you're already on “B”, “C”."

    tab.visit(web.path("/members"))
    expect tab.texts(css(".workload")) == ["1 of 2", "0 of 2", "2 of 2"]
  })
}

test "if someone starts a task as they're handed another, just one of the two fits" {
  play(() => {
    web = Crew()
    (a, b, c, _) = web.add_four(by: web.ann)
    web.cy.send(web.start(a))
    web.ann.send(web.start(c))
    (starting, handing) = (web.start(b), web.hand_over(c, "Cy"))
    simulate(only: [], () => {
      (cy, ann) =
        concurrently.all(() => web.cy.post_call(starting), () => web.ann.post_call(handing))
      expect (cy.status(), ann.status()) is (200, 403) | (403, 200)
    })

    expect web.ann.send(Server.roster.members(web.id))[2].workload == 2
  })
}

test "someone who is over a lowered limit keeps their work, and gains none until they're under it"
    with test_tabs {
  play(() => {
    web = Crew()
    (a, b, _, d) = web.add_four(by: web.ann)
    for id in [a, b] { web.cy.send(web.start(id)) }
    tab = web.ann.open_tab(web.path("/members"))
    tab.type("Tasks in progress for each person", "1")
    tab.click("Save settings")
    expect tab.texts(css(".workload")) == ["0 of 1", "0 of 1", "2 of 1"]

    web.cy.send(web.close(a))
    expect web.cy.send(web.start(d)) fails e
      and e.message == "The work limit is 1, and you're already on “B”."
    web.cy.send(web.close(b))
    web.cy.send(web.start(d))
  })
}

test "only the lead sets the work limit, from 1 to 10" {
  play(() => {
    web = Crew()
    raising = web.change_settings(settings => { settings.work_limit = 10 })
    expect web.bo.send(raising) fails e and e.kind is :forbidden

    // The page wouldn't send these.
    request = web.ann.new_call(raising)
    for wrong in ["0", "11"] {
      body = request.body.replace(`"work_limit":10`, "\"work_limit\":{wrong}")
      expect web.ann.post(request.path, body).contains("Choose from 1 to 10 tasks.")
    }

    expect web.settings().work_limit == 2
    expect web.ann.send(raising).work_limit == 10
  })
}

test "a team's work limit is chosen when it's created, and counts only that team's work"
    with test_tabs {
  play(() => {
    web = Crew(work_limit: 1)
    web.cy.send(web.start(web.add("Search")))
    tab = web.cy.open_tab("/")
    tab.type("Team name", "Ops")
    tab.type("Tasks in progress for each person", "5")
    tab.click("Create team")
    expect tab.texts(css(".workload")) == ["0 of 5"]
  })
}
