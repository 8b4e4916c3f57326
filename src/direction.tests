// Names and titles that run from right to left, or have direction marks, among the page's words.
import calls { Edit, Seen }
import test_tabs { BoundingBox, BrowserTab, css }
import extra/data_table { Query }
import server/scenarios { day, move_clock }
import ./account { joined_as, signed_in }
import ./archive
import ./crew { Crew, new_code, rewording, start_team }
import ./invitations
import ./main { play }
import ./sponsoring
import ./task { Title, Wording }
import ./tasks
import ./teams { Settings }
import ./tour { stop, tour_task }

with scenarios, test_tabs

fn right(box: BoundingBox) -> F64 { box.x + box.width }
fn are_near(a: F64, b: F64) -> Bool { (a - b).abs() < 1.0 }

// The last names try to break out of whatever holds them.
test "the time after a name is drawn whole, at the end of its line" {
  set_time_limit(3m)
  name: Str = each(
    "דנה לוי",
    "Eve\u{202e}abc",
    "Eve\u{2069}\u{202e}abc",
    "Eve\u{2067}דנה",
    "Eve\u{2029}\u{202e}abc",
  )

  play(() => {
    (web, member) = (Crew(), joined_as("member", name))
    member.send(Server.invitations.accept(web.id, web.code))
    id = web.add("Export")
    for author in [copy web.ann, copy member] { _ = web.add("Print", by: author) }
    web.bo.send(web.start(id))
    web.bo.send(web.hand_over(id, name))
    member.send(web.check_in(id))
    move_clock(day * 3)

    // The first line of each screen has plain names, so its time is the measure for the others.
    tab = web.bo.open_tab(web.path())
    for (path, line) in [(web.path(), ".task-heading"), (web.path("/tasks/{id}"), ".history")] {
      tab.visit(path)
      expect tab.texts(css("{line} time")).all(it => it == "3 days ago")
      times = tab.bounding_boxes(css("{line} time"))
      expect times.size >= 2
      for at, around in tab.bounding_boxes(css("{line} small")) {
        expect are_near(times[at].width, times[0].width)
        expect are_near(right(times[at]), right(around))
      }
    }

    deeds = tab.bounding_boxes(css(".deed"))
    for at, actor in tab.bounding_boxes(css(".deed strong")) {
      expect are_near(actor.x, deeds[at].x)
    }

    for at, after in tab.bounding_boxes(css(".history small")) {
      expect are_near(after.x, right(deeds[at]))
    }

    move_clock(day * 5)
    found = web.bo.send(Server.archive.shelf(web.id, Query { search: name.first_bytes(6) })).rows
    expect found.map(card => (Text(card.wording.title), card.author_name)) == [("Print", name)]
  })
}

// Everyone below has this name, and so do the team and its tasks.
const hebrew = "דנה לוי"

// How often the name comes outside any of Unicode's isolates, where it can disturb its neighbors.
fn count_loose(text: Str) -> Int {
  var outside = "", depth = 0
  for c in text.chars {
    if c is '\u{2066}'..='\u{2068}' { depth += 1 }
    if depth == 0 { outside.push_char(c) }
    if c == '\u{2069}' { depth -= 1 }
  }

  outside.split_text(hebrew).list().size - 1
}

// Each of these is a box of its own, so a name that fills one has no neighbors.
const boxes = "h1, .team-name, .team-card h2, .account-links span, .task-link, .similar li, "
  + ".person strong, .caption > span, td[data-label=By], td[data-label='Added by']"

fn expect_names_apart(tab: BrowserTab) {
  expect count_loose(tab.texts(css("body"))[0]) == tab.count(css(boxes, text: hebrew))
  expect tab.title() == hebrew or count_loose(tab.title()) == 0
  tip = css("[data-tip*='{hebrew}']")
  if tab.count(tip) > 0 {
    expect count_loose(tab.attribute(tip, "data-tip") else "") == 0
  }
}

// Ann leads it. Returns its id and its task's.
fn hebrew_team() -> (Text, Text) {
  ann = joined_as("ann", hebrew)
  settings = Settings { name: hebrew, grace_days: 90, limit: 2, work_limit: 2, quiet_days: 5 }
  (team_id, _) = start_team(ann, settings)
  (team_id, ann.send(Server.tasks.add(team_id, Wording { title: hebrew, notes: "" })))
}

test "wherever a task is shown, each name and title is isolated or has a box of its own" {
  set_time_limit(3m)
  play(() => {
    (team_id, id) = hebrew_team()
    tour_task(team_id, id, joined_as("bo", hebrew), expect_names_apart)
  })
}

test "so is each name on the screens about people, and in the lines that they leave in history" {
  set_time_limit(3m)
  play(() => {
    (team_id, id) = hebrew_team()
    (ann, bo) = (signed_in("ann"), joined_as("bo", hebrew))
    members: Text = "/teams/{team_id}/members"
    guest = bo.open_tab("/")
    stop(guest, "/join/{team_id}/{new_code(ann, team_id)}", ["Join the team"], expect_names_apart)
    stop(guest, "/", [], expect_names_apart)
    stop(guest, members, ["Leave the team"], expect_names_apart)
    stop(signed_in("admin").open_tab("/"), "/people", [], expect_names_apart)

    // Bo sponsors two tasks, so the limit can't be lowered to 1.
    for title in [Title("Print"), Title("Export")] {
      wording = Wording { title, notes: "" }
      other_id = bo.send(Server.tasks.add(team_id, wording))
      bo.send(Server.sponsoring.sponsor(team_id, other_id, Seen.of(wording)))
    }

    lead = ann.open_tab(members)
    lead.type("Sponsorships for each person", "1")
    lead.click("Save settings")
    expect lead.has_text(css("form"), "to withdraw down to 1")
    expect_names_apart(lead)

    _ = ann.send(rewording(ann, team_id, id, title: "A"))
    _ = ann.send(rewording(ann, team_id, id, title: hebrew))
    wording = ann.send(rewording(ann, team_id, id, title: "B", notes: "C"))

    last_id = bo.send(Server.sponsoring.mine(team_id))[0].id
    _ = bo.send(Server.sponsoring.move(team_id, last_id, id, Seen.of(wording)))
    stop(lead, members, ["Make lead", "Cancel", "Remove", "Remove them"], expect_names_apart)
    stop(lead, "/teams/{team_id}/tasks/{id}", [], expect_names_apart)
    expect lead.has_text(css(".history"), "removed its sponsor")
  })
}
