// Names and titles that run from right to left, or have direction marks, among the page's words.
import test_tabs { BoundingBox, css }
import extra/data_table { Query }
import server/scenarios { day, move_clock }
import ./account { joined_as }
import ./archive
import ./crew { Crew }
import ./invitations
import ./main { play }
import ./task { Wording }
import ./tasks

with scenarios, test_tabs

fn right(box: BoundingBox) -> F64 { box.x + box.width }
fn are_near(a: F64, b: F64) -> Bool { (a - b).abs() < 1.0 }

// The last names try to break out of whatever holds them.
test "the time after a name is drawn whole, at the end of its line" {
  set_time_limit(3m)
  name: Str = each(
    "דנה לוי",
    "Eve\u{202e}abc",
    "Eve\u{2069}\u{202e}abc",
    "Eve\u{2067}דנה",
    "Eve\u{2029}\u{202e}abc",
  )

  play(() => {
    (web, member) = (Crew(), joined_as("member", name))
    member.send(Server.invitations.accept(web.id, web.code))
    id = web.add("Export")
    for author in [copy web.ann, copy member] {
      _ = author.send(Server.tasks.add(web.id, Wording { title: "Print", notes: "" }))
    }

    web.bo.send(web.start(id))
    web.bo.send(web.hand_over(id, name))
    member.send(web.check_in(id))
    move_clock(day * 3)

    // The first line of each screen has plain names, so its time is the measure for the others.
    tab = web.bo.open_tab(web.path())
    for (path, line) in [(web.path(), ".task-heading"), (web.path("/tasks/{id}"), ".history")] {
      tab.visit(path)
      expect tab.texts(css("{line} time")).all(it => it == "3 days ago")
      times = tab.bounding_boxes(css("{line} time"))
      expect times.size >= 2
      for at, around in tab.bounding_boxes(css("{line} small")) {
        expect are_near(times[at].width, times[0].width)
        expect are_near(right(times[at]), right(around))
      }
    }

    deeds = tab.bounding_boxes(css(".deed"))
    for at, actor in tab.bounding_boxes(css(".deed strong")) {
      expect are_near(actor.x, deeds[at].x)
    }

    for at, after in tab.bounding_boxes(css(".history small")) {
      expect are_near(after.x, right(deeds[at]))
    }

    move_clock(day * 5)
    found = web.bo.send(Server.archive.shelf(web.id, Query { search: name.first_bytes(6) })).rows
    expect found.map(card => (Text(card.wording.title), card.author_name)) == [("Print", name)]
  })
}
