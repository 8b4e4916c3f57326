// Measures the members screen in Chromium.
import test_tabs { BrowserTab, css }
import server/scenarios { TestClient }
import ./account { joined_as, signed_in }
import ./crew { new_code }
import ./invitations
import ./main { play }
import ./people
import ./roster
import ./team { SponsorshipLimit }
import ./teams { Settings }

with scenarios, test_tabs

// Returns the screen's path, and the members. The first leads, and the one at `disabled_at` is
// disabled.
fn team_of(names: [Str], limit: SponsorshipLimit, disabled_at: Int) -> (Text, List<TestClient>) {
  members = List.filled_by(names.size, at => joined_as("member{at}", names[at]))
  settings = Settings { name: "Web", grace_days: 7, limit, work_limit: 10, quiet_days: 5 }
  id = members[0].send(Server.teams.create(settings))
  code = new_code(members[0], id)
  for member in members[1..] { member.send(Server.invitations.accept(id, code)) }
  me = members[disabled_at].send(Server.roster.members(id)).first_where(it => it.is_me)
  signed_in("admin").send(Server.people.set_disabled(me?.id else panic("they've joined"), true))
  ("/teams/{id}/members", members)
}

// Nothing in the table is cut off, out of the window or on top of something else.
fn expect_all_in_view(tab: BrowserTab, width: Int) {
  tab.resize(width, 1600)
  for part in ["html", "[aria-label=Members]", "tbody td", "tbody td > *"] {
    expect not tab.overflows_horizontally(css(part))
  }

  boxes = tab.bounding_boxes(css("td :is(.avatar, strong, .badge, svg, small, .workload, button)"))
  for at, box in boxes {
    expect box.width > 0.0 and box.x >= 0.0 and box.x + box.width <= F64(width)
    expect not boxes[..at].any(other => other.overlaps(box))
  }
}

test "every name, mark, count and button is in view, for the lead and for a member" {
  set_time_limit(2m)
  play(() => {
    long = "W".repeat(100)
    names: [Str] = ["Alexandra Johnson", "Alexandra Johnston", "Christopher Martinez", long]
    (path, members) = team_of(names, 10, 2)
    buttons: List<List<Text>> = [
      ["Make lead", "Remove", "Remove", "Make lead", "Remove"],
      ["Leave the team"],
    ]
    for at, expected in buttons {
      tab = members[at].open_tab(path)
      for width in [390, 820, 1180, 1280, 1440] {
        expect_all_in_view(tab, width)
        expect tab.texts(css("td strong")) == names.map(name => Text(name))
        expect tab.texts(css("td .badge")) == ["Lead", "Disabled"]
        expect tab.texts(css("td :is(.flames, .workload)")) == List.filled(8, Text("0 of 10"))
        expect tab.texts(css("td button")) == expected
      }
    }
  })
}
