// Measures the members screen in Chromium.
import test_tabs { BrowserTab, css }
import server/scenarios { TestClient }
import ./account { joined_as, signed_in }
import ./crew { start_team }
import ./main { play }
import ./people { account_id, disable }
import ./team { SponsorshipLimit, TeamName }
import ./teams { Settings }

with scenarios, test_tabs

// Returns the screen's path, and the members. The first leads, and the one at `disabled_at` is
// disabled.
fn team_of(
  names: [Str],
  limit: SponsorshipLimit,
  disabled_at: Int,
  team_name: TeamName = "Web",
) -> (Text, List<TestClient>) {
  members = List.filled_by(names.size, at => joined_as("member{at}", names[at]))
  settings = Settings { name: team_name, grace_days: 7, limit, work_limit: 10, quiet_days: 5 }
  (id, _) = start_team(members[0], settings, members[1..])
  disable(account_id("member{disabled_at}"))
  ("/teams/{id}/members", members)
}

// Nothing in the table is cut off, out of the window or on top of something else.
fn expect_all_in_view(tab: BrowserTab, width: Int) {
  tab.resize(width, 1600)
  for part in ["html", "[aria-label=Members]", "tbody td", "tbody td > *"] {
    expect not tab.overflows_horizontally(css(part))
  }

  boxes = tab.bounding_boxes(css("td :is(.avatar, strong, .badge, svg, small, .workload, button)"))
  for at, box in boxes {
    expect box.width > 0.0 and box.x >= 0.0 and box.x + box.width <= F64(width)
    expect not boxes[..at].any(other => other.overlaps(box))
  }
}

test "every name, mark, count and button is in view, for the lead and for a member" {
  set_time_limit(2m)
  play(() => {
    long = "W".repeat(100)
    names: [Str] = ["Alexandra Johnson", "Alexandra Johnston", "Christopher Martinez", long]
    (path, members) = team_of(names, 10, 2)
    buttons: List<List<Text>> = [
      ["Make lead", "Remove", "Remove", "Make lead", "Remove"],
      ["Leave the team"],
    ]
    for at, expected in buttons {
      tab = members[at].open_tab(path)
      for width in [390, 820, 1180, 1280, 1440] {
        expect_all_in_view(tab, width)
        expect tab.texts(css("td strong")) == names.map(name => Text(name))
        expect tab.texts(css("td .badge")) == ["Lead", "Disabled"]
        expect tab.texts(css("td :is(.flames, .workload)")) == List.filled(8, Text("0 of 10"))
        expect tab.texts(css("td button")) == expected
      }
    }
  })
}

type Width = Int where 390 <= it <= 2_000
type Length = Int where 1 <= it <= 100

// It has wide letters, and a space after each `word` of them.
data Name { length: Length, word: Length }

fn Name.text(self) -> Text { ("W".repeat(@word) + " ").repeat(100).first_bytes(@length) }

// The lead is disabled in turn, so that one row has both marks and "Take the lead".
fn expect_readable(name: Name, limit: SponsorshipLimit, widths: [Int]) {
  play(() => {
    text = name.text()
    team_name = TeamName.of(text.first_bytes(60)) else panic("it fits")
    (path, members) = team_of([text, text, text], limit, 2, team_name: team_name)
    lead = members[0].open_tab(path)
    for width in widths { expect_all_in_view(lead, width) }

    // The lead has to see whom they're removing.
    lead.click(css("tr:has(.badge.warning) button"))
    for width in widths {
      lead.resize(width, 800)
      expect not lead.overflows_horizontally(css("dialog, dialog *"))
    }

    lead.close()
    disable(account_id("member0"))
    member = members[1].open_tab(path)
    expect member.is_visible("Take the lead")
    for width in widths { expect_all_in_view(member, width) }
  })
}

test "any name is in view at any width" (name: Name, limit: SponsorshipLimit, width: Width) {
  set_time_limit(5m)
  expect_readable(name, limit, [width])
}

test "the longest names are in view at widths from 390 pixels up" {
  set_time_limit(5m)
  name = Name { length: 100, word: each(9, 100) }
  expect_readable(name, 10, List.filled_by(28, step => 390 + step * 40))
}

// The table draws only the rows that are near the window.
test "the last of many long names can be scrolled to" {
  set_time_limit(2m)
  play(() => {
    names = List.filled_by(40, at => "{10 + at} {"W".repeat(at * 37 % 97)}")
    (path, members) = team_of(names.map(name => name[..]), 10, 1)
    tab = members[0].open_tab(path)
    for width in [390, 1280] {
      tab.resize(width, 800)
      for _ in 0..20 { tab.scroll_by(css("main"), 0.0, 500.0) }
      expect tab.texts(css("td strong")).last() == names.last()
    }
  })
}
