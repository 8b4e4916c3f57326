// These call the queries directly, since a scene's clock can't be stopped at an exact moment.
import extra/data_table { Query }
import server/backend
import server/private_rows { Private }
import server/saved_state
import ./archive
import ./backlog
import ./state { State }
import ./task { Task, Wording }
import ./tasks as task_calls
import ./teams { Settings }

const today = Moment.epoch() + 24h * 100

test "a task goes from the backlog to the shelf at the very moment that its grace ends" {
  ann = backend.fake_user("ann")
  var db = State {}, tx = saved_state.fake_tx("ann", today)

  // The middle team has a neighbor on each side of it in the index.
  var added = List<(Text, Text)>()
  for _ in 0..3 {
    team_id = teams.create(ann, edit db, edit tx, Settings { name: "Web", grace_days: 1, limit: 1 })
    id = task_calls.add(ann, edit db, edit tx, team_id, Wording { title: "Search", notes: "" })
    added.push((team_id, id))
  }

  (age, is_live) = each((0s, true), (24h - 1ms, true), (24h, false), (24h * 99_999, false))
  for (team_id, id) in added {
    live = backlog.live_tasks(ann, db, today + age, team_id).map(card => card.id)
    shelved = archive.shelf(ann, db, today + age, team_id, Query {}).rows.map(card => card.id)
    expect live + shelved == [id]
    expect live.has(id) == is_live
  }
}

test "an old sponsor is told of a putting back until the very moment that seven days have passed" {
  ann = backend.fake_user("ann")
  var db = State {}, tx = saved_state.fake_tx("ann", today)
  var task = Task(Wording { title: "Search", notes: "" }, "ann", today - 24h, 1)
  task.add_sponsor("ann")
  task.start("ann", today - 1h)
  task.put_back(today)

  // The middle team has a neighbor on each side of it in the index.
  var team_ids = List<Text>()
  for _ in 0..3 {
    team_id = teams.create(ann, edit db, edit tx, Settings { name: "Web", grace_days: 1, limit: 1 })
    db.tasks.insert((team_id, "search"), Private(team_id, task))
    team_ids.push(team_id)
  }

  (age, count) = each((0s, 1), (24h * 7 - 1ms, 1), (24h * 7, 0), (24h * 99_999, 0))
  for team_id in team_ids {
    for page in [Int.min_value(), 1, Int.max_value()] {
      found = backlog.put_back(ann, db, today + age, team_id, page)
      expect found.cards.size == count and not found.has_earlier
    }
  }
}

// They're in alphabetical order once case and accents are ignored, and none is part of another.
table Word | written: Str | typed: Str {
  apple    | "apple"      | "APPLE"
  eclair   | "Éclair"     | "eclair"
  fig      | "Fig"        | "fíg"
  zest     | "zest"       | "zes"
}

type Hours = Int where 0 <= it <= 3
type PageSize = Int where 1 <= it <= 4
data Idea { title: Word, notes: Word, added_after: Hours }

test "a search's pages have each lapsed task that matches, once and in order" (
  ideas: List<Idea>,
  sought: (Word?, Word?),
  is_by_title: Bool,
  page_size: PageSize,
) {
  bo = backend.fake_user("bo")
  var db = State {}, tx = saved_state.fake_tx("bo", today)
  team_id = teams.create(bo, edit db, edit tx, Settings { name: "Web", grace_days: 1, limit: 1 })
  for at, idea in ideas {
    wording = Wording { title: idea.title.written, notes: idea.notes.written }
    task = Task(wording, "bo", today + 1h * idea.added_after, 1)
    db.tasks.insert((team_id, "{at}"), Private(team_id, task))
  }

  words = [sought.0, sought.1].filter_map(word => word)
  search = words.map(word => word.typed).join(" ")
  sort = if is_by_title { "title" } else { "" }
  expected = List.filled_by(ideas.size, at => at).filter(at => {
    ideas[at].added_after <= 2 and words.all(it => it == ideas[at].title or it == ideas[at].notes)
  })

  var found = List<Int>()
  for page in 1..=max(expected.size.ceil_div(page_size), 1) {
    shown = archive.shelf(bo, db, today + 26h, team_id, Query { search, sort, page, page_size })
    expect shown.total == expected.size
    for card in shown.rows {
      found.push(card.id.to_int() else panic("each id is a position"))
    }
  }

  expect found.sorted() == expected
  ranks = found.map(at => if is_by_title { Int(ideas[at].title) } else { -ideas[at].added_after })
  expect ranks == ranks.sorted()
}
