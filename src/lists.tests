// These call the queries directly, since a scene's clock can't be stopped at an exact moment.
import extra/data_table { Query }
import server/backend
import server/saved_state
import ./archive
import ./backlog
import ./state { State }
import ./task { Wording }
import ./tasks as task_calls
import ./teams { Settings }

const today = Moment.epoch() + 24h * 100

test "a task goes from the backlog to the shelf at the very moment that its grace ends" {
  ann = backend.fake_user("ann")
  var db = State {}, tx = saved_state.fake_tx("ann", today)

  // The middle team has a neighbor on each side of it in the index.
  var added = List<(Text, Text)>()
  for _ in 0..3 {
    team_id = teams.create(ann, edit db, edit tx, Settings { name: "Web", grace_days: 1, limit: 1 })
    id = task_calls.add(ann, edit db, edit tx, team_id, Wording { title: "Search", notes: "" })
    added.push((team_id, id))
  }

  (age, is_live) = each((0s, true), (24h - 1ms, true), (24h, false), (24h * 99_999, false))
  for (team_id, id) in added {
    live = backlog.live_tasks(ann, db, today + age, team_id).map(card => card.id)
    shelved = archive.shelf(ann, db, today + age, team_id, Query {}).rows.map(card => card.id)
    expect live + shelved == [id]
    expect live.has(id) == is_live
  }
}
