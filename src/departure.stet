// Ends the sponsorships of someone who is coming off a team. This is the only change that edits
// tasks in a loop, so its claims tell the proof of `State.rules` what the loops do.
import server/backend { Tx }
import server/private_rows { Private }
import ./access { Teammate }
import ./event { Event }
import ./state { EventKey, History, State, TaskKey, Tasks }
import ./task { Task }

pub fn end_sponsorships(edit db: State, edit tx: Tx, me: Teammate, leaver: Str) {
  keys = db.tasks_sponsored_by(me.team_id, leaver)
  event = Event { actor_id: me.id, at: tx.now, happening: :sponsor_left(leaver) }
  strike_off(edit db.tasks, me, keys, leaver, tx.now)
  record_for_each(edit db.history, keys, tx.new_id(), Private(me.team_id, event))
}

fn strike_off(edit tasks: Tasks, me: Teammate, keys: [TaskKey], leaver: Str, now: Moment) {
  claim only_loses_sponsor(old tasks, tasks, me, leaver)

  for (_, id) in keys {
    invariant only_loses_sponsor(old tasks, tasks, me, leaver)

    stored = tasks.get((me.team_id, id)) else panic("the index has just found it")
    var task = copy (me.read(stored) else panic("it's this team's"))
    if not task.is_sponsored_by(leaver) { panic("the index finds only what they sponsor") }
    prove identical(tasks.row((me.team_id, id)), (old tasks).row((me.team_id, id)))
    task.remove_sponsor(leaver, now)
    updated = Private(me.team_id, task)
    prove row_only_loses_sponsor(some(stored), some(updated), me, leaver)
    tasks.put((me.team_id, id), updated)
  }
}

spec fn only_loses_sponsor(before: Tasks, after: Tasks, me: Teammate, leaver: Str) -> Bool {
  after.has_same_origin(before) and every key: TaskKey {
    identical(after.row(key), before.row(key))
      or (key.0 == me.team_id
        and row_only_loses_sponsor(before.row(key), after.row(key), me, leaver))
  }
}

spec fn row_only_loses_sponsor(
  before: Private<Task>?,
  after: Private<Task>?,
  me: Teammate,
  leaver: Str,
) -> Bool {
  before is some(old_row)
    and me.read(old_row) is some(earlier)
    and after is some(new_row)
    and me.read(new_row) is some(task)
    and task.author_id == earlier.author_id
    and task.grace_ends == earlier.grace_ends
    and task.stage is :unstarted(_)
    and earlier.stage is :unstarted(_)
    and not task.is_sponsored_by(leaver)
    and task.has_sponsors_of(earlier, leaver)
    and earlier.has_sponsors_of(task, me.id)
    and (earlier.is_sponsored_by(me.id) or not task.is_sponsored_by(me.id))
}

fn record_for_each(edit history: History, keys: [TaskKey], event_id: Str, event: Private<Event>) {
  claim only_gains(old history, history, event)

  for (_, id) in keys { history.insert((event.owner, id, event_id), event) }
}

spec fn only_gains(before: History, after: History, event: Private<Event>) -> Bool {
  after.has_same_origin(before) and every key: EventKey {
    identical(after.row(key), before.row(key))
      or (key.0 == event.owner
        and before.row(key) is none
        and identical(after.row(key), some(event)))
  }
}
