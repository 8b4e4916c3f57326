// Takes someone off a team, which ends their sponsorships. This is the only change that edits tasks
// in a loop, so its claims tell the proof of `State.rules` what it does.
import server/private_rows { Private }
import ./access { Teammate }
import ./event { Event }
import ./state { EventKey, History, State, TaskKey, Tasks, unlocked }
import ./task { Task }
import ./team { Team }

pub fn take_off(edit db: State, me: Teammate, leaver: Str, now: Moment, event_id: Str) {
  proved require identical(db.saved_team(me.team_id), some(me.team))
  claim identical(db.names, old db.names) and db.teams.differs_only_at(old db.teams, me.team_id)
  claim db.teams.row(me.team_id) is some(row)
    and me.read(row) is some(rest)
    and only_loses_member(me, rest, leaver)
  claim only_loses_sponsor(old db.tasks, db.tasks, me, leaver)
  claim db.sponsorships_held(me.team_id, leaver) == 0
  claim only_gains(old db.history, db.history, Private(me.team_id, Event {
    actor_id: me.id,
    at: now,
    happening: :sponsor_left(leaver),
  }))

  // Just the tasks that lose their sponsor get a line.
  claim every key: TaskKey {
    identical(db.tasks.row(key), (old db).tasks.row(key))
      or lines(db.history, key) > lines(old db.history, key)
  }

  claim every key: EventKey {
    identical(db.history.row(key), (old db).history.row(key))
      or (sponsors(old db.tasks, (key.0, key.1), leaver)
        and not sponsors(db.tasks, (key.0, key.1), leaver))
  }

  claim if (old db).is_valid() { db.is_valid() }

  db.teams.put(me.team_id, Private(me.team_id, team_without(me, leaver)))
  keys = db.tasks_sponsored_by(me.team_id, leaver)
  prove every key in keys { key.0 == me.team_id and sponsors(db.tasks, key, leaver) }
  event = Event { actor_id: me.id, at: now, happening: :sponsor_left(leaver) }
  strike_off(edit db.tasks, me, keys, leaver, now)
  record_for_each(edit db.history, keys, event_id, Private(me.team_id, event))
}

fn team_without(me: Teammate, leaver: Str) -> Team {
  require leaver != me.team.lead_id
  claim only_loses_member(me, result, leaver)

  var team = copy me.team
  team.members.swap_remove(leaver)
  team.turn_off_link()  // They may still have the link that they joined by.
  team
}

spec fn only_loses_member(me: Teammate, team: Team, leaver: Str) -> Bool {
  team.settings == me.team.settings
    and team.lead_id == me.team.lead_id
    and team.code() is none
    and every id: Text {
      team.members.has(id) == (me.team.members.has(id) and id != leaver)
    }
}

fn strike_off(edit tasks: Tasks, me: Teammate, keys: [TaskKey], leaver: Str, now: Moment) {
  proved require every id: Text {
    if sponsors(tasks, (me.team_id, id), leaver) { keys.has((me.team_id, id)) }
  }

  claim only_loses_sponsor(old tasks, tasks, me, leaver)
  claim every id: Text { not sponsors(tasks, (me.team_id, id), leaver) }
  claim tasks.count_by(it => it.sponsor, (me.team_id, leaver)) == 0

  for done, (_, id) in keys {
    invariant only_loses_sponsor(old tasks, tasks, me, leaver)
    invariant every i in 0..done { not sponsors(tasks, (me.team_id, keys[i].1), leaver) }

    stored = tasks.get((me.team_id, id)) else panic("the index has just found it")
    var task = copy (me.read(stored) else panic("it's this team's"))
    if not task.is_sponsored_by(leaver) { panic("the index finds only what they sponsor") }
    prove identical(tasks.row((me.team_id, id)), (old tasks).row((me.team_id, id)))
    task.remove_sponsor(leaver, now)
    updated = Private(me.team_id, task)
    prove row_only_loses_sponsor(some(stored), some(updated), me, leaver)
    tasks.put((me.team_id, id), updated)
  }

  proof none_are_indexed(tasks, me.team_id, leaver)
}

// If the index had any such task, it would have a first.
proof fn none_are_indexed(tasks: Tasks, team_id: Text, member_id: Text) {
  require every id: Text { not sponsors(tasks, (team_id, id), member_id) }
  claim tasks.rows_with(it => it.sponsor, (team_id, member_id)).size() == 0

  indexed = tasks.rows_with(it => it.sponsor, (team_id, member_id))
  if indexed.keys().first() is some(key) {
    prove indexed.has(key)
    prove key.0 == team_id
    prove sponsors(tasks, key, member_id)
    prove sponsors(tasks, (team_id, key.1), member_id)
  }
}

spec fn sponsors(tasks: Tasks, key: TaskKey, member_id: Str) -> Bool {
  unlocked(tasks.row(key)) is some(task) and task.is_sponsored_by(member_id)
}

spec fn only_loses_sponsor(before: Tasks, after: Tasks, me: Teammate, leaver: Str) -> Bool {
  after.has_same_origin(before) and every key: TaskKey {
    identical(after.row(key), before.row(key))
      or (key.0 == me.team_id
        and row_only_loses_sponsor(before.row(key), after.row(key), me, leaver))
  }
}

spec fn row_only_loses_sponsor(
  before: Private<Task>?,
  after: Private<Task>?,
  me: Teammate,
  leaver: Str,
) -> Bool {
  before is some(old_row)
    and me.read(old_row) is some(earlier)
    and after is some(new_row)
    and me.read(new_row) is some(task)
    and task.wording == earlier.wording
    and task.author_id == earlier.author_id
    and task.added_at == earlier.added_at
    and task.grace_ends == earlier.grace_ends
    and task.put_back_at == earlier.put_back_at
    and identical(task.freed, earlier.freed)
    and task.stage is :unstarted(_)
    and earlier.stage is :unstarted(_)
    and earlier.is_sponsored_by(leaver)
    and not task.is_sponsored_by(leaver)
    and task.has_sponsors_of(earlier, leaver)
    and earlier.has_sponsors_of(task, me.id)
    and (earlier.is_sponsored_by(me.id) or not task.is_sponsored_by(me.id))
}

fn record_for_each(edit history: History, keys: [TaskKey], event_id: Str, event: Private<Event>) {
  proved require every key in keys { key.0 == event.owner }
  claim only_gains(old history, history, event)
  claim every key in keys { lines(history, key) > lines(old history, key) }
  claim every key: EventKey {
    identical(history.row(key), (old history).row(key)) or keys.has((key.0, key.1))
  }

  for done, (team_id, id) in keys {
    invariant every key: TaskKey { lines(history, key) >= lines(old history, key) }
    invariant every i in 0..done { lines(history, keys[i]) > lines(old history, keys[i]) }

    history.insert((team_id, id, event_id), event)
  }
}

spec fn lines(history: History, key: TaskKey) -> Int { history.count_in(:under(key)) }

spec fn only_gains(before: History, after: History, event: Private<Event>) -> Bool {
  after.has_same_origin(before) and every key: EventKey {
    identical(after.row(key), before.row(key))
      or (key.0 == event.owner
        and before.row(key) is none
        and identical(after.row(key), some(event)))
  }
}
