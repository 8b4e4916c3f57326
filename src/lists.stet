// Finds a team's tasks for the backlog, the shelf and "Put back". That's done by index, without
// `Task.status`, so these claims say just which tasks are found, and the queries' claims that the
// two agree.
//
// A walk by time needs two steps of proof: that it misses no key in its range, and that it has no
// other. Each function has its own, since the prover follows a walk only where its index and its
// range are written out, and not through a helper that's passed them.
import ./state { TaskKey, Tasks, unlocked }

pub fn sponsored(tasks: Tasks, team_id: Text) -> List<TaskKey> {
  claim every key: TaskKey {
    result.has(key)
      == (key.0 == team_id
        and unlocked(tasks.row(key)) is some(task)
        and task.stage is :unstarted(sponsors)
        and sponsors.size > 0)
  }

  tasks.all_with_key(it => it.sponsored, team_id).keys()
}

pub fn in_grace(tasks: Tasks, team_id: Text, now: Moment) -> List<TaskKey> {
  claim every key: TaskKey {
    result.has(key) == (key.0 == team_id and deadline(tasks, key) is some(end) and now < end)
  }

  keys = tasks.all_by(it => it.unsponsored).after((team_id, now)).through(team_id).keys()

  prove every key: TaskKey {
    every end: Moment {
      if tasks.rows_with(it => it.unsponsored, (team_id, end)).has(key) and now < end {
        keys.has(key)
      }
    }
  }

  prove every key: TaskKey {
    if keys.has(key) {
      any end: Moment {
        tasks.rows_with(it => it.unsponsored, (team_id, end)).has(key) and now < end
      }
    }
  }

  keys
}

pub fn lapsed(tasks: Tasks, team_id: Text, now: Moment) -> List<TaskKey> {
  claim every key: TaskKey {
    result.has(key) == (key.0 == team_id and deadline(tasks, key) is some(end) and end <= now)
  }

  keys = tasks.all_by(it => it.unsponsored).through((team_id, now)).from(team_id).keys()

  prove every key: TaskKey {
    every end: Moment {
      if tasks.rows_with(it => it.unsponsored, (team_id, end)).has(key) and end <= now {
        keys.has(key)
      }
    }
  }

  prove every key: TaskKey {
    if keys.has(key) {
      any end: Moment {
        tasks.rows_with(it => it.unsponsored, (team_id, end)).has(key) and end <= now
      }
    }
  }

  keys
}

pub fn put_back_after(tasks: Tasks, team_id: Text, since: Moment) -> List<TaskKey> {
  claim every key: TaskKey {
    result.has(key) == (key.0 == team_id and returned_at(tasks, key) is some(at) and since < at)
  }

  keys = tasks.all_by(it => it.put_back).after((team_id, since)).through(team_id).keys()

  prove every key: TaskKey {
    every at: Moment {
      if tasks.rows_with(it => it.put_back, (team_id, at)).has(key) and since < at { keys.has(key) }
    }
  }

  prove every key: TaskKey {
    if keys.has(key) {
      any at: Moment {
        tasks.rows_with(it => it.put_back, (team_id, at)).has(key) and since < at
      }
    }
  }

  keys
}

// When the task was last put back, if it's unstarted.
spec fn returned_at(tasks: Tasks, key: TaskKey) -> Moment? {
  task = try unlocked(tasks.row(key))
  if task.stage is :unstarted(_) { task.put_back_at } else { none }
}

// When the task's grace ends, if it's unstarted and has no sponsor.
spec fn deadline(tasks: Tasks, key: TaskKey) -> Moment? {
  task = try unlocked(tasks.row(key))
  if task.stage is :unstarted(sponsors) and sponsors.is_empty() { task.grace_ends } else { none }
}
