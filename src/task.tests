import ./team { Settings }

fn day(number: Int) -> Moment { Moment.epoch() + 24h * number }

// Its grace period ends on day 7.
fn sample_task() -> Task {
  Task(Wording { title: "Fix search", notes: "" }, "ann", day(0), 7)
}

test "with no sponsor, a task is flagged for three days, and lapses as its grace ends" {
  task = sample_task()
  expect task.status(day(4) - 1ms) is :in_grace
  expect task.status(day(4)) is :lapsing_soon
  expect task.status(day(7) - 1ms) is :lapsing_soon
  expect task.status(day(7)) is :lapsed
  expect task.lapses_at() == day(7)
}

test "sponsors keep a task alive for ever, and it lapses when the last one goes" {
  var task = sample_task()
  task.add_sponsor("ann")
  task.add_sponsor("bo")
  expect task.status(day(100_000)) is :well_backed
  expect not task.hangs_on("bo", day(20))

  task.remove_sponsor("ann", day(20))
  expect task.status(day(20)) is :single_sponsor
  expect task.hangs_on("bo", day(20)) and not task.hangs_on("ann", day(20))

  task.remove_sponsor("bo", day(30))
  expect task.status(day(30)) is :lapsed
  expect task.lapses_at() == day(30)
}

test "a sponsor who comes and goes doesn't change the grace period" {
  var task = sample_task()
  task.add_sponsor("bo")
  task.add_sponsor("bo")
  expect task.status(day(1)) is :single_sponsor and not task.hangs_on("bo", day(1))
  task.remove_sponsor("bo", day(2))
  expect task.status(day(2)) is :in_grace
  expect task.lapses_at() == day(7)
}

test "work stalls at the very moment that its quiet period ends, or while its worker is away" {
  team = Team(Settings { name: "Web", grace_days: 7, limit: 2, quiet_days: 5 }, "ann")
  var task = sample_task()
  expect not task.is_stalled(team, day(100))

  work = Work { worker_id: "ann", started_at: day(1) }
  task.stage = :started(work)
  expect not task.is_stalled(team, day(6) - 1ms) and task.is_stalled(team, day(6))
  expect not task.is_stalled(team, day(0)) and task.is_stalled(team, day(100_000))
  task.stage = :started(Work { ..work, renewed_at: day(2) })
  expect not task.is_stalled(team, day(7) - 1ms) and task.is_stalled(team, day(7))
  task.stage = :started(Work { ..work, worker_id: "di" })
  expect task.is_stalled(team, day(1))
  task.stage = :started(Work { ..work, closing: Closing { outcome: :dropped, at: day(2) } })
  expect not task.is_stalled(team, day(100))
}
