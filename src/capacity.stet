// Limits that the brief doesn't ask for, but that keep one person from spoiling the app for others.
import time
import server/private_rows { Private }
import ./rules { opened }
import ./state { State }
import ./task { Task }

// The backlog and the work in progress are sent whole, so they have to fit in a reply.
const max_open_tasks = 2_000

// A team that an earlier release let go over the limit can still work on what it has.
pub fn open_tasks_fit(before: State, after: State, now: Moment) -> Bool {
  after.tasks.all_changes(before.tasks, ((team_id, _), old_row, new_row) => {
    has_opened = is_open(new_row, now) and not is_open(old_row, now)
    not has_opened or open_tasks(after, team_id, now) <= max_open_tasks
  })
}

fn is_open(row: Private<Task>?, now: Moment) -> Bool {
  status = opened(row else return false).status(now)
  status.is_live() or status is :in_progress
}

// Counts the tasks that are live or in progress.
fn open_tasks(db: State, team_id: Text, now: Moment) -> Int {
  db.tasks.all_by(it => it.unsponsored).after((team_id, now)).through(team_id).count()
    + db.tasks.count_by(it => it.sponsored, team_id)
    + db.tasks.count_by(it => it.in_progress, team_id)
}

// Nothing is ever deleted, so these are what slow someone who tries to fill the server. Every task
// has a line of history, and every team has a member.
const max_daily_lines = 2_000
const max_teams_each = 100

// Lines that come with a change to a team are let through, so people can always leave or be
// removed.
pub fn new_history_fits(before: State, after: State, actor: Str, now: Moment) -> Bool {
  are_teams_same = after.teams.all_changes(before.teams, (_, _, _) => false)
  after.history.size() == before.history.size()
    or not are_teams_same
    or after.history.count_by(it => it.actor_and_day, (actor, time.date(now))) <= max_daily_lines
}

pub fn new_membership_fits(before: State, after: State, actor: Str) -> Bool {
  after.teams.count_by(it => it.member, actor)
    <= max(before.teams.count_by(it => it.member, actor), max_teams_each)
}
