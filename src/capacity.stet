// Limits that the brief doesn't ask for, but that keep one person from spoiling the app for others.
import time
import ./state { State }

// The backlog and the work in progress are sent whole, so they have to fit in a reply.
pub const max_open_tasks = 2_000

// Counts the tasks that are live or in progress.
pub fn open_tasks(db: State, team_id: Text, now: Moment) -> Int {
  db.tasks.all_by(it => it.unsponsored).after((team_id, now)).through(team_id).count()
    + db.tasks.count_by(it => it.sponsored, team_id)
    + db.tasks.count_by(it => it.in_progress, team_id)
}

// Nothing is ever deleted, so this is what slows someone who tries to fill the server.
const max_daily_additions = 2_000

// How many of someone's changes have added rows, on the last day (in UTC) that any did.
pub data Activity { day: time.Date, additions: Int }

// A change to a team that exists doesn't count, so people can always leave or remove someone.
fn is_addition(before: State, after: State) -> Bool {
  are_teams_same = after.teams.all_changes(before.teams, (_, _, _) => false)
  after.teams.size() > before.teams.size()
    or (are_teams_same and after.history.size() > before.history.size())
}

fn additions_today(db: State, actor: Str, now: Moment) -> Int {
  if db.activity.get(actor) is some(latest) and latest.day == time.date(now) {
    latest.additions
  } else {
    0
  }
}

pub fn count_addition(before: State, edit after: State, actor: Str, now: Moment) {
  if not is_addition(before, after) { return }
  additions = additions_today(before, actor, now) + 1
  after.activity.put(actor, Activity { day: time.date(now), additions })
}

pub fn addition_fits(before: State, after: State, actor: Str, now: Moment) -> Bool {
  not is_addition(before, after) or additions_today(before, actor, now) < max_daily_additions
}
