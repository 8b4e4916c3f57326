// Limits that the brief doesn't ask for, but that keep one person from spoiling the app for others.
import ./state { State }

// The backlog and the work in progress are sent whole, so they have to fit in a reply.
pub const max_open_tasks = 2_000

// Counts the tasks that are live or in progress.
pub fn open_tasks(db: State, team_id: Text, now: Moment) -> Int {
  db.tasks.all_by(it => it.unsponsored).after((team_id, now)).through(team_id).count()
    + db.tasks.count_by(it => it.sponsored, team_id)
    + db.tasks.count_by(it => it.in_progress, team_id)
}
