// Adding a task, and saving what happens to it.
import server/backend { Now, Tx, User }
import server/private_rows { Private }
import ./access { Teammate }
import ./cards { Card, Wording }
import ./event { Event, Happening }
import ./state { State }
import ./task { Task }

export query one(user: User, db: State, now: Now, team_id: Text, id: Text) -> Card {
  me = access.teammate(db, user, team_id)
  Card(db, me, id, me.task(db, id), now)
}

// Returns the new task's id.
export mutation add(
  user: User,
  edit db: State,
  edit tx: Tx,
  team_id: Text,
  wording: Wording,
) -> Text {
  me = access.teammate(db, user, team_id)
  id = tx.new_id()
  task = Task(wording, me.id, tx.now, me.team.settings.grace_days)
  db.tasks.insert((team_id, id), Private(team_id, task))
  record(edit db, edit tx, me, id, :added)
  id
}

// Saves a task, with a line in its history that says what was done to it.
pub fn save(edit db: State, edit tx: Tx, me: Teammate, id: Str, task: Task, happening: Happening) {
  db.tasks.put((me.team_id, id), Private(me.team_id, task))
  record(edit db, edit tx, me, id, happening)
}

fn record(edit db: State, edit tx: Tx, me: Teammate, id: Str, happening: Happening) {
  event = Event { actor_id: me.id, at: tx.now, happening }
  db.history.insert((me.team_id, id, tx.new_id()), Private(me.team_id, event))
}
