// Adding, reading and rewording a task.
import calls { Edit }
import server/backend { Now, Tx, User }
import server/private_rows { Private }
import ./access { Teammate }
import ./cards { Card, Wording }
import ./entered
import ./event { Happening }
import ./history
import ./state { State }
import ./task { Task }

export query one(user: User, db: State, now: Now, team_id: Text, id: Text) -> Card {
  me = access.teammate(db, user, team_id)
  Card(db, me, id, me.task(db, id), now)
}

// Returns the new task's id.
export mutation add(
  user: User,
  edit db: State,
  edit tx: Tx,
  team_id: Text,
  wording: Wording,
) -> Text {
  me = access.teammate(db, user, team_id)
  entered.check_title(wording.title, "wording.title")
  id = tx.new_id()
  task = Task(wording, me.id, tx.now, me.team.settings.grace_days)
  db.tasks.insert((team_id, id), Private(team_id, task))
  history.record(edit db, edit tx, me, id, :added)
  id
}

export mutation reword(
  user: User,
  edit db: State,
  edit tx: Tx,
  team_id: Text,
  id: Text,
  change: Edit<Wording>,
) -> Wording {
  me = access.teammate(db, user, team_id)
  task = me.task_to(:reword, db, id, tx.now)
  wording = change.over(task.wording)
  if wording.title != task.wording.title { entered.check_title(wording.title, "change.title") }
  if wording != task.wording {
    (old_title, old_notes) = (task.wording.title, task.wording.notes)
    happening: Happening = if wording.title == old_title {
      :notes_replaced(old_notes)
    } else if wording.notes == old_notes {
      :renamed(old_title)
    } else {
      :wording_replaced(old_title, old_notes)
    }

    save(edit db, edit tx, me, id, Task { ..task, wording }, happening)
  }

  wording
}

// Saves a task, with a line in its history that says what was done to it.
pub fn save(edit db: State, edit tx: Tx, me: Teammate, id: Str, task: Task, happening: Happening) {
  db.tasks.put((me.team_id, id), Private(me.team_id, task))
  history.record(edit db, edit tx, me, id, happening)
}
