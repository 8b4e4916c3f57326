// Spending a sponsorship and taking it back. No mutation here names a member, so people can only
// act on their own.
import calls { Seen }
import server/backend { Now, Tx, User }
import ./access { Teammate }
import ./cards { Card, Wording }
import ./event { Happening }
import ./state { State }
import ./task { Task }
import ./tasks

export query mine(user: User, db: State, now: Now, team_id: Text) -> List<Card> {
  me = access.teammate(db, user, team_id)
  cards.for_keys(db, me, db.tasks_sponsored_by(team_id, me.id), now)
}

// `seen` is what the sponsor read, so that they don't back a task that has been reworded since.
export mutation sponsor(
  user: User,
  edit db: State,
  edit tx: Tx,
  team_id: Text,
  id: Text,
  seen: Seen<Wording>,
) {
  me = access.teammate(db, user, team_id)
  task = me.task_to(:sponsor, db, id, tx.now)
  seen.check_unchanged(task.wording)
  give(edit db, edit tx, me, id, task)
}

// Returns whether the task has lapsed as a result.
export mutation withdraw(user: User, edit db: State, edit tx: Tx, team_id: Text, id: Text) -> Bool {
  me = access.teammate(db, user, team_id)
  task = me.task_to(:withdraw, db, id, tx.now)
  take_back(edit db, edit tx, me, id, task)
}

// Does both in one change, so the first task keeps its sponsor if the second can't have one.
// Returns whether the first has lapsed.
export mutation move(
  user: User,
  edit db: State,
  edit tx: Tx,
  team_id: Text,
  from_id: Text,
  to_id: Text,
  seen: Seen<Wording>,
) -> Bool {
  me = access.teammate(db, user, team_id)
  source = me.task_to(:withdraw, db, from_id, tx.now)
  target = me.task_to(:sponsor, db, to_id, tx.now)
  seen.check_unchanged(target.wording)
  has_lapsed = take_back(edit db, edit tx, me, from_id, source)
  give(edit db, edit tx, me, to_id, target)
  has_lapsed
}

fn give(edit db: State, edit tx: Tx, me: Teammate, id: Str, take task: Task) {
  me.check_has_free_sponsorship(db)
  happening: Happening = match task.status(tx.now) {
    :lapsed => :revived
    :dropped => :brought_back
    else => :sponsored
  }

  task.add_sponsor(me.id)
  tasks.save(edit db, edit tx, me, id, task, happening)
}

fn take_back(edit db: State, edit tx: Tx, me: Teammate, id: Str, take task: Task) -> Bool {
  task.remove_sponsor(me.id, tx.now)
  tasks.save(edit db, edit tx, me, id, task, :withdrew)
  task.status(tx.now) is :lapsed
}
