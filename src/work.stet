// Starting a task, and all that follows.
import calls { Seen }
import server/backend { Now, Tx, User }
import ./access { Teammate }
import ./account
import ./cards { Card, Wording, Work }
import ./event { Happening }
import ./state { State }
import ./task { Closing, Task }
import ./task_mail
import ./tasks

pub type Outcome = task.Outcome

// Stalled work comes first, with the longest quiet at the top. Then the oldest work comes first.
export query in_progress(user: User, db: State, now: Now, team_id: Text) -> List<Card> {
  me = access.teammate(db, user, team_id)
  keys = db.tasks.all_with_key(it => it.in_progress, team_id).keys()
  cards.for_keys(db, me, keys, now).sorted_by(card => {
    work = card.work else panic("it's in progress")
    if card.is_stalled { (0, work.quiet_since()) } else { (1, work.started_at) }
  })
}

export query stalled_count(user: User, db: State, now: Now, team_id: Text) -> Int {
  me = access.teammate(db, user, team_id)
  keys = db.tasks.all_with_key(it => it.in_progress, team_id).keys()
  keys.count(((_, id)) => me.task(db, id).is_stalled(me.team, now))
}

export mutation start(
  user: User,
  edit db: State,
  edit tx: Tx,
  team_id: Text,
  id: Text,
  seen: Seen<Wording>,
) {
  me = access.teammate(db, user, team_id)
  var task = me.task_to(:start, db, id, tx.now)
  seen.check_unchanged(task.wording)
  me.check_has_room(db, me.id)
  freed = task.sponsors().size
  task.start(me.id, tx.now)
  tasks.save(edit db, edit tx, me, id, task, :started(freed))
}

export mutation close(
  user: User,
  edit db: State,
  edit tx: Tx,
  team_id: Text,
  id: Text,
  seen: Seen<Work>,
  outcome: Outcome,
) {
  claim before task_mail.announce(_, _, actor, told_id, told, worker_id) {
    is_what_was_saved(old db, (user.id, team_id, id), actor, told_id, told, worker_id)
  }

  claim if succeeds { task_mail.announce.calls.size == 1 }

  me = access.teammate(db, user, team_id)
  var task = me.task_to(:close, db, id, tx.now)
  work = unchanged_work(task, seen)
  task.stage = :started(Work { ..work, closing: Closing { outcome, at: tx.now } })
  happening: Happening = if outcome is :finished { :finished } else { :dropped }
  tasks.save(edit db, edit tx, me, id, task, happening)
  task_mail.announce(db, edit tx, me, id, task, work.worker_id)
}

export mutation hand_over(
  user: User,
  edit db: State,
  edit tx: Tx,
  team_id: Text,
  id: Text,
  seen: Seen<Work>,
  worker_id: Text,
) {
  me = access.teammate(db, user, team_id)
  var task = me.task_to(:hand_over, db, id, tx.now)
  me.check_is_teammate(worker_id)
  work = unchanged_work(task, seen)
  if work.worker_id == worker_id { fail calls.invalid("They're already working on this task.") }
  if account.is_disabled(tx.members, worker_id) {
    fail calls.invalid("That person's account is disabled, so they can't be handed a task.")
  }

  me.check_has_room(db, worker_id)
  task.stage = :started(Work { ..work, worker_id, renewed_at: tx.now })
  tasks.save(edit db, edit tx, me, id, task, :handed_over(worker_id))
}

export mutation check_in(user: User, edit db: State, edit tx: Tx, team_id: Text, id: Text) {
  me = access.teammate(db, user, team_id)
  var task = me.task_to(:check_in, db, id, tx.now)
  task.stage = :started(Work { ..work_on(task), renewed_at: tx.now })
  tasks.save(edit db, edit tx, me, id, task, :checked_in)
}

export mutation take_over(
  user: User,
  edit db: State,
  edit tx: Tx,
  team_id: Text,
  id: Text,
  seen: Seen<Work>,
) {
  me = access.teammate(db, user, team_id)
  var task = me.task_to(:take_over, db, id, tx.now)
  work = unchanged_work(task, seen)
  me.check_has_room(db, me.id)
  task.stage = :started(Work { ..work, worker_id: me.id, renewed_at: tx.now })
  tasks.save(edit db, edit tx, me, id, task, :taken_over(work.worker_id))
}

// What someone was told before they put a task back. `PutBackButton` has only the task's card, so
// it takes `would_lapse` to be `grace_left == 0s`. That has to agree with the status that
// `put_back` goes by, or every putting back would be refused, and
// `cards.no_grace_left_means_lapsing` proves it.
pub data PuttingBack { work: Work, would_lapse: Bool }

export mutation put_back(
  user: User,
  edit db: State,
  edit tx: Tx,
  team_id: Text,
  id: Text,
  seen: Seen<PuttingBack>,
) {
  claim before task_mail.announce(_, _, actor, told_id, told, worker_id) {
    is_what_was_saved(old db, (user.id, team_id, id), actor, told_id, told, worker_id)
  }

  claim if succeeds { task_mail.announce.calls.size == 1 }

  me = access.teammate(db, user, team_id)
  var task = me.task_to(:put_back, db, id, tx.now)
  work = work_on(task)
  task.put_back(tx.now)
  would_lapse = task.status(tx.now) is :lapsed
  seen.check_unchanged(PuttingBack { work, would_lapse })
  tasks.save(edit db, edit tx, me, id, task, :put_back(work.worker_id))
  task_mail.announce(db, edit tx, me, id, task, work.worker_id)
}

export mutation reopen(user: User, edit db: State, edit tx: Tx, team_id: Text, id: Text) {
  me = access.teammate(db, user, team_id)
  var task = me.task_to(:reopen, db, id, tx.now)
  me.check_has_room(db, me.id)
  task.stage = :started(Work { worker_id: me.id, started_at: tx.now })
  tasks.save(edit db, edit tx, me, id, task, :reopened)
}

fn work_on(task: Task) -> Work {
  task.ongoing() else panic("`task_to` has found it in progress")
}

fn unchanged_work(task: Task, seen: Seen<Work>) -> Work {
  work = work_on(task)
  seen.check_unchanged(work)
  work
}

// A mail is about the task as it has just been saved, and the person who was working on it.
// `request` is who asked, and for which team and task. A `before` has to be a whole claim, so only
// its condition can be shared.
spec fn is_what_was_saved(
  earlier: State,
  request: (Text, Text, Text),
  actor: Teammate,
  id: Text,
  task: Task,
  worker_id: Text,
) -> Bool {
  tasks.save(_, _, actor, id, task, _) returned _
    and (actor.id, actor.team_id, id) == request
    and earlier.saved_task((actor.team_id, id))?.ongoing()?.worker_id == some(worker_id)
}
