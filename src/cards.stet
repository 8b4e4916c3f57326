// A task as the page is shown it, in any list or on its own screen.
import fields
import time
import ./access { Teammate }
import ./account
import ./state { State }
import ./task { after_putting_back, Task }
import ./team { Team }

pub type Action = access.Action
pub type Status = task.Status
pub type Wording = task.Wording
pub type Work = task.Work

// How work in progress is going. The lengths of time are in whole minutes, as `grace_left` is.
pub type Pace = active(stalls_at: Moment, left: time.Seconds) | quiet(time.Seconds) | worker_gone

pub data Card {
  key id: Text,
  team_id: Text,
  wording: Wording,
  author_name: Text,
  added_at: Moment,
  status: Status,
  lapses_at: Moment,
  grace: time.Seconds,
  // This is in whole minutes, so that a page that follows it isn't sent a new card every second.
  grace_left: time.Seconds,
  sponsor_names: List<Text>,
  hangs_on_me: Bool,
  work: Work?,
  worker_name: Text?,
  is_stalled: Bool,
  pace: Pace?,
  offers: List<Action>,
}

pub Card is fields.Fields

pub fn Card.new(db: State, me: Teammate, id: Str, task: Task, now: Moment) -> Card {
  Card {
    id,
    team_id: me.team_id,
    wording: task.wording,
    author_name: account.name_of(db, task.author_id),
    added_at: task.added_at,
    status: task.status(now),
    lapses_at: task.lapses_at(),
    grace: task.grace_ends - task.added_at,
    grace_left: grace_left(task, now),
    sponsor_names: task.sponsors().map(member_id => account.name_of(db, member_id)).sorted(),
    hangs_on_me: task.hangs_on(me.id, now),
    work: task.work(),
    worker_name: task.work().map(work => account.name_of(db, work.worker_id)),
    is_stalled: task.is_stalled(me.team, now),
    pace: task.ongoing().map(work => pace_of(work, me.team, now)),
    offers: Action.all.filter(action => me.refusal(action, task, now) is none),
  }
}

fn grace_left(task: Task, now: Moment) -> time.Seconds {
  max(task.grace_ends - now, 0s).round_up(1m)
}

// The page goes by the first of these, and the server by the second (see `work.PuttingBack`).
pub proof fn no_grace_left_means_lapsing(task: Task, now: Moment) {
  claim (grace_left(task, now) == 0s) == (after_putting_back(task, now).status(now) is :lapsed)
}

fn pace_of(work: Work, team: Team, now: Moment) -> Pace {
  if not team.members.has(work.worker_id) { return :worker_gone }
  stalls_at = work.stalls_at(team)
  if now < stalls_at { return :active(stalls_at, (stalls_at - now).round_up(1m)) }
  :quiet((now - work.quiet_since()).round_down(1m))
}

pub fn for_keys(db: State, me: Teammate, keys: [state.TaskKey], now: Moment) -> List<Card> {
  claim if succeeds {
    result.size == keys.size and every i in 0..keys.size { result[i].id == keys[i].1 }
  }

  claim if succeeds {
    every card in result { card.is_true_to(db, me.team_id, now) }
  }

  keys.map(((_, id)) => Card(db, me, id, me.task(db, id), now))
}

// The page groups the cards by their status.
pub spec fn Card.is_true_to(self, db: State, team_id: Text, now: Moment) -> Bool {
  db.saved_task((team_id, @id)) is some(task) and @status == task.status(now)
}
