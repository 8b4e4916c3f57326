// A task as it's saved, and what decides whether it's alive. Lapsing and stalling are never saved,
// but worked out from the time whenever someone asks, so they're exact even if the server was down.
import ./team { Team }

pub type Title = Text
  where not it.is_blank() and it.char_count() <= 120, "Enter a title of up to 120 characters."

pub type Notes = Text where it.char_count() <= 4_000, "Keep the notes to 4,000 characters."

pub data Wording { title: Title, notes: Notes }

pub type Outcome = finished | dropped
pub data Closing { outcome: Outcome, at: Moment }

pub data Work {
  worker_id: Text,
  started_at: Moment,
  closing: Closing? = none,
  // The latest handover, takeover or check-in, if there has been one since `started_at`.
  renewed_at: Moment? = none,
}

pub fn Work.quiet_since(self) -> Moment { @renewed_at else @started_at }

pub fn Work.stalls_at(self, team: Team) -> Moment {
  @quiet_since() + 24h * team.settings.quiet_days
}

// A started task has nowhere to keep a sponsor, so starting it can't help but free them all.
pub type Stage = unstarted(sponsors: Set<Text>) | started(Work)

pub data Task {
  wording: Wording,
  author_id: Text,
  added_at: Moment,
  grace_ends: Moment,
  stage: Stage,
  last_withdrawal: Moment? = none,
  put_back_at: Moment? = none,  // the latest time
  // Everyone whose sponsorship any start has freed. Earlier releases didn't keep them.
  freed: Set<Text> = Set(),
}

pub type Status =
  | lapsing_soon
  | in_grace
  | single_sponsor
  | well_backed
  | lapsed
  | in_progress
  | finished
  | dropped

// Whether a task with this status is in the backlog.
pub fn Status.is_live(self) -> Bool {
  self is :lapsing_soon | :in_grace | :single_sponsor | :well_backed
}

const warning_period = 72h

pub fn Task.new(wording: Wording, author_id: Str, now: Moment, grace_days: Int) -> Task {
  grace_ends = now + 24h * grace_days
  Task { wording, author_id, added_at: now, grace_ends, stage: :unstarted(Set<Text>()) }
}

pub fn Task.status(self, now: Moment) -> Status {
  // An unstarted task is live exactly when it's within its grace period or has a sponsor.
  claim result.is_live()
    == (@stage is :unstarted(sponsors) and (now < @grace_ends or sponsors.size > 0))

  // It's otherwise on the shelf, and work that has been started never ends up there.
  claim (result is :lapsed) == (@stage is :unstarted(_) and not result.is_live())
  claim (result is :single_sponsor) == (@stage is :unstarted(sponsors) and sponsors.size == 1)

  match @stage {
    :unstarted(sponsors) if sponsors.size > 1 => :well_backed
    :unstarted(sponsors) if sponsors.size == 1 => :single_sponsor
    :unstarted(_) if now >= @grace_ends => :lapsed
    :unstarted(_) if @grace_ends - now <= warning_period => :lapsing_soon
    :unstarted(_) => :in_grace
    :started(work) => match work.closing?.outcome {
      none => :in_progress
      some(:finished) => :finished
      some(:dropped) => :dropped
    }
  }
}

// A task that's left alone never lapses unannounced, and the warning is never a false alarm.
pub proof fn lapsing_is_announced(task: Task, now: Moment) {
  claim (task.status(now) is :lapsing_soon)
    == (task.status(now).is_live() and task.status(now + 72h) is :lapsed)
}

pub fn Task.sponsors(self) -> Set<Text> {
  if @stage is :unstarted(sponsors) { sponsors } else { Set<Text>() }
}

pub fn Task.is_sponsored_by(self, member_id: Str) -> Bool {
  claim result == (@stage is :unstarted(sponsors) and sponsors.has(member_id))

  @sponsors().has(member_id)
}

// Whether everyone who sponsors `other` also sponsors this, apart from one member.
pub fn Task.has_sponsors_of(self, other: Task, apart_from: Str) -> Bool {
  other.sponsors().all(id => id == apart_from or @is_sponsored_by(id))
}

pub fn Task.work(self) -> Work? {
  if @stage is :started(work) { work } else { none }
}

// This is none unless the task is in progress.
pub fn Task.ongoing(self) -> Work? {
  if @stage is :started(work) and work.closing is none { work } else { none }
}

pub fn Task.is_stalled(self, team: Team, now: Moment) -> Bool {
  // Only work in progress stalls: once the quiet period has passed, or while its worker is away.
  claim result
    == (@stage is :started(work)
      and work.closing is none
      and (now >= (work.renewed_at else work.started_at) + 24h * team.settings.quiet_days
        or not team.members.has(work.worker_id)))

  work = @ongoing() else return false
  now >= work.stalls_at(team) or not team.members.has(work.worker_id)
}

// For a task that has no sponsor, this is when it left the backlog, or when it will.
pub fn Task.lapses_at(self) -> Moment {
  max(@grace_ends, max(@last_withdrawal else @grace_ends, @put_back_at else @grace_ends))
}

pub fn Task.start(edit self, worker_id: Str, now: Moment) {
  @freed.add_all(@sponsors())
  @stage = :started(Work { worker_id, started_at: now })
}

pub fn Task.put_back(edit self, now: Moment) {
  @stage = :unstarted(Set<Text>())
  @put_back_at = now
}

// The confirmation goes by whether there's grace left, so that has to be what decides.
pub proof fn putting_back_gives_no_grace(task: Task, now: Moment) {
  claim after_putting_back(task, now).status(now).is_live() == (now < task.grace_ends)
  claim (after_putting_back(task, now).status(now) is :lapsed) == (now >= task.grace_ends)
  claim if (task.last_withdrawal else now) <= now {
    after_putting_back(task, now).lapses_at() == max(task.grace_ends, now)
  }
}

pub fn after_putting_back(take task: Task, now: Moment) -> Task {
  task.put_back(now)
  task
}

// A dropped task becomes unstarted again, with the deadline that it always had.
pub fn Task.add_sponsor(edit self, member_id: Str) {
  claim @has_sponsors_of(old self, member_id) and (old self).has_sponsors_of(self, member_id)
  claim @is_sponsored_by(member_id) == (@stage is :unstarted(_))
  claim identical(self, Task { ..old self, stage: @stage })
  claim @stage is :unstarted(_) or identical(self, old self)

  if @work()?.closing?.outcome == some(:dropped) { @stage = :unstarted(Set<Text>()) }
  if edit @stage is :unstarted(sponsors) { sponsors.add(member_id) }
}

pub fn Task.remove_sponsor(edit self, member_id: Str, now: Moment) {
  claim @has_sponsors_of(old self, member_id) and (old self).has_sponsors_of(self, member_id)
  claim not @is_sponsored_by(member_id)
  claim identical(self, Task { ..old self, stage: @stage, last_withdrawal: @last_withdrawal })
  claim (@stage is :unstarted(_)) == (old @stage is :unstarted(_))

  if not @is_sponsored_by(member_id) { return }
  if edit @stage is :unstarted(sponsors) { sponsors.swap_remove(member_id) }
  @last_withdrawal = now
}

// Whether this member's sponsorship is all that keeps the task off the shelf.
pub fn Task.hangs_on(self, member_id: Str, now: Moment) -> Bool {
  @is_sponsored_by(member_id) and @sponsors().size == 1 and now >= @grace_ends
}

// The page tells a sponsor when a task hangs on them, so that has to be exactly when withdrawing
// would make it lapse.
pub proof fn last_sponsor_is_known(task: Task, member_id: Text, now: Moment) {
  claim task.hangs_on(member_id, now)
    == (task.status(now).is_live() and without(task, member_id, now).status(now) is :lapsed)
}

fn without(take task: Task, member_id: Str, now: Moment) -> Task {
  task.remove_sponsor(member_id, now)
  task
}
