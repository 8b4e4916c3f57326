// The rules that `State.rules` applies to every change. Each has one name, which is both its row in
// `Rule` and the function that tests it. That function compares the State before the change with
// the one after it, and `actor` is the user who made it.
//
// This file, `State.rules` and rules.tests have the rules under the same headings, in the same
// order. The limits on size are in capacity.stet.
import server/private_rows { Private }
import ../share/visible { is_visible }
import ./event { Event }
import ./roles { Role }
import ./state { State, TaskKey }
import ./task { Task, Work }
import ./team { Team }

// The log has a rule's sentence if a change breaks it.
pub table Rule                   | sentence: Literal {
  // Names and text
  people_name_themselves         | "only staff can set someone else's name"
  new_text_is_visible            | "a new title, comment or name has something visible"

  // Teams
  lead_controls_team             | "only its lead changes a team, though anyone may join or leave"
  lead_is_passed_or_taken        | "the lead is passed to a member who isn't disabled, or taken from one who is"
  lead_controls_link             | "only its lead changes a team's link, but it goes off if someone goes or the lead is taken"
  joining_takes_a_link           | "nobody joins a team that has no link"

  // Tasks
  only_teammates_change_tasks    | "only teammates change a team's tasks"
  grace_is_fixed                 | "a task keeps its author and its grace period, and is never deleted"
  author_or_lead_rewords         | "only its author or the lead rewords a task"
  only_live_tasks_start          | "only a live task is started"
  tasks_return_in_two_ways       | "a started task is put back with no sponsors, or goes back once it's dropped and sponsored"

  // Work
  others_take_only_stalled_work  | "only its worker or the lead closes a task, or takes it from its worker unless it's stalled"
  people_take_up_work_themselves | "whoever starts or reopens a task is its worker, and closed work isn't altered"
  work_goes_to_enabled_accounts  | "a task isn't handed to a disabled account"
  new_work_fits                  | "nobody gains a task in progress beyond the work limit"

  // Times
  times_are_true                 | "a task has the times at which it was added, last started or reopened, and closed"
  putting_back_is_dated          | "a task has the time at which it was last put back"
  quiet_time_is_true             | "work is quiet since it was started, changed hands or had its own worker's check-in"

  // Sponsorships
  people_sponsor_as_themselves   | "nobody sponsors a task in someone else's name"
  new_sponsorships_fit           | "nobody sponsors more tasks than their limit"
  new_limit_fits                 | "a limit isn't lowered below what someone holds"
  support_stays                  | "nobody withdraws someone else's sponsorship"
  leavers_hold_nothing           | "someone who leaves a team keeps no sponsorships in it"
  freed_sponsors_are_remembered  | "a task remembers just those whose sponsorships its starts have freed"

  // History
  history_only_grows             | "history is only added to, by teammates and in their own name"
  changes_are_recorded           | "each change to a task leaves a line in its history"
  history_is_true                | "a line of history says what happened to its task, and when"
  history_is_whole               | "a line of history leaves out no change to its task"
}

// The claim in main.stet keeps any query or mutation from calling this.
pub fn opened<T>(stored: Private<T>) -> read T {
  from stored

  stored.read(private_rows.read_as(stored.owner)) else panic("a row's owner can read it")
}

fn team_in(db: State, team_id: Str) -> Team? { opened(try db.teams.get(team_id)) }

fn is_member(db: State, team_id: Str, user_id: Str) -> Bool {
  team_in(db, team_id) is some(team) and team.members.has(user_id)
}

fn is_lead(db: State, team_id: Str, user_id: Str) -> Bool {
  team_in(db, team_id) is some(team) and team.lead_id == user_id
}

fn work_in(row: Private<Task>?) -> Work? { opened(try row).work() }

fn ongoing_in(row: Private<Task>?) -> Work? { opened(try row).ongoing() }

// ## Names and text

pub fn people_name_themselves(before: State, after: State, actor: Str, role: Int) -> Bool {
  after.names.all_changes(before.names, (member_id, _, _) => member_id == actor)
    or role >= Role.staff.rank()
}

// Text that a change leaves alone isn't tested, so what an earlier release let in blocks nothing.
pub fn new_text_is_visible(before: State, after: State) -> Bool {
  after.names.all_new_values(before.names, name => name, name => is_visible(name))
    and after.teams.all_new_values(
      before.teams,
      row => opened(row).settings.name,
      name => is_visible(name),
    )
    and after.tasks.all_new_values(
      before.tasks,
      row => opened(row).wording.title,
      title => is_visible(title),
    )
    and after.history.all_changes(before.history, (_, _, new_row) => {
      :commented(text) = opened(new_row else return true).happening else return true
      is_visible(text)
    })
}

// ## Teams

pub fn lead_controls_team(before: State, after: State, actor: Str) -> Bool {
  after.teams.all_changes(before.teams, (_, old_row, new_row) => {
    team = opened(new_row else return false)
    earlier = opened(old_row else return team.members.all(id => id == actor))
    only_actor_joined = team.members.all(id => id == actor or earlier.members.has(id))
    only_actor_left = earlier.members.all(id => id == actor or team.members.has(id))
    only_actor_joined
      and (earlier.lead_id == actor or (only_actor_left and team.settings == earlier.settings))
  })
}

pub fn lead_is_passed_or_taken(
  before: State,
  after: State,
  actor: Str,
  is_disabled: fn(Str) -> Bool,
) -> Bool {
  after.teams.all_changes(before.teams, (_, old_row, new_row) => {
    team = opened(new_row else return true)
    earlier = opened(old_row else return true)
    if team.lead_id == earlier.lead_id { return true }

    is_passed = earlier.lead_id == actor and not is_disabled(team.lead_id)
    is_taken = team.lead_id == actor and is_disabled(earlier.lead_id)
    earlier.members.has(team.lead_id) and (is_passed or is_taken)
  })
}

pub fn lead_controls_link(before: State, after: State, actor: Str) -> Bool {
  after.teams.all_changes(before.teams, (_, old_row, new_row) => {
    team = opened(new_row else return true)
    earlier = opened(old_row else return true)
    has_anyone_gone = not earlier.members.all(id => team.members.has(id))
    is_lead_taken = team.lead_id == actor and earlier.lead_id != actor
    if has_anyone_gone or is_lead_taken { return team.code() is none }

    team.code() == earlier.code() or earlier.lead_id == actor
  })
}

// A rule can't see which code was sent, so invitations.stet has the claim that it's this one.
pub fn joining_takes_a_link(before: State, after: State) -> Bool {
  after.teams.all_changes(before.teams, (_, old_row, new_row) => {
    team = opened(new_row else return true)
    earlier = opened(old_row else return true)
    earlier.code() is not none or team.members.all(id => earlier.members.has(id))
  })
}

// ## Tasks

pub fn only_teammates_change_tasks(before: State, after: State, actor: Str) -> Bool {
  after.tasks.all_changes(before.tasks, ((team_id, _), _, new_row) => {
    is_member(before, team_id, actor) and new_row is some(stored) and stored.owner == team_id
  })
}

pub fn grace_is_fixed(before: State, after: State, actor: Str, now: Moment) -> Bool {
  after.tasks.all_changes(before.tasks, ((team_id, _), old_row, new_row) => {
    task = opened(new_row else return false)
    if old_row is some(stored) {
      earlier = opened(stored)
      return task.author_id == earlier.author_id and task.grace_ends == earlier.grace_ends
    }

    team = team_in(before, team_id) else return false
    task.author_id == actor and task.grace_ends == now + 24h * team.settings.grace_days
  })
}

pub fn author_or_lead_rewords(before: State, after: State, actor: Str) -> Bool {
  after.tasks.all_changes(before.tasks, ((team_id, _), old_row, new_row) => {
    task = opened(new_row else return true)
    earlier = opened(old_row else return true)
    task.wording == earlier.wording or earlier.author_id == actor or is_lead(before, team_id, actor)
  })
}

pub fn only_live_tasks_start(before: State, after: State, now: Moment) -> Bool {
  after.tasks.all_changes(before.tasks, (_, old_row, new_row) => {
    is_started = opened(new_row else return true).stage is :started(_)
    earlier = opened(old_row else return not is_started)
    match earlier.stage {
      :unstarted(sponsors) => not is_started or now < earlier.grace_ends or sponsors.size > 0
      :started(_) => true
    }
  })
}

// `others_take_only_stalled_work` says who may put one back, and `new_sponsorships_fit` keeps the
// sponsorship of a dropped one within the limit.
pub fn tasks_return_in_two_ways(before: State, after: State, actor: Str) -> Bool {
  after.tasks.all_changes(before.tasks, (_, old_row, new_row) => {
    earlier = work_in(old_row) else return true
    task = opened(new_row else return true)
    task.stage is :started(_)
      or (earlier.closing is none and task.sponsors().is_empty())
      or (earlier.closing?.outcome == some(:dropped) and task.is_sponsored_by(actor))
  })
}

// ## Work

pub fn others_take_only_stalled_work(before: State, after: State, actor: Str, now: Moment) -> Bool {
  after.tasks.all_changes(before.tasks, ((team_id, _), old_row, new_row) => {
    earlier = work_in(old_row) else return true
    if earlier.closing is not none { return true }
    is_in_charge = earlier.worker_id == actor or is_lead(before, team_id, actor)
    work = work_in(new_row) else return is_in_charge or is_stalled(before, team_id, old_row, now)
    if work == earlier { return true }
    is_takeover = work.worker_id == actor and work.closing is none
    if is_takeover and is_stalled(before, team_id, old_row, now) { return true }

    is_in_charge
      and (work.worker_id == earlier.worker_id or is_member(after, team_id, work.worker_id))
  })
}

fn is_stalled(db: State, team_id: Str, row: Private<Task>?, now: Moment) -> Bool {
  team_in(db, team_id) is some(team)
    and row is some(stored)
    and opened(stored).is_stalled(team, now)
}

pub fn people_take_up_work_themselves(before: State, after: State, actor: Str) -> Bool {
  after.tasks.all_changes(before.tasks, (_, old_row, new_row) => {
    work = work_in(new_row) else return true
    if work_in(old_row) is some(earlier) and (work == earlier or earlier.closing is none) {
      return true
    }

    work.worker_id == actor and work.closing is none
  })
}

pub fn work_goes_to_enabled_accounts(
  before: State,
  after: State,
  actor: Str,
  is_disabled: fn(Str) -> Bool,
) -> Bool {
  after.tasks.all_changes(before.tasks, (_, old_row, new_row) => {
    work = ongoing_in(new_row) else return true
    earlier = ongoing_in(old_row) else return true
    work.worker_id == earlier.worker_id
      or work.worker_id == actor
      or not is_disabled(work.worker_id)
  })
}

// Someone who is over a lowered limit keeps what they have, so only a gain is tested.
pub fn new_work_fits(before: State, after: State) -> Bool {
  after.tasks.all_changes(before.tasks, ((team_id, _), old_row, new_row) => {
    work = ongoing_in(new_row) else return true
    if ongoing_in(old_row) is some(earlier) and earlier.worker_id == work.worker_id { return true }

    team = team_in(after, team_id) else return false
    after.workload(team_id, work.worker_id) <= team.settings.work_limit
  })
}

// ## Times

pub fn times_are_true(before: State, after: State, now: Moment) -> Bool {
  after.tasks.all_changes(before.tasks, (_, old_row, new_row) => {
    task = opened(new_row else return true)
    earlier = opened(old_row else return task.added_at == now)
    task.added_at == earlier.added_at and work_times_are_true(earlier.work(), task.work(), now)
  })
}

fn work_times_are_true(earlier: Work?, later: Work?, now: Moment) -> Bool {
  work = later else return true
  if earlier is some(ongoing) and ongoing.closing is none {
    return work.started_at == ongoing.started_at
      and (work.closing is none or work.closing?.at == now)
  }

  // Any other change to work is a start or a reopening.
  earlier == work or (work.started_at == now and work.closing is none)
}

pub fn putting_back_is_dated(before: State, after: State, now: Moment) -> Bool {
  after.tasks.all_changes(before.tasks, (_, old_row, new_row) => {
    task = opened(new_row else return true)
    earlier = opened(old_row else return task.put_back_at is none)
    is_put_back = earlier.ongoing() is not none and task.stage is :unstarted(_)
    task.put_back_at == if is_put_back { some(now) } else { earlier.put_back_at }
  })
}

// Nothing else can put off a stall, or bring one on.
pub fn quiet_time_is_true(before: State, after: State, actor: Str, now: Moment) -> Bool {
  after.tasks.all_changes(before.tasks, (_, old_row, new_row) => {
    work = ongoing_in(new_row) else return true
    earlier = ongoing_in(old_row) else return work.quiet_since() == now
    if work.worker_id != earlier.worker_id { return work.quiet_since() == now }

    is_check_in = work.worker_id == actor and work.quiet_since() == now
    is_check_in or work.quiet_since() == earlier.quiet_since()
  })
}

// ## Sponsorships

pub fn people_sponsor_as_themselves(before: State, after: State, actor: Str) -> Bool {
  after.tasks.all_changes(before.tasks, (_, old_row, new_row) => {
    task = opened(new_row else return true)
    earlier = opened(old_row else return task.sponsors().is_empty())
    earlier.has_sponsors_of(task, actor)
  })
}

// By the rule above, the actor is the only one who can have gained a sponsorship.
pub fn new_sponsorships_fit(before: State, after: State, actor: Str) -> Bool {
  after.tasks.all_changes(before.tasks, ((team_id, _), old_row, new_row) => {
    is_new = has_sponsor(new_row, actor) and not has_sponsor(old_row, actor)
    not is_new or is_within_limit(after, team_id, actor)
  })
}

fn has_sponsor(row: Private<Task>?, member_id: Str) -> Bool {
  row is some(stored) and opened(stored).is_sponsored_by(member_id)
}

fn is_within_limit(db: State, team_id: Str, member_id: Str) -> Bool {
  team = team_in(db, team_id) else return false
  team.members.has(member_id) and db.sponsorships_held(team_id, member_id) <= team.settings.limit
}

pub fn new_limit_fits(before: State, after: State) -> Bool {
  after.teams.all_changes(before.teams, (team_id, old_row, new_row) => {
    old_limit = opened(old_row else return true).settings.limit
    team = opened(new_row else return false)
    team.settings.limit >= old_limit
      or team.members.all(id => after.sponsorships_held(team_id, id) <= team.settings.limit)
  })
}

pub fn support_stays(before: State, after: State, actor: Str) -> Bool {
  after.tasks.all_changes(before.tasks, ((team_id, _), old_row, new_row) => {
    earlier = opened(old_row else return true)
    task = opened(new_row else return false)
    task.stage is :started(_) or earlier.sponsors().all(id => {
      task.is_sponsored_by(id) or id == actor or not is_member(after, team_id, id)
    })
  })
}

pub fn leavers_hold_nothing(before: State, after: State) -> Bool {
  after.teams.all_changes(before.teams, (team_id, old_row, new_row) => {
    earlier = opened(old_row else return true)
    team = opened(new_row else return false)
    earlier.members.all(id => team.members.has(id) or after.sponsorships_held(team_id, id) == 0)
  })
}

pub fn freed_sponsors_are_remembered(before: State, after: State) -> Bool {
  after.tasks.all_changes(before.tasks, (_, old_row, new_row) => {
    task = opened(new_row else return true)
    earlier = opened(old_row else return task.freed.is_empty())
    is_start = earlier.stage is :unstarted(_) and task.stage is :started(_)
    if not is_start { return are_same(task.freed, earlier.freed) }

    earlier.freed.all(id => task.freed.has(id))
      and earlier.sponsors().all(id => task.freed.has(id))
      and task.freed.all(id => earlier.freed.has(id) or earlier.is_sponsored_by(id))
  })
}

// The claim spares each mutation's proof from showing that a set is equal to itself.
fn are_same(ids: Set<Text>, others: Set<Text>) -> Bool {
  claim if identical(ids, others) { result }

  ids == others
}

// ## History

pub fn history_only_grows(before: State, after: State, actor: Str) -> Bool {
  after.history.all_changes(before.history, ((team_id, _, _), old_row, new_row) => {
    stored = new_row else return false
    old_row is none
      and stored.owner == team_id
      and opened(stored).actor_id == actor
      and is_member(before, team_id, actor)
  })
}

pub fn changes_are_recorded(before: State, after: State) -> Bool {
  after.tasks.all_changes(before.tasks, (key, _, _) => {
    after.history.count_under(key) > before.history.count_under(key)
  })
}

pub fn history_is_true(before: State, after: State, now: Moment) -> Bool {
  after.history.all_changes(before.history, ((team_id, id, _), _, new_row) => {
    event = opened(new_row else return true)
    task = opened(after.tasks.get((team_id, id)) else return false)
    if event.at != now { return false }
    if event.happening is :sponsor_left(leaver) and is_member(after, team_id, leaver) {
      return false
    }

    earlier = opened(before.tasks.get((team_id, id)) else return event.happening is :added)
    if event.happening is :handed_over(_) and not is_on(earlier, event.actor_id) {
      // Otherwise it's a takeover, whose line has to name the former worker.
      if not is_lead(before, team_id, event.actor_id) { return false }
    }

    has_changed = task.wording != earlier.wording or task.stage != earlier.stage

    // A second check-in at the same moment has nothing to change.
    has_happened(event, earlier, task)
      and (has_changed or event.happening is :commented(_) | :checked_in)
  })
}

fn has_happened(event: Event, earlier: Task, task: Task) -> Bool {
  actor = event.actor_id
  (was, status) = (earlier.status(event.at), task.status(event.at))
  match event.happening {
    :added | :notes_edited | :rewritten(_) => false
    :commented(_) => true
    :renamed(old_title) => earlier.wording.title == old_title and task.wording.title != old_title
    :notes_replaced(old_notes) =>
      earlier.wording.notes == old_notes and task.wording.notes != old_notes
    :wording_replaced(old_title, old_notes) => earlier.wording.title == old_title
      and task.wording.title != old_title
      and earlier.wording.notes == old_notes
      and task.wording.notes != old_notes
    :sponsored => has_gained(earlier, task, actor) and was.is_live()
    :revived => has_gained(earlier, task, actor) and was is :lapsed
    :brought_back => has_gained(earlier, task, actor) and was is :dropped
    :withdrew => has_lost(earlier, task, actor)
    :sponsor_left(id) => has_lost(earlier, task, id)
    :started(freed) => was.is_live() and status is :in_progress and freed == earlier.sponsors().size
    :handed_over(id) => was is :in_progress and is_on(task, id) and not is_on(earlier, id)
    :taken_over(former) => is_on(earlier, former) and is_on(task, actor) and former != actor
    :put_back(former) => is_on(earlier, former) and task.stage is :unstarted(_)
    :checked_in => is_on(earlier, actor)
      and is_on(task, actor)
      and task.work() is some(work)
      and work.quiet_since() == event.at
    :finished => was is :in_progress and status is :finished
    :dropped => was is :in_progress and status is :dropped
    :reopened => was is :finished | :dropped and status is :in_progress
  }
}

fn is_on(task: Task, worker_id: Str) -> Bool {
  task.ongoing() is some(work) and work.worker_id == worker_id
}

fn has_gained(earlier: Task, later: Task, sponsor_id: Str) -> Bool {
  later.is_sponsored_by(sponsor_id) and not earlier.is_sponsored_by(sponsor_id)
}

// Being started doesn't count.
fn has_lost(earlier: Task, later: Task, sponsor_id: Str) -> Bool {
  later.stage is :unstarted(_) and has_gained(later, earlier, sponsor_id)
}

// A true line could still mislead by what it leaves out, as a comment in place of a change would.
pub fn history_is_whole(before: State, after: State) -> Bool {
  after.history.all_changes(before.history, ((team_id, id, _), _, new_row) => {
    event = opened(new_row else return true)
    task = opened(after.tasks.get((team_id, id)) else return true)
    earlier = opened(before.tasks.get((team_id, id)) else return true)
    keeps_title = event.happening is :renamed(_) | :wording_replaced(_, _)
    keeps_notes = event.happening is :notes_replaced(_) | :wording_replaced(_, _)
    is_about_words = keeps_title or keeps_notes or event.happening is :commented(_)
    (task.wording.title == earlier.wording.title or keeps_title)
      and (task.wording.notes == earlier.wording.notes or keeps_notes)
      and (not is_about_words or task.stage == earlier.stage)
  })
}

// ## Rows that another release saved

// This reads every task, so it's for a start and not for a change.
pub fn all_sponsorships_fit(db: State) -> Bool {
  claim if result { db.is_valid() }

  for key in db.tasks.all().keys() {
    if not sponsorships_fit(db, key) { return false }
  }

  true
}

fn sponsorships_fit(db: State, key: TaskKey) -> Bool {
  claim if result { db.has_only_teammates_as_sponsors(key) }

  task = opened(db.tasks.get(key) else return true)
  task.sponsors().all(id => is_within_limit(db, key.0, id))
}
