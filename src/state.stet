// What the server saves, and the rules that it follows. Rows are held in memory, and each change is
// synced to a log on disk before the reply is sent.
import time
import server/members
import server/private_rows { Private }
import server/saved_state
import server/store
import ./account
import ./capacity
import ./event { Event }
import ./roles { Role }
import ./rules { Rule }
import ./task { Task }
import ./team { Team }

// A form shows the message that follows each `where`.
pub type UserName = Text
  where not it.is_blank() and it.char_count() <= 100, "Enter a name of up to 100 characters."

pub data TeamIndexes { member: store.Index<Text> }

pub TeamIndexes is store.Indexes<Text, Private<Team>> {
  fn add_keys(edit self, _id: Text, stored: Private<Team>) {
    // Whether someone may still be mailed goes by these keys.
    claim every id: Text {
      @member.has(id) == (old @member.has(id) or stored.read_for_index(@member).members.has(id))
    }

    for member_id in stored.read_for_index(@member).members { @member.add(member_id) }
  }
}

// A team's id and a task's.
pub type TaskKey = (Text, Text)

pub type Tasks = store.Table<TaskKey, Private<Task>, store.InMemory, TaskIndexes>

// Each key begins with the team's id.
pub data TaskIndexes {
  sponsor: store.Index<(Text, Text)>,
  sponsored: store.Index<Text>,
  unsponsored: store.Index<(Text, Moment)>,  // by the end of the grace period
  in_progress: store.Index<Text>,
  worker: store.Index<(Text, Text)>,  // only while it's in progress
  closed: store.Index<Text>,
  put_back: store.Index<(Text, Moment)>,  // by when, and only while it's unstarted
}

pub TaskIndexes is store.Indexes<TaskKey, Private<Task>> {
  fn add_keys(edit self, key: TaskKey, stored: Private<Task>) {
    // The limit is tested by counting these keys, so there's one for each sponsor and no other.
    claim every entry: (Text, Text) {
      @sponsor.has(entry)
        == (old @sponsor.has(entry)
          or (entry.0 == key.0 and stored.read_for_index(@sponsor).is_sponsored_by(entry.1)))
    }

    // The work limit is tested by counting these.
    claim every entry: (Text, Text) {
      @worker.has(entry)
        == (old @worker.has(entry)
          or (entry.0 == key.0
            and stored.read_for_index(@sponsor).ongoing()?.worker_id == some(entry.1)))
    }

    team_id = key.0
    task = stored.read_for_index(@sponsor)
    if task.stage is :unstarted(_) and task.put_back_at is some(at) { @put_back.add((team_id, at)) }
    match task.stage {
      :unstarted(sponsors) if sponsors.is_empty() => @unsponsored.add((team_id, task.grace_ends))
      :unstarted(sponsors) => {
        @sponsored.add(team_id)
        add_sponsors(edit @sponsor, team_id, sponsors)
      }
      :started(work) if work.closing is none => {
        @in_progress.add(team_id)
        @worker.add((team_id, work.worker_id))
      }
      :started(_) => @closed.add(team_id)
    }
  }
}

// A proof can't follow a walk in an index's order if `add_keys` has a loop of its own.
fn add_sponsors(edit index: store.Index<(Text, Text)>, team_id: Text, sponsors: Set<Text>) {
  claim every key: (Text, Text) {
    index.has(key) == (old index.has(key) or (key.0 == team_id and sponsors.has(key.1)))
  }

  for member_id in sponsors { index.add((team_id, member_id)) }
}

// A task's key, and then the event's id, which sorts after earlier ones.
pub type EventKey = (Text, Text, Text)

pub type History = store.Table<EventKey, Private<Event>, store.InMemory, HistoryIndexes>

pub data HistoryIndexes { actor_and_day: store.Index<(Text, time.Date)> }

pub HistoryIndexes is store.Indexes<EventKey, Private<Event>> {
  fn add_keys(edit self, _key: EventKey, stored: Private<Event>) {
    event = stored.read_for_index(@actor_and_day)
    @actor_and_day.add((event.actor_id, time.date(event.at)))
  }
}

// Each private row belongs to a team, and only access.stet can look inside one.
pub type State {
  // By user id. Show these to others, and not email addresses.
  pub names: store.Table<Text, UserName> = store.Table(),
  pub teams: store.Table<Text, Private<Team>, store.InMemory, TeamIndexes> = store.Table(),
  pub tasks: Tasks = store.Table(),
  pub history: History = store.Table(),
}

pub State is store.Tables

// These are for claims, which may look inside any row.
pub spec fn unlocked<T: Copy>(row: Private<T>?) -> T? {
  stored = try row
  stored.read(private_rows.read_as(stored.owner))
}

pub spec fn State.saved_team(self, id: Text) -> Team? { unlocked(@teams.row(id)) }
pub spec fn State.saved_task(self, key: TaskKey) -> Task? { unlocked(@tasks.row(key)) }

pub fn State.sponsorships_held(self, team_id: Str, member_id: Str) -> Int {
  @tasks.count_by(it => it.sponsor, (team_id, member_id))
}

pub fn State.tasks_sponsored_by(self, team_id: Str, member_id: Str) -> List<TaskKey> {
  @tasks.all_with_key(it => it.sponsor, (team_id, member_id)).keys()
}

pub fn State.workload(self, team_id: Str, member_id: Str) -> Int {
  @tasks.count_by(it => it.worker, (team_id, member_id))
}

pub fn State.tasks_worked_on_by(self, team_id: Str, member_id: Str) -> List<TaskKey> {
  @tasks.all_with_key(it => it.worker, (team_id, member_id)).keys()
}

// Whoever sponsors a task is on its team. So a task is never kept alive by someone who has left,
// and someone who joins holds nothing, whatever the limit has become.
pub spec fn State.is_valid(self) -> Bool {
  opaque
  every key: TaskKey { @has_only_teammates_as_sponsors(key) }
}

pub spec fn State.has_only_teammates_as_sponsors(self, key: TaskKey) -> Bool {
  every id: Text {
    if @saved_task(key) is some(task) and task.is_sponsored_by(id) {
      @saved_team(key.0) is some(team) and team.members.has(id)
    }
  }
}

pub proof fn new_state_is_valid() { claim State {}.is_valid() }

pub const database = saved_state.Database<State>.new()

// Users sign in with an email address that they've shown is theirs. Their session is in a cookie.
pub const store_options: saved_state.Options = saved_state.Options {
  members: members.Options {
    token_transport: :cookie,
    names: :confirmed_emails,
    // So that an admin who leaves can be removed by another. Any admin can then demote or disable
    // the rest, so say that in your README.
    top_role: Role.admin.rank(),
  },
}

pub State is saved_state.Stored {
  keeps_members = true
  keeps_jobs = true
  staff_role = Role.staff.rank()  // The lowest rank for an export that takes `Staff`.

  // This runs after every change, whichever mutation, job or sign-up made it. If a rule is broken,
  // nothing is saved. Each `proved require` also has `stet prove` show that no mutation breaks it.
  // Each proof has the facts of those above it to search through, so the order can decide whether
  // one is found. rules.stet says what each rule is, under these same headings.
  fn rules(before: State, after: State, edit tx: saved_state.Tx) {
    // A new table won't compile until it's listed here. Give it a rule, or write `name: _`.
    State { names: _, teams: _, tasks: _, history: _ } = after

    // ## Names and text

    tx.guard_rule(
      Rule.people_name_themselves.sentence,
      rules.people_name_themselves(before, after, tx.user_id, tx.role),
    )

    kept_visible =
      tx.keeps_rule(Rule.new_text_is_visible.sentence, rules.new_text_is_visible(before, after))
    proved require kept_visible

    // ## Teams

    kept_control = tx.keeps_rule(
      Rule.lead_controls_team.sentence,
      rules.lead_controls_team(before, after, tx.user_id),
    )
    proved require kept_control

    kept_lead = tx.keeps_rule(
      Rule.lead_is_passed_or_taken.sentence,
      rules.lead_is_passed_or_taken(
        before,
        after,
        tx.user_id,
        id => account.is_disabled(tx.members, id),
      ),
    )
    proved require kept_lead

    kept_link = tx.keeps_rule(
      Rule.lead_controls_link.sentence,
      rules.lead_controls_link(before, after, tx.user_id),
    )
    proved require kept_link

    kept_door =
      tx.keeps_rule(Rule.joining_takes_a_link.sentence, rules.joining_takes_a_link(before, after))
    proved require kept_door

    // ## Tasks

    kept_teams_apart = tx.keeps_rule(
      Rule.only_teammates_change_tasks.sentence,
      rules.only_teammates_change_tasks(before, after, tx.user_id),
    )
    proved require kept_teams_apart

    kept_grace = tx.keeps_rule(
      Rule.grace_is_fixed.sentence,
      rules.grace_is_fixed(before, after, tx.user_id, tx.now),
    )
    proved require kept_grace

    kept_wording = tx.keeps_rule(
      Rule.author_or_lead_rewords.sentence,
      rules.author_or_lead_rewords(before, after, tx.user_id),
    )
    proved require kept_wording

    kept_starts = tx.keeps_rule(
      Rule.only_live_tasks_start.sentence,
      rules.only_live_tasks_start(before, after, tx.now),
    )
    proved require kept_starts

    kept_returns = tx.keeps_rule(
      Rule.tasks_return_in_two_ways.sentence,
      rules.tasks_return_in_two_ways(before, after, tx.user_id),
    )
    proved require kept_returns

    // ## Work

    kept_work = tx.keeps_rule(
      Rule.others_take_only_stalled_work.sentence,
      rules.others_take_only_stalled_work(before, after, tx.user_id, tx.now),
    )
    proved require kept_work

    kept_worker = tx.keeps_rule(
      Rule.people_take_up_work_themselves.sentence,
      rules.people_take_up_work_themselves(before, after, tx.user_id),
    )
    proved require kept_worker

    kept_handover = tx.keeps_rule(
      Rule.work_goes_to_enabled_accounts.sentence,
      rules.work_goes_to_enabled_accounts(
        before,
        after,
        tx.user_id,
        id => account.is_disabled(tx.members, id),
      ),
    )
    proved require kept_handover

    kept_work_limit = tx.keeps_rule(Rule.new_work_fits.sentence, rules.new_work_fits(before, after))
    proved require kept_work_limit

    // ## Times

    kept_times =
      tx.keeps_rule(Rule.times_are_true.sentence, rules.times_are_true(before, after, tx.now))
    proved require kept_times

    kept_put_back_time = tx.keeps_rule(
      Rule.putting_back_is_dated.sentence,
      rules.putting_back_is_dated(before, after, tx.now),
    )
    proved require kept_put_back_time

    kept_quiet = tx.keeps_rule(
      Rule.quiet_time_is_true.sentence,
      rules.quiet_time_is_true(before, after, tx.user_id, tx.now),
    )
    proved require kept_quiet

    // ## Sponsorships

    kept_own_name = tx.keeps_rule(
      Rule.people_sponsor_as_themselves.sentence,
      rules.people_sponsor_as_themselves(before, after, tx.user_id),
    )
    proved require kept_own_name

    kept_limit = tx.keeps_rule(
      Rule.new_sponsorships_fit.sentence,
      rules.new_sponsorships_fit(before, after, tx.user_id),
    )
    proved require kept_limit

    kept_new_limit =
      tx.keeps_rule(Rule.new_limit_fits.sentence, rules.new_limit_fits(before, after))
    proved require kept_new_limit

    kept_support =
      tx.keeps_rule(Rule.support_stays.sentence, rules.support_stays(before, after, tx.user_id))
    proved require kept_support

    kept_none_behind =
      tx.keeps_rule(Rule.leavers_hold_nothing.sentence, rules.leavers_hold_nothing(before, after))
    proved require kept_none_behind

    kept_freed = tx.keeps_rule(
      Rule.freed_sponsors_are_remembered.sentence,
      rules.freed_sponsors_are_remembered(before, after),
    )
    proved require kept_freed

    // ## History

    kept_history = tx.keeps_rule(
      Rule.history_only_grows.sentence,
      rules.history_only_grows(before, after, tx.user_id),
    )
    proved require kept_history

    kept_record =
      tx.keeps_rule(Rule.changes_are_recorded.sentence, rules.changes_are_recorded(before, after))
    proved require kept_record

    kept_truth =
      tx.keeps_rule(Rule.history_is_true.sentence, rules.history_is_true(before, after, tx.now))
    proved require kept_truth

    kept_whole_truth =
      tx.keeps_rule(Rule.history_is_whole.sentence, rules.history_is_whole(before, after))
    proved require kept_whole_truth

    // ## Limits on size

    // These come last, since they would get in the way of the proofs above. An ordinary request can
    // reach one, so each has a message for the person.
    tx.guard_rule(
      "a team has no more open tasks than can be sent",
      capacity.open_tasks_fit(before, after, tx.now),
      message: "This team has too many open tasks. Finish or drop some first.",
    )

    tx.guard_rule(
      "nobody adds more than their share in a day",
      capacity.new_history_fits(before, after, tx.user_id, tx.now),
      message: "You've made too many changes today. Try again tomorrow.",
    )

    tx.guard_rule(
      "nobody is on too many teams",
      capacity.new_membership_fits(before, after, tx.user_id),
      message: "You're on too many teams. Leave one first.",
    )
  }

  // `before` is empty at a start on rows that another release saved, so those are all tested. From
  // there on, the last line is proved of every change.
  fn invariants(before: State, after: State, edit checks: saved_state.Checks) {
    if before.tasks.size() == 0 {
      all_fit = rules.all_sponsorships_fit(after)
      checks.guard_rule("only teammates hold sponsorships, and no more than their limit", all_fit)
    }

    proved require if before.is_valid() and checks.have_passed() { after.is_valid() }
  }
}
