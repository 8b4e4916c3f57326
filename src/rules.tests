// These tests break each rule in `State.rules` on purpose. The mutations never do, so nothing else
// would notice if a rule were weakened or removed. The helpers come first, and then the tests,
// in the order of rules.stet. capacity.tests has those of the limits on size.
import server/saved_state
import ./roles { Role }
import ./event { Happening }
import ./task { Closing, Task, Wording, Work }
import ./team { Settings, Team, WorkLimit }

// ## A sample State

const today = Moment.epoch() + 24h * 100

const begun = Work { worker_id: "cy", started_at: today }
const finished = Work { ..begun, closing: Closing { outcome: :finished, at: today } }
const dropped = Work { ..begun, closing: Closing { outcome: :dropped, at: today } }

// Ann leads the team "web", and Bo and Cy are on it. Its tasks' grace has just ended. Bo has used
// both of their sponsorships, on "search" and "export", and "logo" has lapsed.
fn sample_state() -> State {
  var db = State {}
  var team = Team(Settings { name: "Web", grace_days: 7, limit: 2 }, "ann")
  for id in ["bo", "cy"] { team.members.add(id) }
  renew_link_at(edit team, today - 24h * 7)
  db.teams.insert("web", Private("web", team))

  for id in ["search", "export", "logo"] {
    db.tasks.insert(("web", id), new_task("ann", today - 24h * 7))
  }

  for id in ["search", "export"] { edit_task(edit db, id, task => task.add_sponsor("bo")) }
  db.history.insert(("web", "logo", "1"), event_by("ann"))
  db
}

fn new_task(author_id: Str, added_at: Moment, grace_days: Int = 7) -> Private<Task> {
  Private("web", Task(Wording { title: "A task", notes: "" }, author_id, added_at, grace_days))
}

fn event_by(
  actor_id: Str,
  happening: Happening = :commented("Hello"),
  at: Moment = today,
) -> Private<Event> {
  Private("web", Event { actor_id, at, happening })
}

// ## Edits to it

fn edit_team(edit db: State, change: fn(edit Team)) {
  var team = copy opened(db.teams.get("web") else panic("the sample has it"))
  change(edit team)
  db.teams.put("web", Private("web", team))
}

fn renew_link_at(edit team: Team, now: Moment) {
  var tx = saved_state.fake_tx("ann", now)
  team.renew_link(edit tx)
}

fn take_off(edit team: Team, member_id: Str) {
  team.members.swap_remove(member_id)
  team.turn_off_link()
}

fn edit_task(edit db: State, id: Str, change: fn(edit Task)) {
  var task = copy opened(db.tasks.get(("web", id)) else panic("the sample has it"))
  change(edit task)
  db.tasks.put(("web", id), Private("web", task))
}

fn set_work(edit db: State, id: Str, work: Work) {
  edit_task(edit db, id, task => {
    for sponsor_id in task.sponsors() { task.freed.add(sponsor_id) }
    task.stage = :started(work)
  })
}

fn start_as_cy(edit db: State, id: Str) { set_work(edit db, id, begun) }

fn withdraw_bo(edit db: State, id: Str) {
  edit_task(edit db, id, task => task.remove_sponsor("bo", today))
}

fn remove_bo(edit db: State, withdrawn_from: [Str]) {
  edit_team(edit db, team => take_off(edit team, "bo"))
  for id in withdrawn_from { withdraw_bo(edit db, id) }
}

// ## Finding the rule that an edit breaks

// Returns the first rule that this edit would break, if any.
fn broken_by(actor: Str, role: Int = 0, make_edit: fn(edit State)) -> Rule? {
  broken_in(sample_state(), actor, role, make_edit)
}

fn broken_in(before: State, actor: Str, role: Int = 0, make_edit: fn(edit State)) -> Rule? {
  var after = copy before
  make_edit(edit after)
  record_changes(before, edit after, actor)
  broken_between(before, after, actor, role)
}

fn broken_between(before: State, after: State, actor: Str, role: Int = 0) -> Rule? {
  var tx = saved_state.fake_tx(actor, today, role)
  saved_state.run_rules(before, after, edit tx)
  sentence = (try tx.broken_rule).text()
  Rule.all.first_where(rule => rule.sentence == sentence) else panic("it's a limit on size")
}

// Each task that has changed gets a line, so that an edit needn't write its own history.
fn record_changes(before: State, edit after: State, actor: Str) {
  for key in after.tasks.all().keys() {
    if after.tasks.get(key) is some(row) and before.tasks.get(key) != row {
      deed = before.tasks.get(key).map(it => deed_between(opened(it), opened(row), actor))
      after.history.insert((key.0, key.1, "9"), event_by(actor, deed else :added))
    }
  }
}

fn deed_between(earlier: Task, task: Task, actor: Str) -> Happening {
  if task.wording.title != earlier.wording.title { return :renamed(earlier.wording.title) }
  if task.wording.notes != earlier.wording.notes { return :notes_replaced(earlier.wording.notes) }
  if earlier.ongoing() is some(work) and task.stage is :unstarted(_) {
    return :put_back(work.worker_id)
  }

  if earlier.stage is :started(_) and task.stage is :unstarted(_) { return :brought_back }

  lost = earlier.sponsors().keys().filter(id => not task.is_sponsored_by(id))
  match (earlier.status(today), task.status(today)) {
    (_, :finished) => :finished
    (_, :dropped) => :dropped
    (:finished | :dropped, _) => :reopened
    (:in_progress, _) if task.work()?.worker_id == earlier.work()?.worker_id => :checked_in
    (:in_progress, _) if is_on(task, actor) =>
      :taken_over(earlier.work()?.worker_id else panic("it's started"))
    (:in_progress, _) => :handed_over(task.work()?.worker_id else panic("it's started"))
    (_, :in_progress) => :started(lost.size)
    (:lapsed, _) => :revived
    _ if lost.has(actor) => :withdrew
    _ if lost.is_empty() => :sponsored
    else => :sponsor_left(lost[0])
  }
}

// Returns the rule that's broken if "logo" goes from `work` to being unstarted.
fn broken_by_return(actor: Str, work: Work, sponsors: [Text]) -> Rule? {
  var before = sample_state()
  set_work(edit before, "logo", work)
  broken_in(before, actor, db => edit_task(edit db, "logo", task => {
    task.stage = :unstarted(Set.of(sponsors))
    if work.closing is none { task.put_back_at = today }
  }))
}

// Returns the rule that's broken if the work on "search" goes from `earlier` to `later`.
fn broken_by_work(actor: Str, earlier: Work?, later: Work) -> Rule? {
  var before = sample_state()
  if earlier is some(work) { set_work(edit before, "search", work) }
  broken_in(before, actor, db => set_work(edit db, "search", later))
}

fn expect_only_lead_may(change: fn(edit Team)) {
  expect broken_by("ann", db => edit_team(edit db, change)) is none
  expect broken_by("bo", db => edit_team(edit db, change)) == Rule.lead_controls_team
}

// ## Deeds, for the tests of history

// Each is a task, and something that Bo can do to it.
const deeds: List<(Text, Happening)> = [
  ("new", :added),
  ("fresh", :renamed("A task")),
  ("fresh", :notes_replaced("")),
  ("fresh", :sponsored),
  ("logo", :revived),
  ("given_up", :brought_back),
  ("search", :withdrew),
  ("search", :started(1)),
  ("fresh", :started(0)),
  ("export", :handed_over("cy")),
  ("export", :checked_in),
  ("export", :finished),
  ("export", :dropped),
  ("done", :reopened),
  ("left", :taken_over("di")),
  ("left", :put_back("di")),
  ("export", :put_back("bo")),
]

const bos_work = Work { worker_id: "bo", started_at: today - 24h }

fn state_for_deeds() -> State {
  var db = sample_state()
  for id in ["fresh", "done", "given_up", "left"] {
    db.tasks.insert(("web", id), new_task("bo", today))
  }

  set_work(edit db, "export", bos_work)
  set_work(edit db, "done", finished)
  set_work(edit db, "given_up", dropped)
  set_work(edit db, "left", Work { ..bos_work, worker_id: "di" })
  db
}

fn do_as_bo(edit db: State, id: Str, deed: Happening) {
  match deed {
    :added => db.tasks.insert(("web", id), new_task("bo", today))
    :renamed(_) => edit_task(edit db, id, task => { task.wording.title = "Mine" })
    :notes_replaced(_) | :notes_edited =>
      edit_task(edit db, id, task => { task.wording.notes = "Mine" })
    :wording_replaced(_, _) | :rewritten(_) =>
      edit_task(edit db, id, task => { task.wording = Wording { title: "Mine", notes: "Mine" } })
    :sponsored | :revived | :brought_back => edit_task(edit db, id, task => task.add_sponsor("bo"))
    :withdrew | :sponsor_left(_) => withdraw_bo(edit db, id)
    :started(_) | :reopened => set_work(edit db, id, Work { ..begun, worker_id: "bo" })
    :handed_over(worker_id) =>
      set_work(edit db, id, Work { ..bos_work, worker_id, renewed_at: today })
    :checked_in | :taken_over(_) => set_work(edit db, id, Work { ..bos_work, renewed_at: today })
    :finished => set_work(edit db, id, Work { ..bos_work, closing: finished.closing })
    :dropped => set_work(edit db, id, Work { ..bos_work, closing: dropped.closing })
    :put_back(_) => edit_task(edit db, id, task => task.put_back(today))
    :commented(_) => {}
  }
}

// ## Names and text

test "only staff can set someone else's name" {
  expect broken_by("ann", db => db.names.put("ann", "Ann")) is none
  expect broken_by("bo", db => db.names.put("ann", "Ann")) == Rule.people_name_themselves
  expect broken_by("bo", Role.staff.rank(), db => db.names.put("ann", "Ann")) is none
}

test "no invisible title, comment or name is saved, but one that's there can stay" {
  rule = Rule.new_text_is_visible
  mark = "\u{200e}"
  var db = sample_state()
  expect broken_by("ann", it => it.names.put("ann", mark)) == rule
  expect broken_by("ann", it => edit_team(edit it, team => { team.settings.name = mark })) == rule
  expect broken_by("ann", it => edit_task(edit it, "logo", task => { task.wording.title = mark }))
    == rule
  expect broken_by(
    "ann",
    it => it.history.put(("web", "logo", "2"), event_by("ann", :commented(mark))),
  ) == rule

  edit_team(edit db, team => { team.settings.name = mark })
  edit_task(edit db, "logo", task => { task.wording.title = mark })
  expect broken_in(db, "ann", it => {
    edit_team(edit it, team => { team.settings.limit = 5 })
    edit_task(edit it, "logo", task => { task.wording.notes = "Why" })
  }) is none
}

// ## Teams

test "only the lead changes the settings or removes someone" {
  expect_only_lead_may(team => { team.settings.grace_days = 30 })
  expect_only_lead_may(team => { team.settings.limit = 10 })
  expect_only_lead_may(team => take_off(edit team, "cy"))
}

test "people join and leave by themselves, and no team is removed" {
  expect broken_by("di", db => edit_team(edit db, team => { team.members.add("di") })) is none
  expect broken_by("ann", db => edit_team(edit db, team => { team.members.add("di") })) is not none
  expect broken_by("cy", db => edit_team(edit db, team => take_off(edit team, "cy"))) is none
  expect broken_by("ann", db => db.teams.remove("web")) is not none
}

test "while nobody is disabled, only the lead passes it on" {
  rule = Rule.lead_is_passed_or_taken
  (actor, expected) = each(("ann", none), ("bo", some(rule)), ("cy", some(rule)))
  expect broken_by(actor, db => edit_team(edit db, team => { team.lead_id = "bo" })) == expected
}

test "the lead isn't passed to a disabled account, and a member takes it only from one" {
  before = sample_state()
  (actor, successor) = (each("ann", "bo", "cy", "di"), each("bo", "di"))
  (disabled, is_link_on) = (each("", "ann", "bo", "cy"), each(false, true))
  if actor == disabled { return }

  var after = copy before
  edit_team(edit after, team => {
    team.members.add(successor)
    team.lead_id = successor
    if not is_link_on { team.turn_off_link() }
  })

  is_kept = lead_is_passed_or_taken(before, after, actor, id => id == disabled)
    and lead_controls_link(before, after, actor)
  expect is_kept
    == ((actor, successor, disabled, is_link_on) is ("ann", "bo", "" | "cy", _)
      | ("bo", "bo", "ann", false))
}

test "only the lead replaces the link or turns it off, and nobody goes while it stays on" {
  rule = Rule.lead_controls_link
  (actor, expected) = each(("ann", none), ("bo", some(rule)), ("di", some(rule)))
  expect broken_by(actor, db => edit_team(edit db, team => renew_link_at(edit team, today)))
    == expected
  expect broken_by(actor, db => edit_team(edit db, team => team.turn_off_link())) == expected
  for remover in ["ann", "cy"] {
    expect broken_by(remover, db => edit_team(edit db, team => { team.members.swap_remove("cy") }))
      == rule
    expect broken_by(remover, db => edit_team(edit db, team => {
      team.members.swap_remove("cy")
      renew_link_at(edit team, today)
    })) == rule
  }
}

test "nobody joins a team that has no link, even by making one" {
  var closed = sample_state()
  edit_team(edit closed, team => team.turn_off_link())
  expect broken_in(closed, "di", db => edit_team(edit db, team => { team.members.add("di") }))
    == Rule.joining_takes_a_link
  expect broken_in(closed, "di", db => edit_team(edit db, team => {
    renew_link_at(edit team, today)
    team.members.add("di")
  })) is not none
}

// ## Tasks

test "only teammates change a team's tasks" {
  expect broken_by("di", db => edit_task(edit db, "logo", task => { task.wording.title = "Mine" }))
    == Rule.only_teammates_change_tasks
}

test "a task gets the team's grace period, keeps it, and is never deleted" {
  rule = Rule.grace_is_fixed
  expect broken_by("bo", db => db.tasks.put(("web", "new"), new_task("bo", today))) is none
  expect broken_by("bo", db => db.tasks.put(("web", "new"), new_task("cy", today))) == rule
  expect broken_by("bo", db => db.tasks.put(("web", "new"), new_task("bo", today, 8))) == rule
  expect broken_by("ann", db => edit_task(edit db, "logo", task => { task.grace_ends += 1h }))
    == rule
  expect broken_by("ann", db => db.tasks.remove(("web", "logo"))) is not none
}

test "only its author or the lead rewords a task" {
  rule = Rule.author_or_lead_rewords
  var before = sample_state()
  before.tasks.put(("web", "logo"), new_task("bo", today))
  (actor, expected) = each(("ann", none), ("bo", none), ("cy", some(rule)))
  wording = each(Wording { title: "Mine", notes: "" }, Wording { title: "A task", notes: "Mine" })
  expect broken_in(before, actor, db => edit_task(edit db, "logo", task => {
    task.wording = wording
  })) == expected
}

test "only a live task is started" {
  expect broken_by("cy", db => start_as_cy(edit db, "search")) is none
  expect broken_by("cy", db => start_as_cy(edit db, "logo")) == Rule.only_live_tasks_start
}

test "a started task is put back with no sponsors, or if dropped takes the actor's own free one" {
  rule = Rule.tasks_return_in_two_ways
  expect broken_by_return("cy", begun, []) is none
  expect broken_by_return("cy", begun, ["bo"]) == rule
  expect broken_by_return("cy", finished, []) == rule
  expect broken_by_return("cy", dropped, ["cy"]) is none
  expect broken_by_return("cy", begun, ["cy"]) == rule
  expect broken_by_return("cy", finished, ["cy"]) == rule
  expect broken_by_return("ann", dropped, []) == rule
  expect broken_by_return("ann", dropped, ["cy"]) == rule
  expect broken_by_return("ann", dropped, ["ann", "cy"]) == Rule.people_sponsor_as_themselves
  expect broken_by_return("bo", dropped, ["bo"]) == Rule.new_sponsorships_fit
}

// ## Work

test "only its worker or the lead closes a task, or hands it to a teammate, while it's active" {
  rule = Rule.others_take_only_stalled_work
  for later in [finished, dropped, Work { ..begun, worker_id: "bo" }] {
    expect broken_by_work("ann", begun, later) is none
    expect broken_by_work("cy", begun, later) is none
    expect broken_by_work("bo", begun, later) == rule
  }

  expect broken_by_work("ann", begun, Work { ..begun, worker_id: "di" }) == rule
}

test "only its worker or the lead puts back a task, unless it's stalled" {
  rule = Rule.others_take_only_stalled_work
  expect broken_by_return("ann", begun, []) is none
  expect broken_by_return("bo", Work { ..begun, started_at: today - 24h * 14 + 1ms }, []) == rule
  expect broken_by_return("bo", Work { ..begun, started_at: today - 24h * 14 }, []) is none
  expect broken_by_return("bo", Work { ..begun, worker_id: "di" }, []) is none
}

test "any member can take over a stalled task, but not close it or hand it to someone else" {
  rule = Rule.others_take_only_stalled_work
  (work, expected) = each<(Work, Rule?)>(
    (Work { ..begun, started_at: today - 24h * 14 + 1ms }, some(rule)),
    (Work { ..begun, started_at: today - 24h * 14 }, none),
    (Work { ..begun, started_at: today - 24h * 14, renewed_at: today - 1ms }, some(rule)),
    (Work { ..begun, worker_id: "di" }, none),
  )
  taken = Work { ..work, worker_id: "bo", renewed_at: today }
  expect broken_by_work("bo", work, taken) == expected
  expect broken_by_work("bo", work, Work { ..taken, worker_id: "ann" }) == rule
  expect broken_by_work("bo", work, Work { ..taken, closing: dropped.closing }) == rule
  expect broken_by_work("bo", work, Work { ..work, closing: dropped.closing }) == rule
}

test "whoever starts or reopens a task is its worker, and closed work isn't altered" {
  rule = Rule.people_take_up_work_themselves
  expect broken_by_work("ann", none, begun) == rule
  expect broken_by_work("cy", none, finished) == rule
  expect broken_by_work("bo", finished, Work { ..begun, worker_id: "bo" }) is none
  expect broken_by_work("bo", finished, begun) == rule
  expect broken_by_work(each("ann", "cy"), finished, dropped) == rule
}

test "a task isn't handed to a disabled account, but can be handed on from one" {
  var before = sample_state()
  set_work(edit before, "search", begun)
  var after = copy before
  set_work(edit after, "search", Work { ..begun, worker_id: "bo" })
  disabled = each("", "bo", "cy")
  expect work_goes_to_enabled_accounts(before, after, "ann", id => id == disabled)
    == (disabled != "bo")
}

test "nobody gains a task in progress beyond the work limit, but they keep what they have" {
  rule = Rule.new_work_fits
  (work_limit, expected) = each<(WorkLimit, Rule?)>((1, some(rule)), (2, some(rule)), (3, none))
  var before = sample_state()
  edit_team(edit before, team => { team.settings.work_limit = work_limit })
  for id in ["export", "logo"] { set_work(edit before, id, begun) }
  expect broken_in(before, "cy", db => set_work(edit db, "logo", finished)) is none
  expect broken_in(before, "ann", db => edit_task(edit db, "logo", task => {
    task.wording.title = "Mine"
  })) is none

  expect broken_in(before, "cy", db => start_as_cy(edit db, "search")) == expected

  // A reopening, a handover and a takeover.
  for (actor, earlier) in [
    ("cy", finished),
    ("ann", Work { ..begun, worker_id: "bo" }),
    ("cy", Work { ..begun, worker_id: "di" }),
  ] {
    set_work(edit before, "search", earlier)
    expect broken_in(before, actor, db => set_work(edit db, "search", begun)) == expected
  }
}

// ## Times

test "a task has the times at which it was added, last started or reopened, and closed" {
  rule = Rule.times_are_true
  yesterday = today - 24h
  expect broken_by("bo", db => db.tasks.put(("web", "new"), new_task("bo", yesterday, 8))) == rule
  expect broken_by("ann", db => edit_task(edit db, "logo", task => { task.added_at = today }))
    == rule

  older = Work { ..begun, started_at: yesterday }
  closed = Work { ..older, closing: finished.closing }
  backdated = Work { ..older, closing: Closing { outcome: :finished, at: yesterday } }
  expect broken_by_work("cy", none, older) == rule
  expect broken_by_work("cy", backdated, begun) is none
  expect broken_by_work("cy", backdated, older) == rule
  expect broken_by_work("cy", older, Work { ..older, worker_id: "bo", renewed_at: today }) is none
  expect broken_by_work("cy", older, Work { ..begun, worker_id: "bo" }) == rule
  expect broken_by_work("cy", older, closed) is none
  expect broken_by_work("cy", older, backdated) == rule
  expect broken_by_work("cy", older, finished) == rule
}

test "a task has the time at which it was last put back" {
  rule = Rule.putting_back_is_dated
  var before = sample_state()
  set_work(edit before, "logo", begun)
  expect broken_in(
    before,
    "cy",
    db => edit_task(edit db, "logo", task => task.put_back(today - 1ms)),
  ) == rule
  expect broken_by("cy", db => edit_task(edit db, "logo", task => {
    task.add_sponsor("cy")
    task.put_back_at = today
  })) == rule
}

test "work is quiet since it was started, changed hands or had its own worker's check-in" {
  rule = Rule.quiet_time_is_true
  older = Work { ..begun, started_at: today - 24h }
  expect broken_by_work("cy", older, Work { ..older, renewed_at: today }) is none
  expect broken_by_work("cy", older, Work { ..older, worker_id: "bo" }) == rule
  expect broken_by_work("cy", none, Work { ..begun, renewed_at: today + 24h }) == rule
  expect broken_by_work("cy", finished, Work { ..begun, renewed_at: today - 24h }) == rule

  // A false check-in breaks this rule first, and its line of history is untrue as well.
  for (actor, earlier, later) in [
    ("ann", older, Work { ..older, renewed_at: today }),
    ("cy", older, Work { ..older, renewed_at: today + 1ms }),
    ("ann", Work { ..older, renewed_at: today }, older),
  ] {
    var before = sample_state(), after = sample_state()
    set_work(edit before, "search", earlier)
    set_work(edit after, "search", later)
    record_changes(before, edit after, actor)
    expect broken_between(before, after, actor) == rule
    expect not history_is_true(before, after, today)
  }
}

// ## Sponsorships

test "people sponsor in their own name, and within their limit" {
  expect broken_by("cy", db => edit_task(edit db, "logo", task => task.add_sponsor("cy"))) is none
  expect broken_by("ann", db => edit_task(edit db, "logo", task => task.add_sponsor("cy")))
    == Rule.people_sponsor_as_themselves
  expect broken_by("bo", db => edit_task(edit db, "logo", task => task.add_sponsor("bo")))
    == Rule.new_sponsorships_fit
}

test "a limit isn't lowered below what someone holds" {
  expect broken_by("ann", db => edit_team(edit db, team => { team.settings.limit = 1 }))
    == Rule.new_limit_fits
}

test "nobody withdraws someone else's sponsorship, not even the lead" {
  expect broken_by("bo", db => withdraw_bo(edit db, "search")) is none
  expect broken_by(each("ann", "cy"), db => withdraw_bo(edit db, "search")) == Rule.support_stays
}

test "someone who leaves a team keeps no sponsorships in it" {
  expect broken_by("ann", db => remove_bo(edit db, ["search", "export"])) is none
  expect broken_by("ann", db => remove_bo(edit db, ["search"])) == Rule.leavers_hold_nothing
}

test "a task remembers just those whose sponsorships its starts have freed" {
  rule = Rule.freed_sponsors_are_remembered
  var before = sample_state()
  edit_task(edit before, "search", task => { task.freed.add("ann") })
  (freed, expected) = each<(List<Text>, Rule?)>(
    (["ann", "bo"], none),
    (["ann"], some(rule)),
    (["bo"], some(rule)),
    (["ann", "bo", "cy"], some(rule)),
  )
  expect broken_in(before, "cy", db => edit_task(edit db, "search", task => {
    (task.stage, task.freed) = (:started(begun), Set.of(freed))
  })) == expected

  expect broken_by("bo", db => edit_task(edit db, "search", task => {
    task.remove_sponsor("bo", today)
    task.freed.add("bo")
  })) == rule
}

// ## History

test "history is only added to, by teammates and in their own name" {
  expect broken_by("bo", db => db.history.put(("web", "logo", "2"), event_by("bo"))) is none
  expect broken_by("bo", db => db.history.put(("web", "logo", "2"), event_by("cy"))) is not none
  expect broken_by("di", db => db.history.put(("web", "logo", "2"), event_by("di"))) is not none
  expect broken_by("bo", db => db.history.put(("web", "logo", "1"), event_by("bo"))) is not none
  expect broken_by("ann", db => db.history.remove(("web", "logo", "1"))) is not none
}

test "a change to a task needs a line in its history, and not one for some other change" {
  before = state_for_deeds()
  (id, deed) = deeds[each(0..deeds.size)]
  var after = copy before
  do_as_bo(edit after, id, deed)
  expect broken_between(before, after, "bo") == Rule.changes_are_recorded

  for (_, line) in deeds {
    after.history.put(("web", id, "2"), event_by("bo", line))
    expect broken_between(before, after, "bo")
      == if line == deed { none } else { some(:history_is_true) }
  }
}

test "a task is called rewritten only if its title and its notes have both changed" {
  before = state_for_deeds()
  line = Happening.wording_replaced("A task", "")
  deed = each(copy line, :renamed("A task"), :notes_replaced(""))
  var after = copy before
  do_as_bo(edit after, "fresh", deed)
  after.history.put(("web", "fresh", "2"), event_by("bo", line))
  expect broken_between(before, after, "bo")
    == if line == deed { none } else { some(:history_is_true) }
}

test "a line for a change of notes has to keep the old ones, whole" {
  var before = state_for_deeds()
  edit_task(edit before, "fresh", task => { task.wording.notes = "CSV, with dates" })
  (line, expected) = each<(Happening, Rule?)>(
    (:notes_replaced("CSV, with dates"), none),
    (:notes_replaced("CSV"), some(:history_is_true)),
    (:notes_edited, some(:history_is_true)),
    (:wording_replaced("A task", "CSV, with dates"), none),
    (:wording_replaced("A task", "CSV"), some(:history_is_true)),
    (:wording_replaced("A", "CSV, with dates"), some(:history_is_true)),
    (:rewritten("A task"), some(:history_is_true)),
  )
  var after = copy before
  do_as_bo(edit after, "fresh", line)
  after.history.put(("web", "fresh", "2"), event_by("bo", line))
  expect broken_between(before, after, "bo") == expected
}

test "a task that hasn't changed gets no line but a comment" {
  for (id, deed) in deeds + [("export", :handed_over("bo"))] {
    line = event_by("bo", deed)
    expect broken_in(state_for_deeds(), "bo", db => db.history.put(("web", id, "2"), line))
      == Rule.history_is_true
  }
}

test "a takeover's line names the former worker, and doesn't pass for a handover" {
  before = state_for_deeds()
  var after = copy before
  do_as_bo(edit after, "left", :taken_over("di"))
  line = each(Happening.taken_over("cy"), :taken_over("bo"), :handed_over("bo"))
  after.history.put(("web", "left", "2"), event_by("bo", line))
  expect broken_between(before, after, "bo") == Rule.history_is_true
}

test "a worker may check in twice at the same moment" {
  var before = state_for_deeds()
  do_as_bo(edit before, "export", :checked_in)
  line = event_by("bo", :checked_in)
  expect broken_in(before, "bo", db => db.history.put(("web", "export", "2"), line)) is none
}

test "no line is backdated, is about a missing task, or names a sponsor who's still there" {
  for (id, line) in [
    ("logo", event_by("bo", at: today - 1ms)),
    ("missing", event_by("bo")),
    ("search", event_by("bo", :sponsor_left("bo"))),
  ] {
    expect broken_by("bo", db => db.history.put(("web", id, "2"), line)) == Rule.history_is_true
  }
}

test "a withdrawal isn't recorded as leaving the team" {
  expect broken_by("bo", db => {
    withdraw_bo(edit db, "search")
    db.history.put(("web", "search", "2"), event_by("bo", :sponsor_left("bo")))
  }) == Rule.history_is_true
}

test "a change isn't passed off as a comment, or hidden behind another change" {
  rule = Rule.history_is_whole
  before = state_for_deeds()
  (id, deed) = deeds[each(1..deeds.size)]
  var after = copy before
  do_as_bo(edit after, id, deed)
  after.history.put(("web", id, "2"), event_by("bo"))
  expect broken_between(before, after, "bo") == rule

  // Bo may reword only this task.
  if id == "fresh" {
    do_as_bo(
      edit after,
      id,
      if deed is :notes_replaced(_) { :renamed("") } else { :notes_replaced("") },
    )
    after.history.put(("web", id, "2"), event_by("bo", deed))
    expect broken_between(before, after, "bo") == rule
  }
}

// ## Rows that another release saved

test "a start refuses saved rows in which a sponsor is off the team, or over its limit" {
  var db = sample_state()
  expect all_sponsorships_fit(db)
  edit_task(edit db, "logo", task => task.add_sponsor(each("di", "bo")))
  expect not all_sponsorships_fit(db)
}
