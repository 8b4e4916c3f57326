// These tests break each rule in `State.rules` on purpose. The mutations never do, so nothing else
// would notice if a rule were weakened or removed.
import server/saved_state
import ./roles { Role }
import ./event { Happening }
import ./task { Closing, Task, Wording, Work }
import ./team { Settings, Team, WorkLimit }

const today = Moment.epoch() + 24h * 100

fn new_task(author_id: Str, added_at: Moment, grace_days: Int = 7) -> Private<Task> {
  Private("web", Task(Wording { title: "A task", notes: "" }, author_id, added_at, grace_days))
}

// Ann leads the team "web", and Bo and Cy are on it. Its tasks' grace has just ended. Bo has used
// both of their sponsorships, on "search" and "export", and "logo" has lapsed.
fn sample_state() -> State {
  var db = State {}
  var team = Team(Settings { name: "Web", grace_days: 7, limit: 2 }, "ann")
  for id in ["bo", "cy"] { team.members.add(id) }
  renew_link_at(edit team, today - 24h * 7)
  db.teams.insert("web", Private("web", team))

  for id in ["search", "export", "logo"] {
    db.tasks.insert(("web", id), new_task("ann", today - 24h * 7))
  }

  for id in ["search", "export"] { edit_task(edit db, id, task => task.add_sponsor("bo")) }
  db.history.insert(("web", "logo", "1"), event_by("ann"))
  db
}

fn renew_link_at(edit team: Team, now: Moment) {
  var tx = saved_state.fake_tx("ann", now)
  team.renew_link(edit tx)
}

fn event_by(
  actor_id: Str,
  happening: Happening = :commented("Hello"),
  at: Moment = today,
) -> Private<Event> {
  Private("web", Event { actor_id, at, happening })
}

// Returns the name of the rule that this edit would break, if any.
fn broken_by(actor: Str, role: Int = 0, make_edit: fn(edit State)) -> Text? {
  broken_in(sample_state(), actor, role, make_edit)
}

fn broken_in(before: State, actor: Str, role: Int = 0, make_edit: fn(edit State)) -> Text? {
  var after = copy before
  make_edit(edit after)

  // Each task that has changed gets a line, so that the edit needn't write its own history.
  for key in after.tasks.all().keys() {
    if after.tasks.get(key) is some(row) and before.tasks.get(key) != row {
      deed = before.tasks.get(key).map(it => deed_between(opened(it), opened(row), actor))
      after.history.insert((key.0, key.1, "9"), event_by(actor, deed else :added))
    }
  }

  broken_between(before, after, actor, role)
}

fn deed_between(earlier: Task, task: Task, actor: Str) -> Happening {
  if task.wording.title != earlier.wording.title { return :renamed(earlier.wording.title) }
  if task.wording.notes != earlier.wording.notes { return :notes_replaced(earlier.wording.notes) }
  if earlier.ongoing() is some(work) and task.stage is :unstarted(_) {
    return :put_back(work.worker_id)
  }

  if earlier.stage is :started(_) and task.stage is :unstarted(_) { return :brought_back }

  lost = earlier.sponsors().keys().filter(id => not task.is_sponsored_by(id))
  match (earlier.status(today), task.status(today)) {
    (_, :finished) => :finished
    (_, :dropped) => :dropped
    (:finished | :dropped, _) => :reopened
    (:in_progress, _) if task.work()?.worker_id == earlier.work()?.worker_id => :checked_in
    (:in_progress, _) if is_on(task, actor) =>
      :taken_over(earlier.work()?.worker_id else panic("it's started"))
    (:in_progress, _) => :handed_over(task.work()?.worker_id else panic("it's started"))
    (_, :in_progress) => :started(lost.size)
    (:lapsed, _) => :revived
    _ if lost.has(actor) => :withdrew
    _ if lost.is_empty() => :sponsored
    else => :sponsor_left(lost[0])
  }
}

fn broken_between(before: State, after: State, actor: Str, role: Int = 0) -> Text? {
  var tx = saved_state.fake_tx(actor, today, role)
  saved_state.run_rules(before, after, edit tx)
  tx.broken_rule.map(rule => "{rule.text()}")
}

fn edit_team(edit db: State, change: fn(edit Team)) {
  var team = copy opened(db.teams.get("web") else panic("the sample has it"))
  change(edit team)
  db.teams.put("web", Private("web", team))
}

fn edit_task(edit db: State, id: Str, change: fn(edit Task)) {
  var task = copy opened(db.tasks.get(("web", id)) else panic("the sample has it"))
  change(edit task)
  db.tasks.put(("web", id), Private("web", task))
}

test "only staff can set someone else's name" {
  expect broken_by("ann", db => db.names.put("ann", "Ann")) is none
  expect broken_by("bo", db => db.names.put("ann", "Ann")) is not none
  expect broken_by("bo", Role.staff.rank(), db => db.names.put("ann", "Ann")) is none
}

fn expect_only_lead_may(change: fn(edit Team)) {
  expect broken_by("ann", db => edit_team(edit db, change)) is none
  expect broken_by("bo", db => edit_team(edit db, change))
    == "only its lead changes a team, though anyone may join or leave"
}

test "only the lead changes the settings or removes someone" {
  expect_only_lead_may(team => { team.settings.grace_days = 30 })
  expect_only_lead_may(team => { team.settings.limit = 10 })
  expect_only_lead_may(team => take_off(edit team, "cy"))
}

test "while nobody is disabled, only the lead passes it on" {
  rule = "the lead is passed to a member who isn't disabled, or taken from one who is"
  (actor, expected) = each(("ann", none), ("bo", some(rule)), ("cy", some(rule)))
  expect broken_by(actor, db => edit_team(edit db, team => { team.lead_id = "bo" })) == expected
}

test "the lead isn't passed to a disabled account, and a member takes it only from one" {
  before = sample_state()
  (actor, successor) = (each("ann", "bo", "cy", "di"), each("bo", "di"))
  (disabled, is_link_on) = (each("", "ann", "bo", "cy"), each(false, true))
  if actor == disabled { return }

  var after = copy before
  edit_team(edit after, team => {
    team.members.add(successor)
    team.lead_id = successor
    if not is_link_on { team.turn_off_link() }
  })

  is_kept = lead_is_passed_or_taken(before, after, actor, id => id == disabled)
    and lead_controls_link(before, after, actor)
  expect is_kept
    == ((actor, successor, disabled, is_link_on) is ("ann", "bo", "" | "cy", _)
      | ("bo", "bo", "ann", false))
}

fn take_off(edit team: Team, member_id: Str) {
  team.members.swap_remove(member_id)
  team.turn_off_link()
}

test "only the lead replaces the link or turns it off, and nobody goes while it stays on" {
  rule = "only its lead changes a team's link, but it goes off if someone goes or the lead is taken"
  (actor, expected) = each(("ann", none), ("bo", some(rule)), ("di", some(rule)))
  expect broken_by(actor, db => edit_team(edit db, team => renew_link_at(edit team, today)))
    == expected
  expect broken_by(actor, db => edit_team(edit db, team => team.turn_off_link())) == expected
  for remover in ["ann", "cy"] {
    expect broken_by(remover, db => edit_team(edit db, team => { team.members.swap_remove("cy") }))
      == rule
    expect broken_by(remover, db => edit_team(edit db, team => {
      team.members.swap_remove("cy")
      renew_link_at(edit team, today)
    })) == rule
  }
}

test "nobody joins a team that has no link, even by making one" {
  var closed = sample_state()
  edit_team(edit closed, team => team.turn_off_link())
  expect broken_in(closed, "di", db => edit_team(edit db, team => { team.members.add("di") }))
    == "nobody joins a team that has no link"
  expect broken_in(closed, "di", db => edit_team(edit db, team => {
    renew_link_at(edit team, today)
    team.members.add("di")
  })) is not none
}

test "people join and leave by themselves, and no team is removed" {
  expect broken_by("di", db => edit_team(edit db, team => { team.members.add("di") })) is none
  expect broken_by("ann", db => edit_team(edit db, team => { team.members.add("di") })) is not none
  expect broken_by("cy", db => edit_team(edit db, team => take_off(edit team, "cy"))) is none
  expect broken_by("ann", db => db.teams.remove("web")) is not none
}

test "only teammates change a team's tasks" {
  expect broken_by("di", db => edit_task(edit db, "logo", task => { task.wording.title = "Mine" }))
    == "only teammates change a team's tasks"
}

test "a task gets the team's grace period, keeps it, and is never deleted" {
  rule = "a task keeps its author and its grace period, and is never deleted"
  expect broken_by("bo", db => db.tasks.put(("web", "new"), new_task("bo", today))) is none
  expect broken_by("bo", db => db.tasks.put(("web", "new"), new_task("cy", today))) == rule
  expect broken_by("bo", db => db.tasks.put(("web", "new"), new_task("bo", today, 8))) == rule
  expect broken_by("ann", db => edit_task(edit db, "logo", task => { task.grace_ends += 1h }))
    == rule
  expect broken_by("ann", db => db.tasks.remove(("web", "logo"))) is not none
}

fn start_as_cy(edit db: State, id: Str) { set_work(edit db, id, begun) }

test "only a live task is started" {
  expect broken_by("cy", db => start_as_cy(edit db, "search")) is none
  expect broken_by("cy", db => start_as_cy(edit db, "logo")) == "only a live task is started"
}

// Returns the rule that's broken if "logo" goes from `work` to being unstarted.
fn broken_by_return(actor: Str, work: Work, sponsors: [Text]) -> Text? {
  var before = sample_state()
  set_work(edit before, "logo", work)
  broken_in(before, actor, db => edit_task(edit db, "logo", task => {
    task.stage = :unstarted(Set.of(sponsors))
    if work.closing is none { task.put_back_at = today }
  }))
}

test "a started task is put back with no sponsors, or if dropped takes the actor's own free one" {
  rule = "a started task is put back with no sponsors, or goes back once it's dropped and sponsored"
  expect broken_by_return("cy", begun, []) is none
  expect broken_by_return("cy", begun, ["bo"]) == rule
  expect broken_by_return("cy", finished, []) == rule
  expect broken_by_return("cy", dropped, ["cy"]) is none
  expect broken_by_return("cy", begun, ["cy"]) == rule
  expect broken_by_return("cy", finished, ["cy"]) == rule
  expect broken_by_return("ann", dropped, []) == rule
  expect broken_by_return("ann", dropped, ["cy"]) == rule
  expect broken_by_return("ann", dropped, ["ann", "cy"])
    == "nobody sponsors a task in someone else's name"
  expect broken_by_return("bo", dropped, ["bo"]) == "nobody sponsors more tasks than their limit"
}

test "only its worker or the lead puts back a task, unless it's stalled" {
  rule =
    "only its worker or the lead closes a task, or takes it from its worker unless it's stalled"
  expect broken_by_return("ann", begun, []) is none
  expect broken_by_return("bo", Work { ..begun, started_at: today - 24h * 14 + 1ms }, []) == rule
  expect broken_by_return("bo", Work { ..begun, started_at: today - 24h * 14 }, []) is none
  expect broken_by_return("bo", Work { ..begun, worker_id: "di" }, []) is none
}

test "a task has the time at which it was last put back" {
  rule = "a task has the time at which it was last put back"
  var before = sample_state()
  set_work(edit before, "logo", begun)
  expect broken_in(
    before,
    "cy",
    db => edit_task(edit db, "logo", task => task.put_back(today - 1ms)),
  ) == rule
  expect broken_by("cy", db => edit_task(edit db, "logo", task => {
    task.add_sponsor("cy")
    task.put_back_at = today
  })) == rule
}

test "only its author or the lead rewords a task" {
  rule = "only its author or the lead rewords a task"
  var before = sample_state()
  before.tasks.put(("web", "logo"), new_task("bo", today))
  (actor, expected) = each(("ann", none), ("bo", none), ("cy", some(rule)))
  wording = each(Wording { title: "Mine", notes: "" }, Wording { title: "A task", notes: "Mine" })
  expect broken_in(before, actor, db => edit_task(edit db, "logo", task => {
    task.wording = wording
  })) == expected
}

const begun = Work { worker_id: "cy", started_at: today }
const finished = Work { ..begun, closing: Closing { outcome: :finished, at: today } }
const dropped = Work { ..begun, closing: Closing { outcome: :dropped, at: today } }

// Returns the rule that's broken if the work on "search" goes from `earlier` to `later`.
fn broken_by_work(actor: Str, earlier: Work?, later: Work) -> Text? {
  var before = sample_state()
  if earlier is some(work) { set_work(edit before, "search", work) }
  broken_in(before, actor, db => set_work(edit db, "search", later))
}

fn set_work(edit db: State, id: Str, work: Work) {
  edit_task(edit db, id, task => {
    for sponsor_id in task.sponsors() { task.freed.add(sponsor_id) }
    task.stage = :started(work)
  })
}

test "only its worker or the lead closes a task, or hands it to a teammate, while it's active" {
  rule =
    "only its worker or the lead closes a task, or takes it from its worker unless it's stalled"
  for later in [finished, dropped, Work { ..begun, worker_id: "bo" }] {
    expect broken_by_work("ann", begun, later) is none
    expect broken_by_work("cy", begun, later) is none
    expect broken_by_work("bo", begun, later) == rule
  }

  expect broken_by_work("ann", begun, Work { ..begun, worker_id: "di" }) == rule
}

test "any member can take over a stalled task, but not close it or hand it to someone else" {
  rule =
    "only its worker or the lead closes a task, or takes it from its worker unless it's stalled"
  (work, expected) = each<(Work, Text?)>(
    (Work { ..begun, started_at: today - 24h * 14 + 1ms }, some(rule)),
    (Work { ..begun, started_at: today - 24h * 14 }, none),
    (Work { ..begun, started_at: today - 24h * 14, renewed_at: today - 1ms }, some(rule)),
    (Work { ..begun, worker_id: "di" }, none),
  )
  taken = Work { ..work, worker_id: "bo", renewed_at: today }
  expect broken_by_work("bo", work, taken) == expected
  expect broken_by_work("bo", work, Work { ..taken, worker_id: "ann" }) == rule
  expect broken_by_work("bo", work, Work { ..taken, closing: dropped.closing }) == rule
  expect broken_by_work("bo", work, Work { ..work, closing: dropped.closing }) == rule
}

test "whoever starts or reopens a task is its worker, and closed work isn't altered" {
  rule = "whoever starts or reopens a task is its worker, and closed work isn't altered"
  expect broken_by_work("ann", none, begun) == rule
  expect broken_by_work("cy", none, finished) == rule
  expect broken_by_work("bo", finished, Work { ..begun, worker_id: "bo" }) is none
  expect broken_by_work("bo", finished, begun) == rule
  expect broken_by_work(each("ann", "cy"), finished, dropped) == rule
}

test "nobody gains a task in progress beyond the work limit, but they keep what they have" {
  rule = "nobody gains a task in progress beyond the work limit"
  (work_limit, expected) = each<(WorkLimit, Text?)>((1, some(rule)), (2, some(rule)), (3, none))
  var before = sample_state()
  edit_team(edit before, team => { team.settings.work_limit = work_limit })
  for id in ["export", "logo"] { set_work(edit before, id, begun) }
  expect broken_in(before, "cy", db => set_work(edit db, "logo", finished)) is none
  expect broken_in(before, "ann", db => edit_task(edit db, "logo", task => {
    task.wording.title = "Mine"
  })) is none

  expect broken_in(before, "cy", db => start_as_cy(edit db, "search")) == expected

  // A reopening, a handover and a takeover.
  for (actor, earlier) in [
    ("cy", finished),
    ("ann", Work { ..begun, worker_id: "bo" }),
    ("cy", Work { ..begun, worker_id: "di" }),
  ] {
    set_work(edit before, "search", earlier)
    expect broken_in(before, actor, db => set_work(edit db, "search", begun)) == expected
  }
}

test "a task isn't handed to a disabled account, but can be handed on from one" {
  var before = sample_state()
  set_work(edit before, "search", begun)
  var after = copy before
  set_work(edit after, "search", Work { ..begun, worker_id: "bo" })
  disabled = each("", "bo", "cy")
  expect work_goes_to_enabled_accounts(before, after, "ann", id => id == disabled)
    == (disabled != "bo")
}

test "a task has the times at which it was added, last started or reopened, and closed" {
  rule = "a task has the times at which it was added, last started or reopened, and closed"
  yesterday = today - 24h
  expect broken_by("bo", db => db.tasks.put(("web", "new"), new_task("bo", yesterday, 8))) == rule
  expect broken_by("ann", db => edit_task(edit db, "logo", task => { task.added_at = today }))
    == rule

  older = Work { ..begun, started_at: yesterday }
  closed = Work { ..older, closing: finished.closing }
  backdated = Work { ..older, closing: Closing { outcome: :finished, at: yesterday } }
  expect broken_by_work("cy", none, older) == rule
  expect broken_by_work("cy", backdated, begun) is none
  expect broken_by_work("cy", backdated, older) == rule
  expect broken_by_work("cy", older, Work { ..older, worker_id: "bo", renewed_at: today }) is none
  expect broken_by_work("cy", older, Work { ..begun, worker_id: "bo" }) == rule
  expect broken_by_work("cy", older, closed) is none
  expect broken_by_work("cy", older, backdated) == rule
  expect broken_by_work("cy", older, finished) == rule
}

test "work is quiet since it was started, changed hands or had its own worker's check-in" {
  rule = "work is quiet since it was started, changed hands or had its own worker's check-in"
  older = Work { ..begun, started_at: today - 24h }
  expect broken_by_work("cy", older, Work { ..older, renewed_at: today }) is none
  expect broken_by_work("cy", older, Work { ..older, worker_id: "bo" }) == rule
  expect broken_by_work("cy", none, Work { ..begun, renewed_at: today + 24h }) == rule
  expect broken_by_work("cy", finished, Work { ..begun, renewed_at: today - 24h }) == rule

  // A false check-in breaks this rule too, but its line of history is tested first.
  for (actor, earlier, later) in [
    ("ann", older, Work { ..older, renewed_at: today }),
    ("cy", older, Work { ..older, renewed_at: today + 1ms }),
    ("ann", Work { ..older, renewed_at: today }, older),
  ] {
    var before = sample_state(), after = sample_state()
    set_work(edit before, "search", earlier)
    set_work(edit after, "search", later)
    expect broken_by_work(actor, earlier, later) == untrue
    expect not quiet_time_is_true(before, after, actor, today)
  }
}

test "people sponsor in their own name, and within their limit" {
  expect broken_by("cy", db => edit_task(edit db, "logo", task => task.add_sponsor("cy"))) is none
  expect broken_by("ann", db => edit_task(edit db, "logo", task => task.add_sponsor("cy")))
    == "nobody sponsors a task in someone else's name"
  expect broken_by("bo", db => edit_task(edit db, "logo", task => task.add_sponsor("bo")))
    == "nobody sponsors more tasks than their limit"
}

test "a limit isn't lowered below what someone holds" {
  expect broken_by("ann", db => edit_team(edit db, team => { team.settings.limit = 1 }))
    == "a limit isn't lowered below what someone holds"
}

fn withdraw_bo(edit db: State, id: Str) {
  edit_task(edit db, id, task => task.remove_sponsor("bo", today))
}

test "nobody withdraws someone else's sponsorship, not even the lead" {
  expect broken_by("bo", db => withdraw_bo(edit db, "search")) is none
  expect broken_by(each("ann", "cy"), db => withdraw_bo(edit db, "search"))
    == "nobody withdraws someone else's sponsorship"
}

test "a task remembers just those whose sponsorships its starts have freed" {
  rule = "a task remembers just those whose sponsorships its starts have freed"
  var before = sample_state()
  edit_task(edit before, "search", task => { task.freed.add("ann") })
  (freed, expected) = each<(List<Text>, Text?)>(
    (["ann", "bo"], none),
    (["ann"], some(rule)),
    (["bo"], some(rule)),
    (["ann", "bo", "cy"], some(rule)),
  )
  expect broken_in(before, "cy", db => edit_task(edit db, "search", task => {
    (task.stage, task.freed) = (:started(begun), Set.of(freed))
  })) == expected

  expect broken_by("bo", db => edit_task(edit db, "search", task => {
    task.remove_sponsor("bo", today)
    task.freed.add("bo")
  })) == rule
}

test "history is only added to, by teammates and in their own name" {
  expect broken_by("bo", db => db.history.put(("web", "logo", "2"), event_by("bo"))) is none
  expect broken_by("bo", db => db.history.put(("web", "logo", "2"), event_by("cy"))) is not none
  expect broken_by("di", db => db.history.put(("web", "logo", "2"), event_by("di"))) is not none
  expect broken_by("bo", db => db.history.put(("web", "logo", "1"), event_by("bo"))) is not none
  expect broken_by("ann", db => db.history.remove(("web", "logo", "1"))) is not none
}

const untrue = "a line of history says what happened to its task, and when"

// Each is a task, and something that Bo can do to it.
const deeds: List<(Text, Happening)> = [
  ("new", :added),
  ("fresh", :renamed("A task")),
  ("fresh", :notes_replaced("")),
  ("fresh", :sponsored),
  ("logo", :revived),
  ("given_up", :brought_back),
  ("search", :withdrew),
  ("search", :started(1)),
  ("fresh", :started(0)),
  ("export", :handed_over("cy")),
  ("export", :checked_in),
  ("export", :finished),
  ("export", :dropped),
  ("done", :reopened),
  ("left", :taken_over("di")),
  ("left", :put_back("di")),
  ("export", :put_back("bo")),
]

const bos_work = Work { worker_id: "bo", started_at: today - 24h }

fn state_for_deeds() -> State {
  var db = sample_state()
  for id in ["fresh", "done", "given_up", "left"] {
    db.tasks.insert(("web", id), new_task("bo", today))
  }

  set_work(edit db, "export", bos_work)
  set_work(edit db, "done", finished)
  set_work(edit db, "given_up", dropped)
  set_work(edit db, "left", Work { ..bos_work, worker_id: "di" })
  db
}

fn do_as_bo(edit db: State, id: Str, deed: Happening) {
  match deed {
    :added => db.tasks.insert(("web", id), new_task("bo", today))
    :renamed(_) => edit_task(edit db, id, task => { task.wording.title = "Mine" })
    :notes_replaced(_) | :notes_edited =>
      edit_task(edit db, id, task => { task.wording.notes = "Mine" })
    :wording_replaced(_, _) | :rewritten(_) =>
      edit_task(edit db, id, task => { task.wording = Wording { title: "Mine", notes: "Mine" } })
    :sponsored | :revived | :brought_back => edit_task(edit db, id, task => task.add_sponsor("bo"))
    :withdrew | :sponsor_left(_) => withdraw_bo(edit db, id)
    :started(_) | :reopened => set_work(edit db, id, Work { ..begun, worker_id: "bo" })
    :handed_over(worker_id) =>
      set_work(edit db, id, Work { ..bos_work, worker_id, renewed_at: today })
    :checked_in | :taken_over(_) => set_work(edit db, id, Work { ..bos_work, renewed_at: today })
    :finished => set_work(edit db, id, Work { ..bos_work, closing: finished.closing })
    :dropped => set_work(edit db, id, Work { ..bos_work, closing: dropped.closing })
    :put_back(_) => edit_task(edit db, id, task => task.put_back(today))
    :commented(_) => {}
  }
}

test "a change to a task needs a line in its history, and not one for some other change" {
  before = state_for_deeds()
  (id, deed) = deeds[each(0..deeds.size)]
  var after = copy before
  do_as_bo(edit after, id, deed)
  expect broken_between(before, after, "bo") == "each change to a task leaves a line in its history"

  for (_, line) in deeds {
    after.history.put(("web", id, "2"), event_by("bo", line))
    expect broken_between(before, after, "bo") == if line == deed { none } else { some(untrue) }
  }
}

test "a change isn't passed off as a comment, or hidden behind another change" {
  rule = "a line of history leaves out no change to its task"
  before = state_for_deeds()
  (id, deed) = deeds[each(1..deeds.size)]
  var after = copy before
  do_as_bo(edit after, id, deed)
  after.history.put(("web", id, "2"), event_by("bo"))
  expect broken_between(before, after, "bo") == rule

  // Bo may reword only this task.
  if id == "fresh" {
    do_as_bo(
      edit after,
      id,
      if deed is :notes_replaced(_) { :renamed("") } else { :notes_replaced("") },
    )
    after.history.put(("web", id, "2"), event_by("bo", deed))
    expect broken_between(before, after, "bo") == rule
  }
}

test "a task is called rewritten only if its title and its notes have both changed" {
  before = state_for_deeds()
  line = Happening.wording_replaced("A task", "")
  deed = each(copy line, :renamed("A task"), :notes_replaced(""))
  var after = copy before
  do_as_bo(edit after, "fresh", deed)
  after.history.put(("web", "fresh", "2"), event_by("bo", line))
  expect broken_between(before, after, "bo") == if line == deed { none } else { some(untrue) }
}

test "a line for a change of notes has to keep the old ones, whole" {
  var before = state_for_deeds()
  edit_task(edit before, "fresh", task => { task.wording.notes = "CSV, with dates" })
  (line, expected) = each<(Happening, Text?)>(
    (:notes_replaced("CSV, with dates"), none),
    (:notes_replaced("CSV"), some(untrue)),
    (:notes_edited, some(untrue)),
    (:wording_replaced("A task", "CSV, with dates"), none),
    (:wording_replaced("A task", "CSV"), some(untrue)),
    (:wording_replaced("A", "CSV, with dates"), some(untrue)),
    (:rewritten("A task"), some(untrue)),
  )
  var after = copy before
  do_as_bo(edit after, "fresh", line)
  after.history.put(("web", "fresh", "2"), event_by("bo", line))
  expect broken_between(before, after, "bo") == expected
}

test "a task that hasn't changed gets no line but a comment" {
  for (id, deed) in deeds + [("export", :handed_over("bo"))] {
    line = event_by("bo", deed)
    expect broken_in(state_for_deeds(), "bo", db => db.history.put(("web", id, "2"), line))
      == untrue
  }
}

test "a takeover's line names the former worker, and doesn't pass for a handover" {
  before = state_for_deeds()
  var after = copy before
  do_as_bo(edit after, "left", :taken_over("di"))
  line = each(Happening.taken_over("cy"), :taken_over("bo"), :handed_over("bo"))
  after.history.put(("web", "left", "2"), event_by("bo", line))
  expect broken_between(before, after, "bo") == untrue
}

test "a worker may check in twice at the same moment" {
  var before = state_for_deeds()
  do_as_bo(edit before, "export", :checked_in)
  line = event_by("bo", :checked_in)
  expect broken_in(before, "bo", db => db.history.put(("web", "export", "2"), line)) is none
}

test "no line is backdated, is about a missing task, or names a sponsor who's still there" {
  for (id, line) in [
    ("logo", event_by("bo", at: today - 1ms)),
    ("missing", event_by("bo")),
    ("search", event_by("bo", :sponsor_left("bo"))),
  ] {
    expect broken_by("bo", db => db.history.put(("web", id, "2"), line)) == untrue
  }
}

test "a withdrawal isn't recorded as leaving the team" {
  expect broken_by("bo", db => {
    withdraw_bo(edit db, "search")
    db.history.put(("web", "search", "2"), event_by("bo", :sponsor_left("bo")))
  }) == untrue
}

test "someone who leaves a team keeps no sponsorships in it" {
  expect broken_by("ann", db => remove_bo(edit db, ["search", "export"])) is none
  expect broken_by("ann", db => remove_bo(edit db, ["search"]))
    == "someone who leaves a team keeps no sponsorships in it"
}

fn remove_bo(edit db: State, withdrawn_from: [Str]) {
  edit_team(edit db, team => take_off(edit team, "bo"))
  for id in withdrawn_from { withdraw_bo(edit db, id) }
}

test "no invisible title, comment or name is saved, but one that's there can stay" {
  rule = "a new title, comment or name has something visible"
  mark = "\u{200e}"
  var db = sample_state()
  expect broken_by("ann", it => it.names.put("ann", mark)) == rule
  expect broken_by("ann", it => edit_team(edit it, team => { team.settings.name = mark })) == rule
  expect broken_by("ann", it => edit_task(edit it, "logo", task => { task.wording.title = mark }))
    == rule
  expect broken_by(
    "ann",
    it => it.history.put(("web", "logo", "2"), event_by("ann", :commented(mark))),
  ) == rule

  edit_team(edit db, team => { team.settings.name = mark })
  edit_task(edit db, "logo", task => { task.wording.title = mark })
  expect broken_in(db, "ann", it => {
    edit_team(edit it, team => { team.settings.limit = 5 })
    edit_task(edit it, "logo", task => { task.wording.notes = "Why" })
  }) is none
}

test "a start refuses saved rows in which a sponsor is off the team, or over its limit" {
  var db = sample_state()
  expect all_sponsorships_fit(db)
  edit_task(edit db, "logo", task => task.add_sponsor(each("di", "bo")))
  expect not all_sponsorships_fit(db)
}
