// Plays generated stories against the real server and against a plain model of the brief. They have
// to agree on what's refused, and on every list and the mail after every step.
import calls { Edit, ExportCall, Seen }
import extra/data_table { Query }
import server/scenarios { Checkpoint, TestClient, checkpoint, day, kill, move_clock, start, wait }
import ./account { signed_in }
import ./archive
import ./backlog
import ./cards { Card }
import ./crew { Crew }
import ./history
import ./invitations
import ./main { play }
import ./people
import ./roster
import ./sponsoring
import ./task { Outcome, Wording, Work }
import ./tasks
import ./teams { Settings }
import ./work { PuttingBack }

type Person = ann | bo | cy

// Picks one of the tasks so far.
type Pick = Int where 0 <= it < 8

type Part = title | notes | both
type Few = Int where 1 <= it <= 3
type Minutes = Int where 1 <= it < 24 * 60

// The first Person in a step is the one who takes it.
type Step =
  | add(Person)
  | reword(Person, Pick, Part)
  | sponsor(Person, Pick)
  | withdraw(Person, Pick)
  | move(Person, Pick, Pick)
  | begin(Person, Pick)
  | close(Person, Pick, Outcome)
  | hand_over(Person, Pick, Person)
  | hand_to_disabled(Person, Pick, Person)
  | reopen(Person, Pick)
  | check_in(Person, Pick)
  | take_over(Person, Pick)
  | put_back(Person, Pick)
  | change_settings(Person, Few, Few)
  | change_work_settings(Person, Few, Few)
  | pass_lead(Person, Person)
  | pass_lead_to_disabled(Person, Person)
  // The second Person's account is disabled for just this step.
  | take_lead(Person, Person)
  | remove(Person, Person)
  | leave(Person)
  | renew_link(Person)
  | join(Person)
  | day_passes
  | minutes_pass(Minutes)
  | grace_nearly_ends(Pick)
  | grace_just_ends(Pick)
  | nearly_stalls(Pick)
  | just_stalls(Pick)
  | restart

data Idea {
  id: Text,
  author: Person,
  title: Text,
  notes: Text = "",
  old_notes: List<Text> = [],
  grace_ends: Moment,
  sponsors: List<Person> = [],
  worker: Person? = none,
  outcome: Outcome? = none,
  quiet_since: Moment = Moment.epoch(),
  freed: List<Person> = [],
  notice_ends: Moment = Moment.epoch(),
  // Who has made each change to it.
  history: List<Person>,
}

fn Idea.is_started(self) -> Bool { @worker is not none }
fn Idea.is_in_progress(self) -> Bool { @is_started() and @outcome is none }
fn Idea.is_in_grace(self) -> Bool { Clock.now() < @grace_ends }
fn Idea.is_live(self) -> Bool { not @is_started() and (@is_in_grace() or @sponsors.size > 0) }

fn Idea.is_open_to(self, sponsor: Person) -> Bool {
  (not @is_started() or @outcome is some(:dropped)) and not @sponsors.has(sponsor)
}

fn Idea.give_to(edit self, worker: Person) {
  (@worker, @outcome, @quiet_since) = (worker, none, Clock.now())
}

fn Idea.gain(edit self, sponsor: Person) {
  @sponsors.push(sponsor)
  (@worker, @outcome) = (none, none)
}

data Model {
  web: Crew,
  user_ids: List<Text>,
  // The latest link, which everyone knows, and which may have been turned off.
  code: Text,
  is_link_on: Bool = true,
  lead: Person = :ann,
  members: List<Person> = [:ann, :bo, :cy],
  grace_days: Int = 1,
  limit: Int = 2,
  work_limit: Int = 2,
  quiet_days: Int = 1,
  ideas: List<Idea> = [],
  // Each mail's reader, subject and first line.
  mails: List<(Person, Text, Text)> = [],
  since: Checkpoint,
}

fn Model.new() -> Model {
  web = Crew(grace_days: 1, limit: 2, quiet_days: 1)
  Model {
    user_ids: ["Ann", "Bo", "Cy"].map(name => web.id_of(name)),
    code: web.code,
    web,
    since: checkpoint(),
  }
}

fn Model.held_by(self, person: Person) -> Int { @ideas.count(idea => idea.sponsors.has(person)) }

fn Model.workload(self, person: Person) -> Int {
  @ideas.count(idea => idea.is_in_progress() and idea.worker == person)
}

fn Model.has_room(self, person: Person) -> Bool { @workload(person) < @work_limit }

fn Model.stalls_at(self, idea: Idea) -> Moment { idea.quiet_since + day * @quiet_days }

fn Model.is_stalled(self, idea: Idea) -> Bool {
  is_worker_here = @members.any(member => idea.worker == member)
  idea.is_in_progress() and (Clock.now() >= @stalls_at(idea) or not is_worker_here)
}

fn Model.hanging_on(self, person: Person) -> Int {
  @ideas.count(idea => idea.sponsors == [person] and not idea.is_in_grace())
}

fn Model.client(self, person: Person) -> TestClient {
  match person {
    :ann => @web.ann
    :bo => @web.bo
    :cy => @web.cy
  }
}

fn Model.card(self, at: Int) -> Card {
  @client(@lead).send(Server.tasks.one(@web.id, @ideas[at].id))
}

// Sends the call, and expects it to be accepted just if they're on the team and it `is_allowed`.
// Returns whether it was.
fn Model.attempt<T: Owned>(self, person: Person, call: ExportCall<T>, is_allowed: Bool) -> Bool {
  if not @members.has(person) {
    expect @client(person).send(call) fails e and e.kind is :not_found
    return false
  }

  if is_allowed {
    _ = @client(person).send(call)
  } else {
    expect @client(person).send(call) fails e and e.kind is :forbidden | :invalid
  }

  is_allowed
}

// Returns the idea for this person to change.
fn Model.changed_by(edit self, person: Person, at: Int) -> edit Idea {
  @ideas[at].history.push(person)
  @ideas[at]
}

fn Model.perform(edit self, step: Step) {
  count = @ideas.size
  match step {
    :add(person) => @add(person)
    :reword(person, pick, part) => @reword(person, pick % count, part)
    :sponsor(person, pick) => @sponsor(person, pick % count)
    :withdraw(person, pick) => @withdraw(person, pick % count)
    :move(person, source, target) => @move(person, source % count, target % count)
    :begin(person, pick) => @begin(person, pick % count)
    :close(person, pick, outcome) => @close(person, pick % count, outcome)
    :hand_over(person, pick, worker) => @hand_over(person, pick % count, worker)
    :hand_to_disabled(person, pick, worker) => @hand_to_disabled(person, pick % count, worker)
    :reopen(person, pick) => @reopen(person, pick % count)
    :check_in(person, pick) => @check_in(person, pick % count)
    :take_over(person, pick) => @take_over(person, pick % count)
    :put_back(person, pick) => @put_back(person, pick % count)
    :change_settings(person, grace_days, limit) => @change_settings(person, grace_days, limit)
    :change_work_settings(person, work_limit, quiet_days) =>
      @change_work_settings(person, work_limit, quiet_days)
    :pass_lead(person, successor) => @pass_lead(person, successor)
    :pass_lead_to_disabled(person, successor) => @pass_lead_to_disabled(person, successor)
    :take_lead(person, absent) => @take_lead(person, absent)
    :remove(person, leaver) => @remove(person, leaver)
    :leave(person) => @leave(person)
    :renew_link(person) => @renew_link(person)
    :join(person) => @join(person)
    :day_passes => move_clock(day)
    :minutes_pass(minutes) => move_clock(1m * minutes)
    :grace_nearly_ends(pick) => move_clock_toward(@ideas[pick % count].grace_ends - margin * 2)
    :grace_just_ends(pick) => move_clock_toward(@ideas[pick % count].grace_ends + margin)
    :nearly_stalls(pick) => move_clock_toward(@stalls_at(@ideas[pick % count]) - margin * 2)
    :just_stalls(pick) => move_clock_toward(@stalls_at(@ideas[pick % count]) + margin)
    :restart => {
      kill()
      start([])
    }
  }

  while @ideas.any(idea => [idea.grace_ends, @stalls_at(idea), idea.notice_ends].any(is_near)) {
    move_clock(margin)
  }
}

fn is_near(deadline: Moment) -> Bool { deadline - margin < Clock.now() < deadline + margin }

// Each call takes a few milliseconds, so the clock is kept this far from every deadline, or one
// could pass between two queries. lists.tests and task.tests try the very moment.
const margin = 1s

// No step goes back, or takes over a day.
fn move_clock_toward(target: Moment) { move_clock(min(max(target - Clock.now(), 0s), day)) }

// ## The backlog

fn Model.add(edit self, person: Person) {
  title = "Idea {@ideas.size}"
  call = Server.tasks.add(@web.id, Wording { title, notes: "" })
  if @members.has(person) {
    id = @client(person).send(call)
    grace_ends = Clock.now() + day * @grace_days
    @ideas.push(Idea { id, author: person, title, grace_ends, history: [person] })
  } else {
    _ = @attempt(person, call, false)
  }
}

fn Model.reword(edit self, person: Person, at: Int, part: Part) {
  idea = copy @ideas[at]
  title = if part is :notes { idea.title } else { "{idea.title}!" }
  notes = if part is :title { idea.notes } else { "{idea.notes}?" }
  call = Server.tasks.reword(@web.id, idea.id, Edit.of(@card(at).wording, Wording { title, notes }))
  if @attempt(person, call, person == idea.author or person == @lead) {
    @changed_by(person, at).title = title
    @ideas[at].notes = notes
    if part is not :title { @ideas[at].old_notes.push(idea.notes) }
  }
}

fn Model.sponsor(edit self, person: Person, at: Int) {
  idea = copy @ideas[at]
  call = Server.sponsoring.sponsor(@web.id, idea.id, Seen.of(@card(at).wording))
  is_allowed = idea.is_open_to(person) and @held_by(person) < @limit
  if @attempt(person, call, is_allowed) { @changed_by(person, at).gain(person) }
}

fn Model.withdraw(edit self, person: Person, at: Int) {
  call = Server.sponsoring.withdraw(@web.id, @ideas[at].id)
  if @attempt(person, call, @ideas[at].sponsors.has(person)) {
    @changed_by(person, at).sponsors.retain(other => other != person)
  }
}

fn Model.move(edit self, person: Person, from: Int, to: Int) {
  (source, target) = (copy @ideas[from], copy @ideas[to])
  call = Server.sponsoring.move(@web.id, source.id, target.id, Seen.of(@card(to).wording))
  if @attempt(person, call, source.sponsors.has(person) and target.is_open_to(person)) {
    @changed_by(person, from).sponsors.retain(other => other != person)
    @changed_by(person, to).gain(person)
  }
}

// ## Work

fn Model.begin(edit self, person: Person, at: Int) {
  call = Server.work.start(@web.id, @ideas[at].id, Seen.of(@card(at).wording))
  if @attempt(person, call, @ideas[at].is_live() and @has_room(person)) {
    @changed_by(person, at).give_to(person)
    @ideas[at].freed += replace(edit @ideas[at].sponsors, [])
  }
}

// For an unstarted task, this is made up, as it would be by someone who bypassed the page.
fn Model.seen_work(self, at: Int) -> Seen<Work> {
  Seen.of(@card(at).work else Work { worker_id: "", started_at: Moment.epoch() })
}

fn Model.is_in_charge(self, person: Person, at: Int) -> Bool {
  @ideas[at].is_in_progress() and (@ideas[at].worker == person or @lead == person)
}

fn Model.close(edit self, person: Person, at: Int, outcome: Outcome) {
  call = Server.work.close(@web.id, @ideas[at].id, @seen_work(at), outcome)
  if @attempt(person, call, @is_in_charge(person, at)) {
    match outcome {
      :finished => @tell(person, at, "Finished", "")
      :dropped => @tell(person, at, "Dropped", " A sponsorship would bring it back.")
    }

    @changed_by(person, at).outcome = outcome
  }
}

// Call this while the idea still has its worker.
fn Model.tell(edit self, person: Person, at: Int, deed: Str, sequel: Str) {
  idea = copy @ideas[at]
  news = "{["Ann", "Bo", "Cy"][Int(person)]} {deed.lower_ascii()} “{idea.title}”.{sequel}"
  for member in copy @members {
    is_involved = member == idea.author or member == idea.worker or idea.freed.has(member)
    if is_involved and member != person {
      @mails.push((member, "[Web] {deed}: {idea.title}", news))
    }
  }

  wait(100ms)  // for the mail to arrive
}

fn Model.hand_over(edit self, person: Person, at: Int, worker: Person) {
  call = Server.work.hand_over(@web.id, @ideas[at].id, @seen_work(at), @user_ids[Int(worker)])
  is_other_teammate = @members.has(worker) and @ideas[at].worker != worker
  if @attempt(person, call, @is_in_charge(person, at) and is_other_teammate and @has_room(worker)) {
    @changed_by(person, at).give_to(worker)
  }
}

fn Model.hand_to_disabled(edit self, person: Person, at: Int, worker: Person) {
  if person == worker { return }
  call = Server.work.hand_over(@web.id, @ideas[at].id, @seen_work(at), @user_ids[Int(worker)])
  @set_disabled(worker, true)
  _ = @attempt(person, call, false)
  @set_disabled(worker, false)
}

fn Model.reopen(edit self, person: Person, at: Int) {
  call = Server.work.reopen(@web.id, @ideas[at].id)
  if @attempt(person, call, @ideas[at].outcome is not none and @has_room(person)) {
    @changed_by(person, at).give_to(person)
  }
}

fn Model.check_in(edit self, person: Person, at: Int) {
  is_allowed = @ideas[at].is_in_progress() and @ideas[at].worker == person
  if @attempt(person, Server.work.check_in(@web.id, @ideas[at].id), is_allowed) {
    @changed_by(person, at).quiet_since = Clock.now()
  }
}

fn Model.take_over(edit self, person: Person, at: Int) {
  call = Server.work.take_over(@web.id, @ideas[at].id, @seen_work(at))
  is_allowed = @is_stalled(@ideas[at]) and @ideas[at].worker != person and @has_room(person)
  if @attempt(person, call, is_allowed) { @changed_by(person, at).give_to(person) }
}

fn Model.put_back(edit self, person: Person, at: Int) {
  told = PuttingBack { work: @seen_work(at).value, would_lapse: not @ideas[at].is_in_grace() }
  call = Server.work.put_back(@web.id, @ideas[at].id, Seen.of(told))
  if @attempt(person, call, @is_in_charge(person, at) or @is_stalled(@ideas[at])) {
    place = if @ideas[at].is_in_grace() { "backlog" } else { "shelf" }
    @tell(person, at, "Put back", " It went to the {place}.")
    @changed_by(person, at).worker = none
    @ideas[at].notice_ends = Clock.now() + day * 7
  }
}

// ## The team

fn Model.change_settings(edit self, person: Person, grace_days: Few, limit: Few) {
  current = @client(@lead).send(Server.teams.one(@web.id)).settings
  change = Edit.of(current, Settings { ..current, grace_days, limit })
  is_allowed = person == @lead and @members.all(member => @held_by(member) <= limit)
  if @attempt(person, Server.teams.change_settings(@web.id, change), is_allowed) {
    (@grace_days, @limit) = (grace_days, limit)
  }
}

fn Model.change_work_settings(edit self, person: Person, work_limit: Few, quiet_days: Few) {
  current = @client(@lead).send(Server.teams.one(@web.id)).settings
  change = Edit.of(current, Settings { ..current, work_limit, quiet_days })
  if @attempt(person, Server.teams.change_settings(@web.id, change), person == @lead) {
    (@work_limit, @quiet_days) = (work_limit, quiet_days)
  }
}

fn Model.pass_lead(edit self, person: Person, successor: Person) {
  call = Server.roster.pass_lead(@web.id, @user_ids[Int(successor)])
  if @attempt(person, call, person == @lead and @members.has(successor)) { @lead = successor }
}

fn Model.set_disabled(edit self, person: Person, is_disabled: Bool) {
  signed_in("admin").send(Server.people.set_disabled(@user_ids[Int(person)], is_disabled))
  if is_disabled { return }

  // Being disabled ended their session.
  match person {
    :ann => @web.ann = signed_in("Ann")
    :bo => @web.bo = signed_in("Bo")
    :cy => @web.cy = signed_in("Cy")
  }
}

fn Model.pass_lead_to_disabled(edit self, person: Person, successor: Person) {
  if person == successor { return }
  @set_disabled(successor, true)
  _ = @attempt(person, Server.roster.pass_lead(@web.id, @user_ids[Int(successor)]), false)
  @set_disabled(successor, false)
}

fn Model.take_lead(edit self, person: Person, absent: Person) {
  if person == absent { return }
  @set_disabled(absent, true)
  if @attempt(person, Server.roster.take_lead(@web.id), absent == @lead) {
    (@lead, @is_link_on) = (person, false)
  }

  @set_disabled(absent, false)
}

fn Model.remove(edit self, person: Person, leaver: Person) {
  call = Server.roster.remove(@web.id, @user_ids[Int(leaver)], Seen.of(@hanging_on(leaver)))
  if @attempt(person, call, person == @lead and leaver != @lead and @members.has(leaver)) {
    @take_off(person, leaver)
  }
}

fn Model.leave(edit self, person: Person) {
  call = Server.roster.leave(@web.id, Seen.of(@hanging_on(person)))
  if @attempt(person, call, person != @lead) { @take_off(person, person) }
}

fn Model.take_off(edit self, person: Person, leaver: Person) {
  @members.retain(other => other != leaver)
  @is_link_on = false
  for at in 0..@ideas.size {
    if @ideas[at].sponsors.has(leaver) {
      @changed_by(person, at).sponsors.retain(other => other != leaver)
    }
  }
}

fn Model.renew_link(edit self, person: Person) {
  if @attempt(person, Server.invitations.renew(@web.id), person == @lead) {
    code = @client(person).send(Server.invitations.current_code(@web.id)) else panic("it's on")
    expect code != @code
    (@code, @is_link_on) = (code, true)
  }
}

fn Model.join(edit self, person: Person) {
  call = Server.invitations.accept(@web.id, @code)
  if @is_link_on {
    @client(person).send(call)
    if not @members.has(person) { @members.push(person) }
  } else {
    expect @client(person).send(call) fails e and e.kind is :not_found
  }
}

// ## Comparing

fn named(name: Str) -> Person {
  Person.from_name(name.lower_ascii()) else panic("it's a stranger")
}

fn Model.expect_listed(self, shown: List<Card>, belongs: fn(Idea) -> Bool) {
  (in_order, expected) = (shown.sorted_by(card => card.id), @ideas.filter(belongs))
  expect in_order.map(card => card.id) == expected.map(idea => idea.id)
  for at, card in in_order {
    idea = expected[at]
    expect card.wording.title == idea.title and named(card.author_name) == idea.author
    expect card.wording.notes == idea.notes
    expect card.sponsor_names.map(it => named(it)) == idea.sponsors.sorted_by(it => Int(it))
    expect card.worker_name.map(it => named(it)) == idea.worker
    expect card.work?.closing?.outcome == idea.outcome
    expect card.status.is_live() == idea.is_live()
    expect card.is_stalled == @is_stalled(idea)
    expect (card.pace is some(:quiet(_) | :worker_gone)) == @is_stalled(idea)
  }
}

fn Model.expect_same_lists(self) {
  (lead, id) = (@client(@lead), @web.id)
  everything = Query { page_size: 100 }
  @expect_listed(lead.send(Server.backlog.live_tasks(id)), it => it.is_live())
  @expect_listed(
    lead.send(Server.archive.shelf(id, everything)).rows,
    it => not it.is_live() and not it.is_started(),
  )
  @expect_listed(lead.send(Server.work.in_progress(id)), it => it.is_in_progress())
  @expect_listed(
    lead.send(Server.archive.closed(id, everything)).rows,
    it => it.outcome is not none,
  )
  expect lead.send(Server.work.stalled_count(id)) == @ideas.count(it => @is_stalled(it))
  @expect_listed(lead.send(Server.sponsoring.mine(id)), it => it.sponsors.has(@lead))
  for member in @members {
    @expect_listed(@client(member).send(Server.backlog.put_back(id)).cards, it => {
      Clock.now() < it.notice_ends
        and it.freed.has(member)
        and not it.is_started()
        and not it.sponsors.has(member)
    })
  }
}

fn Model.expect_same_team(self) {
  lead = @client(@lead)
  shown = lead.send(Server.roster.members(@web.id))
  expect shown.map(it => (named(it.name), it.is_lead, it.sponsorships, it.would_lapse))
    == @members.sorted_by(it => Int(it)).map(it => (it, it == @lead, @held_by(it), @hanging_on(it)))
  expect shown.all(it => it.workload == @workload(named(it.name)))
  expect lead.send(Server.invitations.current_code(@web.id))
    == if @is_link_on { some(@code) } else { none }
}

fn Model.expect_same_mail(self) {
  sent = @since.outgoing_calls("MAIL").map(it => {
    (named(it.header("to").cut('@').0), it.header("subject"), Text(it.body.lines()[0]))
  })

  expect sent.size == @mails.size
  for mail in @mails {
    expect sent.count(it => it == mail) == @mails.count(it => it == mail)
  }
}

fn Model.expect_same_histories(self) {
  for idea in @ideas {
    lines = @client(@lead).send(Server.history.of_task(@web.id, idea.id)).lines
    expect lines.map(line => named(line.actor_name)) == idea.history
    expect lines.filter_map(line => line.old_notes) == idea.old_notes
    expect lines.all(line => line.comment is none)
  }
}

// ## Stories

// A longer story could outlast the 30 days for which its people stay signed in.
type Story = List<Step> where it.size <= 25

// This leaves Bo at the limit. Task 0 hangs on them, 1 has Ann too, 2 is on the shelf and 3 is in
// grace. Bo is working on 4, and Cy has finished 5 and dropped 6.
const opening: List<Step> = [
  :add(:cy), :add(:cy), :add(:bo), :sponsor(:bo, 0), :sponsor(:bo, 1), :sponsor(:ann, 1),
  :day_passes, :add(:cy), :add(:cy), :add(:ann), :begin(:bo, 4), :begin(:cy, 5),
  :close(:cy, 5, :finished), :add(:bo), :begin(:cy, 6), :close(:cy, 6, :dropped),
]

fn play_story(story: [Step]) {
  play(() => {
    var model = Model()
    for step in opening + story {
      model.perform(step)
      model.expect_same_lists()
      model.expect_same_team()
      model.expect_same_mail()
    }

    model.expect_same_histories()
  })
}

test "the server does what a plain model of the brief does" (story: Story) with scenarios {
  set_time_limit(5m)
  play_story(story)
}

// Each of these needs several steps in just the right order, so they're seldom generated.
test "someone leaves, the limit is lowered, and they return with nothing" with scenarios {
  play_story([
    :leave(:bo), :change_settings(:ann, 1, 1), :join(:bo), :renew_link(:ann), :join(:bo),
    :withdraw(:bo, 1), :sponsor(:bo, 0), :sponsor(:bo, 1),
  ])
}

test "a removed worker's task waits for the lead, and a new link lets them back" with scenarios {
  play_story([
    :remove(:ann, :bo), :join(:bo), :close(:bo, 4, :finished), :close(:cy, 4, :dropped),
    :hand_over(:ann, 4, :cy), :hand_over(:cy, 4, :bo), :close(:cy, 4, :dropped), :renew_link(:ann),
    :join(:bo), :reopen(:bo, 4), :close(:cy, 4, :finished), :close(:bo, 4, :finished),
  ])
}

test "a task that's brought back lapses, and is started and dropped, like any other"
    with scenarios {
  play_story([
    :sponsor(:bo, 6), :move(:bo, 0, 6), :reopen(:cy, 6), :sponsor(:ann, 6), :begin(:cy, 6),
    :sponsor(:bo, 6), :close(:cy, 6, :dropped), :day_passes, :sponsor(:cy, 6), :withdraw(:cy, 6),
    :begin(:cy, 6),
  ])
}

test "all of the lead's rights go with the lead" with scenarios {
  lead = each(Person.ann, :cy)
  changing_hands = each(Step.pass_lead(:ann, :cy), :take_lead(:cy, :ann))
  play_story([
    changing_hands,
    :reword(lead, 2, :both),
    :hand_over(lead, 4, :ann),
    :close(lead, 4, :dropped),
    :change_settings(lead, 2, 3),
    :renew_link(lead),
    :remove(lead, :bo),
    :pass_lead(lead, :bo),
    :leave(lead),
  ])
}

test "a task can be started in its last seconds, and not just after" with scenarios {
  story: List<Step> = [each(Step.grace_nearly_ends(3), :grace_just_ends(3)), :begin(:cy, 3)]
  play_story(story)
}

test "a sponsor who lets go in a task's last seconds leaves it just those" with scenarios {
  letting_go = each(Step.withdraw(:cy, 3), :move(:cy, 3, 2), :leave(:cy), :remove(:ann, :cy))
  play_story([:sponsor(:cy, 3), :grace_nearly_ends(3), letting_go, :grace_just_ends(3)])
}

test "work can be taken over just after it stalls, by anyone else who has room" with scenarios {
  play_story([
    :change_work_settings(:ann, 1, 1),
    :begin(:ann, 3),
    each(Step.nearly_stalls(4), :just_stalls(4)),
    :take_over(:ann, 4),
    :take_over(:bo, 4),
    :take_over(:cy, 4),
    :check_in(:bo, 4),
    :check_in(:cy, 4),
    :take_over(:bo, 4),
  ])
}

test "work is put back by its worker or the lead, and by anyone just after it stalls"
    with scenarios {
  play_story([
    each(Step.nearly_stalls(4), :just_stalls(4), :leave(:bo)),
    :put_back(each(Person.ann, :bo, :cy), 4),
    :begin(:cy, 4),
    :put_back(:cy, 5),
    :put_back(:cy, 6),
  ])
}

test "the sponsors that any start freed are told of the latest putting back" with scenarios {
  play_story([
    :begin(:cy, 1), :put_back(:cy, 1), :sponsor(:cy, 1), :day_passes, :begin(:ann, 1),
    :put_back(:ann, 1), :sponsor(:bo, 1), :withdraw(:bo, 1), :sponsor(:ann, 1), :begin(:cy, 1),
    :close(:cy, 1, :dropped), :sponsor(:cy, 1), :leave(:bo), :renew_link(:ann), :join(:bo),
    :restart, :day_passes, :day_passes, :day_passes, :day_passes, :day_passes, :day_passes,
    :day_passes,
  ])
}
