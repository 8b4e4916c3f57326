// Plays generated stories against the real server and against a plain model of the brief. They have
// to agree on what's refused, and on every list after every step.
import calls { ExportCall, Seen }
import extra/data_table { Query }
import server/scenarios { TestClient, day, kill, move_clock, start }
import ./archive
import ./backlog
import ./cards { Card }
import ./crew { Crew }
import ./invitations
import ./main { play }
import ./roster
import ./sponsoring
import ./teams { Settings }
import ./work

type Person = ann | bo | cy

// Picks one of the tasks so far.
type Pick = Int where 0 <= it < 4

type Few = Int where 1 <= it <= 3

type Step =
  | add
  | sponsor(Person, Pick)
  | withdraw(Person, Pick)
  | move(Person, Pick, Pick)
  | begin(Person, Pick)
  | finish(Pick)
  | change_settings(Few, Few)
  | bo_leaves_and_returns
  | day_passes
  | restart

data Idea {
  id: Text,
  days_left: Int,
  sponsors: List<Person> = [],
  is_started: Bool = false,
  is_done: Bool = false,
}

fn Idea.is_live(self) -> Bool { not @is_started and (@days_left > 0 or @sponsors.size > 0) }

data Model { web: Crew, grace_days: Int, limit: Int, ideas: List<Idea> = [] }

fn Model.held_by(self, person: Person) -> Int { @ideas.count(idea => idea.sponsors.has(person)) }

fn Model.client(self, person: Person) -> TestClient {
  match person {
    :ann => @web.ann
    :bo => @web.bo
    :cy => @web.cy
  }
}

// Sends the call, and expects it to be accepted just if `is_allowed`, which it returns.
fn Model.attempt<T: Owned>(self, person: Person, call: ExportCall<T>, is_allowed: Bool) -> Bool {
  if is_allowed {
    _ = @client(person).send(call)
  } else {
    expect @client(person).send(call) fails e and e.kind is :forbidden | :invalid
  }

  is_allowed
}

fn Model.perform(edit self, step: Step) {
  count = @ideas.size
  match step {
    :add => @ideas.push(Idea { id: @web.add("Idea {count}"), days_left: @grace_days })
    :sponsor(person, pick) => @sponsor(person, pick % count)
    :withdraw(person, pick) => @withdraw(person, pick % count)
    :move(person, source, target) => @move(person, source % count, target % count)
    :begin(person, pick) => @begin(person, pick % count)
    :finish(pick) => @finish(pick % count)
    :change_settings(grace_days, limit) => @change_settings(grace_days, limit)
    :bo_leaves_and_returns => @bo_leaves_and_returns()
    :day_passes => {
      move_clock(day)
      for edit idea in @ideas { idea.days_left -= 1 }
    }
    :restart => {
      kill()
      start([])
    }
  }
}

fn Model.sponsor(edit self, person: Person, at: Int) {
  idea = copy @ideas[at]
  is_allowed = not idea.is_started and not idea.sponsors.has(person) and @held_by(person) < @limit
  if @attempt(person, @web.sponsor(idea.id), is_allowed) { @ideas[at].sponsors.push(person) }
}

fn Model.withdraw(edit self, person: Person, at: Int) {
  call = Server.sponsoring.withdraw(@web.id, @ideas[at].id)
  if @attempt(person, call, @ideas[at].sponsors.has(person)) {
    @ideas[at].sponsors.retain(other => other != person)
  }
}

fn Model.move(edit self, person: Person, from: Int, to: Int) {
  (source, target) = (copy @ideas[from], copy @ideas[to])
  call =
    Server.sponsoring.move(@web.id, source.id, target.id, Seen.of(@web.card(target.id).wording))
  is_allowed =
    source.sponsors.has(person) and not target.sponsors.has(person) and not target.is_started
  if @attempt(person, call, is_allowed) {
    @ideas[from].sponsors.retain(other => other != person)
    @ideas[to].sponsors.push(person)
  }
}

fn Model.begin(edit self, person: Person, at: Int) {
  if @attempt(person, @web.start(@ideas[at].id), @ideas[at].is_live()) {
    @ideas[at].is_started = true
    @ideas[at].sponsors.clear()
  }
}

fn Model.finish(edit self, at: Int) {
  if @ideas[at].is_started and @attempt(:ann, @web.close(@ideas[at].id), not @ideas[at].is_done) {
    @ideas[at].is_done = true
  }
}

fn Model.change_settings(edit self, grace_days: Few, limit: Few) {
  current = @web.ann.send(Server.teams.one(@web.id)).settings
  change = calls.Edit.of(current, Settings { ..current, grace_days, limit })
  is_allowed = Person.all.all(person => @held_by(person) <= limit)
  if @attempt(:ann, Server.teams.change_settings(@web.id, change), is_allowed) {
    (@grace_days, @limit) = (grace_days, limit)
  }
}

fn Model.bo_leaves_and_returns(edit self) {
  live_before = @ideas.count(idea => idea.is_live())
  for edit idea in @ideas { idea.sponsors.retain(person => person != :bo) }
  lapsed = live_before - @ideas.count(idea => idea.is_live())
  @web.bo.send(Server.roster.leave(@web.id, Seen.of(lapsed)))
  @web.bo.send(Server.invitations.accept(@web.id, @web.code))
}

fn Model.expect_listed(self, shown: List<Card>, belongs: fn(Idea) -> Bool) {
  expected = @ideas.filter(belongs)
    .map(idea => (copy idea.id, idea.sponsors.map(it => Text(it.name)).sorted()))
  expect shown.map(card => (copy card.id, card.sponsor_names.map(it => it.lower_ascii()))).sorted()
    == expected
}

fn Model.expect_same_lists(self) {
  (ann, id) = (@web.ann, @web.id)
  everything = Query { page_size: 100 }
  @expect_listed(ann.send(Server.backlog.live_tasks(id)), it => it.is_live())
  @expect_listed(
    ann.send(Server.archive.shelf(id, everything)).rows,
    it => not it.is_live() and not it.is_started,
  )
  @expect_listed(ann.send(Server.work.in_progress(id)), it => it.is_started and not it.is_done)
  @expect_listed(ann.send(Server.archive.closed(id, everything)).rows, it => it.is_done)
  @expect_listed(ann.send(Server.sponsoring.mine(id)), it => it.sponsors.has(:ann))
  expect ann.send(Server.roster.members(id)).map(it => it.sponsorships)
    == Person.all.map(it => @held_by(it))
}

// A longer story could outlast the 30 days for which its people stay signed in.
type Story = List<Step> where it.size <= 25

// This leaves Bo at the limit, with a task that hangs on them, one on the shelf and one in grace.
const opening: List<Step> = [
  :add, :add, :add, :sponsor(:bo, 0), :sponsor(:bo, 1), :sponsor(:ann, 1), :day_passes, :add,
]

test "the server does what a plain model of the brief does" (story: Story) with scenarios {
  set_time_limit(5m)
  play(() => {
    var model = Model { web: Crew(grace_days: 1, limit: 2), grace_days: 1, limit: 2 }
    for step in opening + story {
      model.perform(step)
      model.expect_same_lists()
    }
  })
}
