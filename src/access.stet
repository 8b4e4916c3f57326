// Who may see and do what. Queries and mutations get their rows from these functions, and don't
// test the user themselves.
import calls { CallError }
import server/backend { User }
import server/members { Members }
import server/private_rows { Private, Reader }
import ../share/isolating { isolated }
import ../share/titles { quoted_title }
import ./account
import ./state { State }
import ./task { Task, Work }
import ./team { Team }

// ## Teams

// Someone who is on a team right now. Only `teammate` makes one, and it can't be saved, so each
// call tests the membership afresh.
pub check Teammate {
  pub readonly id: Text,
  pub readonly team_id: Text,
  pub readonly team: Team,
  reader: Reader,
} where reader.owner == team_id

// A stranger gets the same answer whether or not the team exists.
pub fn teammate(db: State, user: User, team_id: Str) -> Teammate {
  claim if succeeds {
    result.id == user.id
      and result.team_id == team_id
      and result.reader.owner == team_id
      and db.teams.row(team_id) is some(row)
      and row.read(result.reader) is some(saved)
      and saved.members.has(user.id)
      and identical(saved, result.team)
  }

  reader = private_rows.read_as(team_id)
  if db.teams.get(team_id) is some(stored)
      and stored.read(reader) is some(team)
      and team.members.has(user.id) {
    return Teammate { id: user.id, team_id, team, reader }
  }

  fail stranger_refusal()
}

pub fn stranger_refusal() -> CallError {
  calls.not_found("You aren't on this team. Its lead can send you an invitation link.")
}

pub fn Teammate.is_lead(self) -> Bool { @team.lead_id == @id }

pub fn Teammate.check_is_teammate(self, member_id: Str) {
  if not @team.members.has(member_id) { fail calls.invalid("That person isn't on the team.") }
}

pub fn lead(db: State, user: User, team_id: Str) -> Teammate {
  claim if succeeds { result.team.lead_id == user.id }

  me = teammate(db, user, team_id)
  if not me.is_lead() { fail calls.forbidden("Only the team's lead can do that.") }
  me
}

// Admits a member who may take the lead.
pub fn successor(db: State, accounts: Members, user: User, team_id: Text) -> Teammate {
  me = teammate(db, user, team_id)
  if not account.is_disabled(accounts, me.team.lead_id) {
    fail calls.forbidden("You can take the lead only while the lead's account is disabled.")
  }

  me
}

pub fn code_for_lead(db: State, user: User, team_id: Text) -> Text? {
  claim if succeeds { db.saved_team(team_id)?.lead_id == some(user.id) }

  lead(db, user, team_id).team.code()
}

// A link's holder gets the team's own row, and no way to read its tasks.
pub fn inviting_team(db: State, team_id: Str, code: Str) -> Team {
  claim if succeeds { result.code() is some(current) and current == code }

  if db.teams.get(team_id) is some(stored)
      and stored.read(private_rows.read_as(team_id)) is some(team)
      and team.code() == code {
    return team
  }

  fail calls.not_found("This invitation link no longer works. Ask the team's lead for a new one.")
}

// ## Tasks

// Every member may see all of their team's tasks and history. This is none for another team's row.
pub fn Teammate.read<T>(self, stored: Private<T>) -> read T? {
  from stored

  stored.read(@reader)
}

pub fn Teammate.task(self, db: State, id: Str) -> Task {
  if db.tasks.get((@team_id, id)) is some(stored) and @read(stored) is some(found) { return found }

  fail calls.not_found("This team has no such task.")
}

// Returns the task if this member may do `action` to it. Otherwise the page shows why they may not.
pub fn Teammate.task_to(self, action: Action, db: State, id: Str, now: Moment) -> Task {
  found = @task(db, id)
  if @refusal(action, found, now) is some(reason) { fail calls.forbidden(reason) }
  found
}

pub fn Teammate.check_has_free_sponsorship(self, db: State) {
  claim succeeds == (db.sponsorships_held(@team_id, @id) < @team.settings.limit)

  if @free_sponsorships(db) <= 0 {
    fail calls.forbidden("You've used all of your sponsorships. Withdraw one, and try again.")
      .with_code("none_left")
  }
}

pub fn Teammate.free_sponsorships(self, db: State) -> Int {
  @team.settings.limit - db.sponsorships_held(@team_id, @id)
}

// Refuses if one more task would put this worker over the work limit.
pub fn Teammate.check_has_room(self, db: State, worker_id: Str) {
  claim succeeds == (db.workload(@team_id, worker_id) < @team.settings.work_limit)

  if db.workload(@team_id, worker_id) >= @team.settings.work_limit {
    fail calls.forbidden(@no_room_message(db, worker_id))
  }
}

fn Teammate.no_room_message(self, db: State, worker_id: Str) -> Text {
  titles = db.tasks_worked_on_by(@team_id, worker_id)
    .map(((_, id)) => quoted_title(@task(db, id).wording.title))
  who: Text = if worker_id == @id {
    "you're"
  } else {
    "{isolated(account.name_of(db, worker_id))} is"
  }

  "The work limit is {@team.settings.work_limit}, and {who} already on {titles.join(", ")}."
}

pub type Action =
  | reword
  | sponsor
  | withdraw
  | start
  | close
  | hand_over
  | reopen
  | check_in
  | take_over
  | put_back

// Returns why this member may not do `action` to the task, or none if they may. Each card asks this
// too, so that the page offers only what the server would allow.
pub fn Teammate.refusal(self, action: Action, task: Task, now: Moment) -> Str? {
  // `State.rules` would hold if everything were refused, so these say just when an action isn't.
  claim if action is :sponsor {
    (result is none)
      == ((task.stage is :unstarted(sponsors) and not sponsors.has(@id))
        or (task.stage is :started(work) and work.closing?.outcome == some(:dropped)))
  }

  claim if action is :withdraw {
    (result is none) == (task.stage is :unstarted(sponsors) and sponsors.has(@id))
  }

  claim if action is :start { (result is none) == task.status(now).is_live() }
  claim if action is :close | :hand_over {
    (result is none)
      == (task.stage is :started(work)
        and work.closing is none
        and (work.worker_id == @id or @team.lead_id == @id))
  }

  claim if action is :reword {
    (result is none) == (task.author_id == @id or @team.lead_id == @id)
  }

  claim if action is :reopen {
    (result is none) == (task.stage is :started(work) and work.closing is not none)
  }

  claim if action is :check_in {
    (result is none)
      == (task.stage is :started(work) and work.closing is none and work.worker_id == @id)
  }

  claim if action is :take_over {
    (result is none) == (task.is_stalled(@team, now) and task.work()?.worker_id != some(@id))
  }

  claim if action is :put_back {
    (result is none)
      == (task.stage is :started(work)
        and work.closing is none
        and (work.worker_id == @id or @team.lead_id == @id or task.is_stalled(@team, now)))
  }

  status = task.status(now)
  match action {
    :reword => {
      if task.author_id != @id and not @is_lead() {
        return "Only the task's author or the lead can edit it."
      }
    }
    :sponsor => {
      if status is :in_progress | :finished { return has_no_sponsors }
      if task.is_sponsored_by(@id) { return "You already sponsor this task." }
    }
    :withdraw => {
      if task.stage is :started(_) { return has_no_sponsors }
      if not task.is_sponsored_by(@id) { return "You don't sponsor this task." }
    }
    :start => {
      if task.stage is :started(_) { return "Someone has already started this task." }
      if status is :lapsed {
        return "This task has lapsed. It needs a sponsor before it can be started."
      }
    }
    :close | :hand_over => {
      work = task.ongoing() else return not_in_progress
      if not @is_in_charge_of(work) {
        return "Only the person who is working on this, or the lead, can do that."
      }
    }
    :reopen => {
      if status is not :finished | :dropped { return "This task is already open." }
    }
    :check_in => {
      work = task.ongoing() else return not_in_progress
      if work.worker_id != @id {
        return "Only the person who is working on this can check in."
      }
    }
    :take_over => {
      work = task.ongoing() else return not_in_progress
      if work.worker_id == @id { return "You're already working on this task." }
      if not task.is_stalled(@team, now) { return "This task isn't stalled." }
    }
    :put_back => {
      work = task.ongoing() else return not_in_progress
      if not @is_in_charge_of(work) and not task.is_stalled(@team, now) {
        return "This task isn't stalled, so only its worker or the lead can put it back."
      }
    }
  }

  none
}

const has_no_sponsors = "This task has been started, so it has no sponsors now."
const not_in_progress = "This task isn't in progress."

fn Teammate.is_in_charge_of(self, work: Work) -> Bool { work.worker_id == @id or @is_lead() }

// Whatever others have done to an idea, a member can back it unless it's being done or is done.
pub proof fn no_idea_is_a_dead_end(me: Teammate, task: Task, now: Moment) {
  claim task.status(now) is :in_progress | :finished
    or task.is_sponsored_by(me.id)
    or me.refusal(:sponsor, task, now) is none
}

// Whatever the lead has chosen, any member can free a task that its worker has sat on for 90 days.
pub proof fn no_task_is_held_for_ever(me: Teammate, task: Task, now: Moment) {
  claim if task.ongoing() is some(work) and now >= work.quiet_since() + 24h * 90 {
    me.refusal(:put_back, task, now) is none
  }
}

// And nobody but the lead can touch the work of a teammate who has been on it within a day.
pub proof fn fresh_work_is_safe(me: Teammate, action: Action, task: Task, now: Moment) {
  claim if task.ongoing() is some(work)
      and me.team.members.has(work.worker_id)
      and now < work.quiet_since() + 24h
      and me.id != work.worker_id
      and not me.is_lead() {
    action is :reword or me.refusal(action, task, now) is not none
  }
}

// ## Mail

// Who is mailed when this member ends the work of `worker_id` on the task. A mail shows some of the
// task, so it's only for people who are still on the team.
pub fn Teammate.people_to_tell(self, accounts: Members, task: Task, worker_id: Str) -> Set<Text> {
  claim every id: Text {
    result.has(id)
      == ((id == task.author_id or id == worker_id or task.freed.has(id))
        and id != @id
        and @team.members.has(id)
        and accounts.get(id)?.disabled != some(true))
  }

  var involved = copy task.freed
  involved.add(task.author_id)
  involved.add(worker_id)
  involved.filter(
    id => id != @id and @team.members.has(id) and not account.is_disabled(accounts, id)
  )
}

// Mail can wait for days, so this is asked at each try. It's none if they may no longer be told.
pub fn address_to_tell(db: State, accounts: Members, team_id: Text, reader_id: Text) -> Text? {
  claim (result is not none)
    == (db.saved_team(team_id) is some(team)
      and team.members.has(reader_id)
      and accounts.get(reader_id)?.disabled == some(false))
  claim result is none or result == accounts.get(reader_id)?.name

  reader = try accounts.get(reader_id)
  is_on_team = db.teams.all_with_key(it => it.member, reader_id).keys().has(team_id)
  if is_on_team and not reader.disabled { reader.name } else { none }
}
