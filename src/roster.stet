// Who is on a team, and how they come off it.
import calls { Seen }
import fields
import text_search
import server/backend { Now, Request, Tx, User }
import server/members { Members }
import server/private_rows { Private }
import server/saved_state
import ./access { Teammate }
import ./account
import ./departure
import ./state { database, State, TaskKey }
import ./task { Task }

pub data Member {
  key id: Text,
  name: Text,
  is_lead: Bool,
  is_me: Bool,
  is_disabled: Bool,
  sponsorships: Int,
  workload: Int,
  // How many tasks would lapse if they left now.
  would_lapse: Int,
}

pub Member is fields.Fields

// A query that takes `db` can't read the accounts. A proof can't see into `read`, so a stranger is
// refused before that.
export query members(user: User, request: Request, now: Now, team_id: Text) -> List<Member> {
  (snapshot, accounts) = (database.state(), database.members())
  me = access.teammate(snapshot, user, team_id)
  saved_state.read(request, snapshot, db => list(db, me, accounts, now))
}

fn list(db: State, me: Teammate, accounts: Members, now: Moment) -> List<Member> {
  everyone = me.team.members.map(id => Member {
    id,
    name: account.name_of(db, id),
    is_lead: id == me.team.lead_id,
    is_me: id == me.id,
    is_disabled: account.is_disabled(accounts, id),
    sponsorships: db.sponsorships_held(me.team_id, id),
    workload: db.workload(me.team_id, id),
    would_lapse: count_hanging_on(db, me, id, now),
  })

  everyone.sorted_by(member => text_search.fold(member.name))
}

fn count_hanging_on(db: State, me: Teammate, member_id: Str, now: Moment) -> Int {
  db.tasks_sponsored_by(me.team_id, member_id)
    .count(((_, id)) => me.task(db, id).hangs_on(member_id, now))
}

export mutation pass_lead(user: User, edit db: State, edit tx: Tx, team_id: Text, member_id: Text) {
  me = access.lead(db, user, team_id)
  me.check_is_teammate(member_id)
  if account.is_disabled(tx.members, member_id) {
    fail calls.invalid("That person's account is disabled, so they can't be the lead.")
  }

  var team = copy me.team
  team.lead_id = member_id
  db.teams.put(team_id, Private(team_id, team))
}

export mutation take_lead(user: User, edit db: State, edit tx: Tx, team_id: Text) {
  me = access.successor(db, tx.members, user, team_id)
  var team = copy me.team
  team.lead_id = me.id
  team.turn_off_link()  // The new lead doesn't know who has been sent it.
  db.teams.put(team_id, Private(team_id, team))
}

// `would_lapse` is the number that the lead was warned of.
export mutation remove(
  user: User,
  edit db: State,
  edit tx: Tx,
  team_id: Text,
  member_id: Text,
  would_lapse: Seen<Int>,
) {
  claim before departure.take_off(_, _, leaver, _, _) {
    last count_hanging_on(member_id: leaver) returned lapses and lapses == would_lapse.value
  }

  me = access.lead(db, user, team_id)
  check_can_go(me, member_id)
  would_lapse.check_unchanged(count_hanging_on(db, me, member_id, tx.now))
  departure.take_off(edit db, me, member_id, tx.now, tx.new_id())
}

// `would_lapse` is the number that the leaver was warned of.
export mutation leave(
  user: User,
  edit db: State,
  edit tx: Tx,
  team_id: Text,
  would_lapse: Seen<Int>,
) {
  claim before departure.take_off(_, _, leaver, _, _) {
    last count_hanging_on(member_id: leaver) returned lapses and lapses == would_lapse.value
  }

  me = access.teammate(db, user, team_id)
  check_can_go(me, me.id)
  would_lapse.check_unchanged(count_hanging_on(db, me, me.id, tx.now))
  departure.take_off(edit db, me, me.id, tx.now, tx.new_id())
}

fn check_can_go(me: Teammate, member_id: Str) {
  me.check_is_teammate(member_id)
  if member_id == me.team.lead_id {
    fail calls.forbidden("Make someone else the lead before you leave.")
  }
}
