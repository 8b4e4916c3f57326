// The link that lets people join a team. A team has at most one, and it works for whoever has it.
import server/backend { Tx, User }
import server/private_rows { Private }
import ./access
import ./account
import ./state { State }
import ./teams { Settings }

export query current_code(user: User, db: State, team_id: Text) -> Text? {
  access.code_for_lead(db, user, team_id)
}

// Any earlier link stops working.
export mutation renew(user: User, edit db: State, edit tx: Tx, team_id: Text) {
  var team = copy access.lead(db, user, team_id).team
  team.renew_link(edit tx)
  db.teams.put(team_id, Private(team_id, team))
  prove if (old db).is_valid() { db.is_valid() }
}

export mutation turn_off(user: User, edit db: State, team_id: Text) {
  var team = copy access.lead(db, user, team_id).team
  team.turn_off_link()
  db.teams.put(team_id, Private(team_id, team))
  prove if (old db).is_valid() { db.is_valid() }
}

pub data Invitation { settings: Settings, lead_name: Text, member_count: Int, is_member: Bool }

export query preview(user: User, db: State, team_id: Text, code: Text) -> Invitation {
  claim if succeeds { db.saved_team(team_id)?.code() == some(code) }

  team = access.inviting_team(db, team_id, code)
  Invitation {
    settings: team.settings,
    lead_name: account.name_of(db, team.lead_id),
    member_count: team.members.size,
    is_member: team.members.has(user.id),
  }
}

export mutation accept(user: User, edit db: State, team_id: Text, code: Text) {
  var team = access.inviting_team(db, team_id, code)
  team.members.add(user.id)
  db.teams.put(team_id, Private(team_id, team))
  prove if (old db).is_valid() { db.is_valid() }
}

// Nothing calls this. On `accept` itself, its claim would hide that body from the rules' proofs.
pub fn accepting_takes_the_code(user: User, edit db: State, team_id: Text, code: Text) {
  claim if succeeds { (old db).saved_team(team_id)?.code() == some(code) }

  accept(user, edit db, team_id, code)
}
