// Who may see and do what. Queries and mutations get their rows from these functions, and don't
// test the user themselves.
import calls
import server/backend { User }
import server/private_rows { Reader }
import ./state { State }
import ./task { Task }
import ./team { Team }

// ## Teams

// Someone who is on a team right now. Only `teammate` makes one, and it can't be saved, so each
// call tests the membership afresh.
pub check Teammate {
  pub readonly id: Text,
  pub readonly team_id: Text,
  pub readonly team: Team,
  reader: Reader,
}

// A stranger gets the same answer whether or not the team exists.
pub fn teammate(db: State, user: User, team_id: Str) -> Teammate {
  claim if succeeds {
    result.id == user.id
      and result.team_id == team_id
      and result.reader.owner == team_id
      and db.teams.row(team_id) is some(row)
      and row.read(result.reader) is some(saved)
      and saved.members.has(user.id)
  }

  reader = private_rows.read_as(team_id)
  if db.teams.get(team_id) is some(stored)
      and stored.read(reader) is some(team)
      and team.members.has(user.id) {
    return Teammate { id: user.id, team_id, team, reader }
  }

  fail calls.not_found("You aren't on this team. Its lead can send you an invitation link.")
}

pub fn Teammate.is_lead(self) -> Bool { @team.lead_id == @id }

pub fn lead(db: State, user: User, team_id: Str) -> Teammate {
  claim if succeeds { result.team.lead_id == user.id }

  me = teammate(db, user, team_id)
  if not me.is_lead() { fail calls.forbidden("Only the team's lead can do that.") }
  me
}

// A link's holder gets the team's own row, and no way to read its tasks.
pub fn inviting_team(db: State, team_id: Str, code: Str) -> Team {
  claim if succeeds { result.invitation_code is some(current) and current == code }

  if db.teams.get(team_id) is some(stored)
      and stored.read(private_rows.read_as(team_id)) is some(team)
      and team.invitation_code == code {
    return team
  }

  fail calls.not_found("This invitation link no longer works. Ask the team's lead for a new one.")
}

// ## Tasks

// Every member may see all of their team's tasks.
pub fn Teammate.task(self, db: State, id: Str) -> Task {
  if db.tasks.get((@team_id, id)) is some(stored) and stored.read(@reader) is some(found) {
    return found
  }

  fail calls.not_found("This team has no such task.")
}
