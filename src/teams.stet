// Starting a team, finding one's teams, and changing a team's settings.
import calls { Edit }
import server/backend { Tx, User }
import server/private_rows { Private }
import ../share/isolating { isolated }
import ./access
import ./account
import ./entered
import ./state { State }
import ./team { Team }

pub type Settings = team.Settings

pub data TeamSummary { key id: Text, settings: Settings, member_names: List<Text>, is_lead: Bool }

export query mine(user: User, db: State) -> List<TeamSummary> {
  team_ids = db.teams.all_with_key(it => it.member, user.id).keys()
  team_ids.map(team_id => summarize(db, access.teammate(db, user, team_id)))
}

export query one(user: User, db: State, team_id: Text) -> TeamSummary {
  summarize(db, access.teammate(db, user, team_id))
}

fn summarize(db: State, me: access.Teammate) -> TeamSummary {
  TeamSummary {
    id: me.team_id,
    settings: me.team.settings,
    member_names: me.team.members.map(id => account.name_of(db, id)),
    is_lead: me.is_lead(),
  }
}

// Returns the id of the new team, which the user leads.
export mutation create(user: User, edit db: State, edit tx: Tx, settings: Settings) -> Text {
  entered.check_team_name(settings.name, "settings.name")
  team_id = tx.new_id()
  db.teams.insert(team_id, Private(team_id, Team(settings, user.id)))
  team_id
}

export mutation change_settings(
  user: User,
  edit db: State,
  team_id: Text,
  change: Edit<Settings>,
) -> Settings {
  var team = copy access.lead(db, user, team_id).team
  settings = change.over(team.settings)
  if settings.name != team.settings.name { entered.check_team_name(settings.name, "change.name") }

  team.settings = settings
  limit = team.settings.limit

  // The only other way to keep everyone within the limit would be to withdraw for them.
  if not team.members.all(id => db.sponsorships_held(team_id, id) <= limit) {
    fail calls.invalid(too_low_message(db, team_id, team))
  }

  db.teams.put(team_id, Private(team_id, team))
  prove if (old db).is_valid() { db.is_valid() }
  team.settings
}

fn too_low_message(db: State, team_id: Str, team: Team) -> Text {
  limit = team.settings.limit
  over = team.members.filter(id => db.sponsorships_held(team_id, id) > limit)
  names = over.map(id => isolated(account.name_of(db, id))).join(" and ")
  "The limit can't be lower than what someone holds. Ask {names} to withdraw down to {limit} first."
}
