// These tests break each rule in `State.rules` on purpose. The mutations never do, so nothing else
// would notice if a rule were weakened or removed.
import server/saved_state
import ./roles { Role }
import ./team { Settings, Team }

// Ann leads the team "web", and Bo and Cy are on it.
fn sample_state() -> State {
  var db = State {}
  settings = Settings { name: "Web", grace_days: 7, limit: 2 }
  members: List<Text> = ["ann", "bo", "cy"]
  db.teams.insert("web", Private("web", Team {
    settings,
    lead_id: "ann",
    members: Set.of(members),
  }))

  db
}

// Returns the name of the rule that this edit would break, if any.
fn broken_by(actor: Str, role: Int = 0, make_edit: fn(edit State)) -> Text? {
  before = sample_state()
  var after = copy before, tx = saved_state.fake_tx(actor, Moment.epoch(), role)
  make_edit(edit after)
  saved_state.run_rules(before, after, edit tx)
  tx.broken_rule.map(rule => "{rule.text()}")
}

fn edit_team(edit db: State, change: fn(edit Team)) {
  var team = copy opened(db.teams.get("web") else panic("the sample has it"))
  change(edit team)
  db.teams.put("web", Private("web", team))
}

test "only staff can set someone else's name" {
  expect broken_by("ann", db => db.names.put("ann", "Ann")) is none
  expect broken_by("bo", db => db.names.put("ann", "Ann")) is not none
  expect broken_by("bo", Role.staff.rank(), db => db.names.put("ann", "Ann")) is none
}

fn expect_only_lead_may(change: fn(edit Team)) {
  expect broken_by("ann", db => edit_team(edit db, change)) is none
  expect broken_by("bo", db => edit_team(edit db, change))
    == "only its lead changes a team, though anyone may join or leave"
}

test "only the lead changes the settings, passes on the lead or removes someone" {
  expect_only_lead_may(team => { team.settings.grace_days = 30 })
  expect_only_lead_may(team => { team.settings.limit = 10 })
  expect_only_lead_may(team => { team.lead_id = "bo" })
  expect_only_lead_may(team => { team.members.swap_remove("cy") })
}

test "people join and leave by themselves, and no team is removed" {
  expect broken_by("di", db => edit_team(edit db, team => { team.members.add("di") })) is none
  expect broken_by("ann", db => edit_team(edit db, team => { team.members.add("di") })) is not none
  expect broken_by("cy", db => edit_team(edit db, team => { team.members.swap_remove("cy") }))
    is none
  expect broken_by("ann", db => db.teams.remove("web")) is not none
}
