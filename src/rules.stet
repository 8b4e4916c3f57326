// The tests that `State.rules` applies to every change. Each compares the State before the change
// with the one after it, and `actor` is the user who made it.
import server/private_rows { Private }
import ./state { State }

// The claim in main.stet keeps any query or mutation from calling this.
fn opened<T>(stored: Private<T>) -> read T {
  from stored

  stored.read(private_rows.read_as(stored.owner)) else panic("a row's owner can read it")
}

// ## Teams

pub fn lead_controls_team(before: State, after: State, actor: Str) -> Bool {
  after.teams.all_changes(before.teams, (_, old_row, new_row) => {
    team = opened(new_row else return false)
    earlier = opened(old_row else return team.members.all(id => id == actor))
    only_actor_joined = team.members.all(id => id == actor or earlier.members.has(id))
    only_actor_left = earlier.members.all(id => id == actor or team.members.has(id))
    is_otherwise_same = team.settings == earlier.settings and team.lead_id == earlier.lead_id
    only_actor_joined and (earlier.lead_id == actor or (only_actor_left and is_otherwise_same))
  })
}
