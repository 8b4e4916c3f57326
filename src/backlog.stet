// The living list.
import server/backend { Now, User }
import ./access
import ./cards { Card }
import ./state { State }

// The tasks with the most sponsors come first, and then those whose grace ends soonest.
export query live_tasks(user: User, db: State, now: Now, team_id: Text) -> List<Card> {
  me = access.teammate(db, user, team_id)
  sponsored = db.tasks.all_with_key(it => it.sponsored, team_id).keys()
  in_grace = db.tasks.all_by(it => it.unsponsored).under(team_id).after((team_id, now)).keys()
  found = cards.for_keys(db, me, sponsored + in_grace, now)
  found.sorted_by(card => (-card.sponsor_names.size, card.added_at + card.grace))
}
