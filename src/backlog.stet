// The living list.
import server/backend { Now, User }
import ./access
import ./cards { Card }
import ./lists
import ./state { State }

// The tasks with the most sponsors come first, and then those whose grace ends soonest.
export query live_tasks(user: User, db: State, now: Now, team_id: Text) -> List<Card> {
  // It has only live tasks, and it has all of them.
  claim if succeeds {
    every card in result { card.is_true_to(db, team_id, now) and card.status.is_live() }
  }

  claim if succeeds {
    every id: Text {
      if db.saved_task((team_id, id)) is some(task) and task.status(now).is_live() {
        any card in result { card.id == id }
      }
    }
  }

  me = access.teammate(db, user, team_id)
  keys = lists.sponsored(db.tasks, team_id) + lists.in_grace(db.tasks, team_id, now)
  found = cards.for_keys(db, me, keys, now)
  found.sorted_by(card => (-card.sponsor_names.size, card.added_at + card.grace))
}
