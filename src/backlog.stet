// The lists on the backlog screen: the live tasks, and "Put back".
import extra/data_table { Query }
import server/backend { Now, User }
import ./access { Teammate }
import ./cards { Card }
import ./lists
import ./state { State, TaskKey }

// The tasks with the most sponsors come first, and then those whose grace ends soonest.
export query live_tasks(user: User, db: State, now: Now, team_id: Text) -> List<Card> {
  // It has only live tasks, and it has all of them.
  claim if succeeds {
    every card in result { card.is_true_to(db, team_id, now) and card.status.is_live() }
  }

  claim if succeeds {
    every id: Text {
      if db.saved_task((team_id, id)) is some(task) and task.status(now).is_live() {
        any card in result { card.id == id }
      }
    }
  }

  me = access.teammate(db, user, team_id)
  keys = lists.sponsored(db.tasks, team_id) + lists.in_grace(db.tasks, team_id, now)
  found = cards.for_keys(db, me, keys, now)
  found.sorted_by(card => (-card.sponsor_names.size, card.added_at + card.grace))
}

const notice_period = 24h * 7

// Lapsed tasks have no limit, so these are sent a page at a time. The latest comes first.
pub data PutBack { cards: List<Card>, has_earlier: Bool }

// The tasks that this member once sponsored, and might want to again.
export query put_back(user: User, db: State, now: Now, team_id: Text, page: Int = 1) -> PutBack {
  // It pages through all of the tasks that they have to be told of, and no others.
  claim if succeeds { page_of called }
  claim before page_of(_, _, keys, _, _) {
    every key: TaskKey {
      keys.has(key)
        == (key.0 == team_id
          and db.saved_task(key) is some(task)
          and task.put_back_at is some(at)
          and now - 168h < at
          and task.freed.has(user.id)
          and task.stage is :unstarted(sponsors)
          and not sponsors.has(user.id))
    }
  }

  me = access.teammate(db, user, team_id)
  recent = lists.put_back_after(db.tasks, team_id, now - notice_period)
  page_of(db, me, once_sponsored(db, me, recent), page, now)
}

fn once_sponsored(db: State, me: Teammate, keys: [TaskKey]) -> List<TaskKey> {
  claim if succeeds {
    every key: TaskKey {
      result.has(key) == (keys.has(key) and is_former_sponsor(db, me, key.1))
    }
  }

  var found = List<TaskKey>()
  for key in keys {
    task = me.task(db, key.1)
    if task.freed.has(me.id) and not task.is_sponsored_by(me.id) { found.push(key) }
  }

  found
}

spec fn is_former_sponsor(db: State, me: Teammate, id: Text) -> Bool {
  db.saved_task((me.team_id, id)) is some(task)
    and task.freed.has(me.id)
    and not task.is_sponsored_by(me.id)
}

fn page_of(db: State, me: Teammate, keys: [TaskKey], page: Int, now: Moment) -> PutBack {
  shown = Query { page, page_size: 100 }.page_of(keys.reversed()).rows
  PutBack { cards: cards.for_keys(db, me, shown, now), has_earlier: shown.last() != keys.first() }
}
