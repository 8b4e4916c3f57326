// The lists that only grow, and so are searched and sent a page at a time.
import calls
import text_search
import extra/data_table { Query, ServerPage }
import server/backend { Now, User }
import ../share/searching { max_search_length }
import ./access { Teammate }
import ./account
import ./cards { Card }
import ./lists
import ./state { State, TaskKey }
import ./task { Task }

// The tasks that have lapsed.
export query shelf(
  user: User,
  db: State,
  now: Now,
  team_id: Text,
  query: Query,
) -> ServerPage<Card> {
  // It searches just the team's lapsed tasks, and all of them.
  claim if succeeds { search called }
  claim before search(_, _, keys, _, _) {
    every key: TaskKey {
      keys.has(key)
        == (key.0 == team_id and db.saved_task(key) is some(task) and task.status(now) is :lapsed)
    }
  }

  me = access.teammate(db, user, team_id)
  search(db, me, lists.lapsed(db.tasks, team_id, now), short(query), now)
}

// The tasks that have been finished or dropped.
export query closed(
  user: User,
  db: State,
  now: Now,
  team_id: Text,
  query: Query,
) -> ServerPage<Card> {
  me = access.teammate(db, user, team_id)
  search(db, me, db.tasks.all_with_key(it => it.closed, team_id).keys(), short(query), now)
}

// Each word is looked for in every task, and reading an order takes the square of its length.
type ShortQuery = Query
  where it.search.char_count() <= max_search_length and it.sort.size + it.filter.size <= 200

fn short(query: Query) -> ShortQuery {
  ShortQuery.of(query) else fail calls.invalid("That search is too long.")
}

// What a task is sorted by. A closed one has its worker and the time that it was closed, and a
// lapsed one has its author and the time that it lapsed.
data Entry { key: TaskKey, title: Text, person: Text, date: Moment }

fn search(
  db: State,
  me: Teammate,
  keys: [TaskKey],
  query: ShortQuery,
  now: Moment,
) -> ServerPage<Card> {
  words = query.search_words()
  var found = keys.filter_map(key => entry_if_matching(db, key, me.task(db, key.1), words))
  order = query.order("-date")
  match order.field {
    "title" => found.sort_by(entry => entry.title)
    "person" => found.sort_by(entry => entry.person)
    else => found.sort_by(entry => entry.date)
  }

  if order.is_descending { found.reverse() }
  page = query.page_of(found.map(entry => entry.key))
  ServerPage { rows: cards.for_keys(db, me, page.rows, now), total: page.total, query }
}

// Each word has to be in the task's title, its notes or its person's name.
fn entry_if_matching(db: State, key: TaskKey, task: Task, words: [Text]) -> Entry? {
  title = text_search.fold(task.wording.title)
  person = text_search.fold(account.name_of(db, task.work()?.worker_id else task.author_id))
  if not words.is_empty() {
    text = "{title} {person} {text_search.fold(task.wording.notes)}"
    if not words.all(word => text.contains(word)) { return none }
  }

  Entry { key, title, person, date: task.work()?.closing?.at else task.lapses_at() }
}
