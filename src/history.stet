// What has happened to a task, and what people have said about it.
import server/backend { Tx, User }
import server/private_rows { Private }
import ../share/isolating { isolated }
import ./access { Teammate }
import ./account
import ./entered
import ./event { Event, Happening }
import ./state { State }

pub type Comment = event.Comment

// `deed` follows the name, as in "Ann" and "sponsored it".
pub data Line {
  key id: Text,
  actor_name: Text,
  at: Moment,
  deed: Text,
  comment: Text?,
  old_notes: Text?,
}

// The oldest line comes first. `earlier` is the cursor for the lines before these, if there are
// any.
pub data Excerpt { lines: List<Line>, earlier: Text? }

// The cursor for the latest lines is "".
export query of_task(user: User, db: State, team_id: Text, id: Text, cursor: Text = "") -> Excerpt {
  // However long the history grows, the reply stays small enough to send.
  claim if succeeds { result.lines.size <= 100 }

  me = access.teammate(db, user, team_id)
  page = db.history.all().under((team_id, id)).reversed().page(cursor, 100, (key, stored) => {
    Event { actor_id, at, happening } = me.read(stored) else panic("it's under this team's key")
    some(Line {
      id: key.2,
      actor_name: account.name_of(db, actor_id),
      at,
      deed: describe(db, actor_id, happening),
      comment: if happening is :commented(text) { text } else { none },
      old_notes: match happening {
        :notes_replaced(notes) | :wording_replaced(_, notes) => notes
        else => none
      },
    })
  })

  Excerpt { lines: page.items.reversed(), earlier: page.next }
}

fn describe(db: State, actor_id: Str, happening: Happening) -> Text {
  match happening {
    :added => "added this task"
    :renamed(old_title) => "renamed it from “{isolated(old_title)}”"
    :notes_replaced(_) | :notes_edited => "edited its notes"
    :wording_replaced(old_title, _) | :rewritten(old_title) =>
      "renamed it from “{isolated(old_title)}” and edited its notes"
    :commented(_) => "commented"
    :sponsored => "sponsored it"
    :revived => "sponsored it, which brought it back from the shelf"
    :brought_back => "sponsored it, which brought it back after it was dropped"
    :withdrew => "withdrew their sponsorship"
    :sponsor_left(id) if id == actor_id => "left the team, which ended their sponsorship"
    :sponsor_left(id) => "removed its sponsor {isolated(account.name_of(db, id))} from the team"
    :started(0) => "started it"
    :started(freed) => "started it, which freed {freed.with_noun("sponsorship", "sponsorships")}"
    :handed_over(id) => "handed it to {isolated(account.name_of(db, id))}"
    :checked_in => "checked in, and is still on it"
    :taken_over(id) => "took it over from {isolated(account.name_of(db, id))}"
    :put_back(id) => "put it back, which ended {isolated(account.name_of(db, id))}'s work on it"
    :finished => "finished it"
    :dropped => "dropped it"
    :reopened => "reopened it"
  }
}

export mutation comment(
  user: User,
  edit db: State,
  edit tx: Tx,
  team_id: Text,
  id: Text,
  text: Comment,
) {
  me = access.teammate(db, user, team_id)
  _ = me.task(db, id)  // This fails if there's no such task.
  entered.check_comment(text, "text")
  record(edit db, edit tx, me, id, :commented(text))
}

pub fn record(edit db: State, edit tx: Tx, me: Teammate, id: Str, happening: Happening) {
  event = Event { actor_id: me.id, at: tx.now, happening }
  db.history.insert((me.team_id, id, tx.new_id()), Private(me.team_id, event))
}
