// Refuses newly entered text that has nothing visible, just as its type refuses blank text. `field`
// says where a form shows the message.
import calls
import json { Json }
import ../share/visible { is_visible }
import ./event { Comment }
import ./state { UserName }
import ./task { Title }
import ./team { TeamName }

pub fn check_title(title: Str, field: Str) { check(title, blank_title, field) }
pub fn check_comment(comment: Str, field: Str) { check(comment, blank_comment, field) }
pub fn check_team_name(name: Str, field: Str) { check(name, blank_team_name, field) }
pub fn check_user_name(name: Str, field: Str) { check(name, blank_user_name, field) }

fn check(text: Str, message: Str, field: Str) {
  if not is_visible(text) { fail calls.invalid(message, field: field) }
}

const blank_title = message_if_blank<Title>()
const blank_comment = message_if_blank<Comment>()
const blank_team_name = message_if_blank<TeamName>()
const blank_user_name = message_if_blank<UserName>()

// The message after a `where` can't be a constant, so this gets it by reading an empty text as a T.
// That happens once, as the server is built.
fn message_if_blank<T: Json + Owned>() -> Text {
  _ = json.decode<T>(`""`) catch refusal { return "{refusal.reason}" }
  panic("the type refuses blank text")
}
