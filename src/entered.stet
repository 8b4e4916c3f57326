// Refuses newly entered text that has nothing visible. Each message is the one that the text's type
// gives when it's blank, and `field` says where a form shows it.
import calls
import ../share/visible { is_visible }

pub fn check_title(title: Str, field: Str) {
  check(title, "Enter a title of up to 120 characters.", field)
}

pub fn check_comment(comment: Str, field: Str) {
  check(comment, "Write a comment of up to 2,000 characters.", field)
}

pub fn check_team_name(name: Str, field: Str) {
  check(name, "Enter a name of up to 60 characters.", field)
}

pub fn check_user_name(name: Str, field: Str) {
  check(name, "Enter a name of up to 100 characters.", field)
}

fn check(text: Str, message: Str, field: Str) {
  if not is_visible(text) { fail calls.invalid(message, field: field) }
}
