// A title, a comment or a name needs something to see. Their types can't say so, since rows that
// were saved before this rule still have to be read.
import unicode
import ./isolating { isolated }

pub fn is_visible(text: Str) -> Bool {
  text.chars.any(c => not (c.is_space() or is_control(c) or unicode.is_default_ignorable(c)))
}

// `unicode.category` would add its tables to the page.
fn is_control(c: Char) -> Bool { c is '\u{0}'..='\u{1f}' | '\u{7f}'..='\u{9f}' }

// An earlier release took titles that have nothing to see or click.
pub fn shown_title(title: Str) -> Text {
  if is_visible(title) { title } else { "Untitled" }
}

// For a sentence that names the task.
pub fn quoted_title(title: Str) -> Text { "“{isolated(shown_title(title))}”" }
