// A browser reorders a line by the direction of its letters, so a name that runs from right to left
// can draw the words around it into itself. Dialogs, notices and refusals are plain text, so this
// uses Unicode's isolates and not a tag.

const open_isolate = '\u{2068}'  // It takes its direction from the first letter inside.
const close_isolate = '\u{2069}'

// For a name or a title that's shown among other words. Don't save, search or mail the result.
pub fn isolated(text: Str) -> Text {
  if not text.chars.any(can_reorder) { return text }

  // The text's own marks mustn't close the isolate early, or keep it open.
  var inside = "", depth = 0
  for c in text.chars {
    if c is '\u{2066}'..='\u{2068}' { depth += 1 }
    if c == close_isolate {
      if depth == 0 { continue }
      depth -= 1
    }

    inside.push_char(if breaks_isolate(c) { ' ' } else { c })
  }

  "{open_isolate}{inside}{"{close_isolate}".repeat(depth + 1)}"
}

// These are the blocks that Unicode keeps for right-to-left scripts, and the marks that can reorder
// a line that runs from left to right.
fn can_reorder(c: Char) -> Bool {
  c is '\u{590}'..='\u{8ff}' | '\u{fb1d}'..='\u{fdff}' | '\u{fe70}'..='\u{fefc}'
    or c is '\u{10800}'..='\u{10fff}' | '\u{1e800}'..='\u{1efff}'
    or c is '\u{200f}' | '\u{202a}'..='\u{202e}' | '\u{2066}'..='\u{2069}'
}

// These are Unicode's separators of paragraphs and segments.
fn breaks_isolate(c: Char) -> Bool {
  c is '\t' | '\n' | '\u{b}' | '\r' | '\u{1c}'..='\u{1f}' | '\u{85}' | '\u{2029}'
}
