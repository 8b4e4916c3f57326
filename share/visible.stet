// A title, a comment or a name needs something to see. Their types can't say so, since rows that
// were saved before this rule still have to be read, so src/entered.stet refuses what's newly
// entered.
import unicode

pub fn is_visible(text: Str) -> Bool {
  text.chars.any(c => not (c.is_space() or is_control(c) or unicode.is_default_ignorable(c)))
}

// `unicode.category` would add its tables to the page.
fn is_control(c: Char) -> Bool { c is '\u{0}'..='\u{1f}' | '\u{7f}'..='\u{9f}' }
