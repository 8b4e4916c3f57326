table Piece     | text: Str {
  latin         | "a"
  hebrew        | "ד"
  arabic_digit  | "٣"
  override      | "\u{202e}"
  end_override  | "\u{202c}"
  left_isolate  | "\u{2066}"
  right_isolate | "\u{2067}"
  first_isolate | "\u{2068}"
  end_isolate   | "\u{2069}"
  paragraph     | "\u{2029}"
  line_feed     | "\n"
}

test "whatever marks a name has, its isolate ends just where it does" (pieces: List<Piece>) {
  name = "ש" + pieces.map(piece => piece.text).join("")
  shown = isolated(name)
  var depth = 0
  for at, c in shown.chars.list() {
    expect (depth == 0) == (at == 0) and c is not '\u{2029}' | '\n'
    if c is '\u{2066}'..='\u{2068}' { depth += 1 }
    if c == '\u{2069}' { depth -= 1 }
  }

  expect depth == 0 and letters(shown) == letters(name)
}

fn letters(text: Str) -> List<Char> { text.chars.list().filter(c => c is 'a' | 'ד' | '٣' | 'ש') }

test "a letter of any right-to-left script is isolated, and so is each mark that can reorder" {
  for c in "דعܐދߊࠀࡀיִﷲﻼ𐤀𐴀𞤀\u{61c}\u{200f}\u{202b}\u{202d}\u{202e}".chars {
    expect isolated("{c}") == "\u{2068}{c}\u{2069}"
  }
}

expect ["Ann", "Café 3", "李", "🔥", "\u{200e}"].all(name => isolated(name) == name)
