test "a character is visible unless Unicode calls it white space, a control or default-ignorable" {
  var hidden = Set<Int>()
  for property in ["White_Space", "Cc", "Default_Ignorable_Code_Point"] {
    ranges = unicode.property_ranges(property) else panic("Unicode has it")
    for range in ranges.chunks(2) {
      for code in range[0]..=range[1] { hidden.add(code) }
    }
  }

  for code in 0..=0x10ffff {
    c = Char.of(u32(code)) else continue
    expect is_visible("{c}") == not hidden.has(code)
  }
}

test "one visible character is enough, wherever it is" (before: Text, after: Text) {
  expect is_visible("{before}.{after}")
}

expect not is_visible("") and not is_visible("\u{200e} \n\u{200f}")
