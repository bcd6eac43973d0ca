// A plain account of what twins share: the name in capitals, with each run of digits written as its
// value. It calls none of the real code.
pub fn plain_spelling(name: Str) -> Text {
  var plain = "", digits = ""
  for c in "{name} ".upper_ascii().chars {
    if c is '0'..='9' {
      digits.push_char(c)
    } else {
      if digits.to_int() is some(value) { plain.add("{value}") }
      digits.clear()
      plain.push_char(c)
    }
  }

  plain
}

test "a name is always set beside its first spelling and line" {
  var spellings = Spellings()
  expect spellings.add("A1", 1) == :first and spellings.add("A10", 2) == :first
  expect spellings.add("a01", 3) == :twin_of(Spelling { name: "A1", line: 1 })
  expect spellings.add("a01", 4) == :twin_of(Spelling { name: "A1", line: 1 })
  expect spellings.add("A1", 5) == :again(1) and spellings.add("A1", 6) == :again(1)
}
