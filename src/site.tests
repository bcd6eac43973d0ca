fn quoted(text: Str) -> List<Text> {
  site = Site.parse(text)
  site.observations.map(observation => site.quote(observation))
}

test "each kind of line is read" {
  text = "# Trench 1\n1 above 2\n\n  3\tbelow 2  # a pit\n3 same   as 4\n5\n"
  expect quoted(text) == ["line 2: 1 above 2", "line 4: 3 below 2", "line 5: 3 same as 4"]
  expect Site.parse(text).names == ["1", "2", "3", "4", "5"]
}

test "any system's line endings and a byte-order mark are accepted" {
  end = each("\n", "\r\n", "\r")
  expect quoted("\u{feff}# Trench 1{end}1 above 2{end}") == ["line 2: 1 above 2"]
}

test "numbers are filed by value, and different spellings are different layers" {
  expect Site.parse("a9\nA10\n10\nA9\n9\n09\n9b").names
    == ["09", "9", "9b", "10", "A9", "A10", "a9"]
}

test "a line that isn't an observation is refused" {
  line = each("1 2", "1 above", "1 over 2", "1 same 2", "1 above 2 3", "1 above #2")
  expect Site.parse("1\n{line}") fails BadLine { line: 2, mistake: :not_an_observation }
}

test "a name that can't go on a card is refused" {
  name = each("123456789", "1>2", "1,2", "A#2", "é", "a\0")
  expect Site.parse(each("{name}", "{name} above 1", "1 above {name}")) fails BadLine {
    line: 1,
    mistake: :bad_name(_),
  }
}

expect Site.parse("12345678\nT1/a-_.").names.size == 2
expect Site.parse("").names.is_empty()

test "any text is either read or refused" (text: Text) {
  _ = Site.parse(text) catch _ {}
}

test "a bad name can't send codes to the terminal" {
  expect not BadLine { line: 1, mistake: :bad_name("\x1b[8mx") }.message().contains("\x1b")
}
