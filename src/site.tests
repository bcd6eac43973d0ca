import random
import ./complaints { complaint, hidden_line_message, no_form_message }
import ./digs { Dig }
import ./lines { BadLine }
import ./twins { plain_spelling }

fn quoted(text: Str) -> List<Text> {
  site = Site.parse(text)
  site.observations.map(observation => site.quote(observation))
}

test "each kind of line is read" {
  text = "# Trench 1\n1 above 2\n\n  3\tbelow 2  # a pit\n3 same   as 4\n5\n"
  expect quoted(text) == ["line 2: 1 above 2", "line 4: 3 below 2", "line 5: 3 same as 4"]
  expect Site.parse(text).names == ["1", "2", "3", "4", "5"]
}

test "any system's line endings and a byte-order mark are accepted" {
  end = each("\n", "\r\n", "\r")
  expect quoted("\u{feff}# Trench 1{end}1 above 2{end}") == ["line 2: 1 above 2"]
}

test "an observation after a Unicode line break isn't lost in the comment before it" {
  expect Site.parse("1 above 2\n# Trench 2\u{2028}2 above 3\n") fails BadLine { line: 2, .. }
}

// All that Unicode counts as ending a line.
const line_ends: List<Text> = ["\n", "\r", "\r\n", "\x0b", "\x0c", "\u{85}", "\u{2028}", "\u{2029}"]

test "however its lines end, a file is read whole or refused" {
  lines = ["", "# a pit", " 3", "3 above 4", "5 below 3 # a floor"]
  (first, second, third) = (lines[each(0..5)], lines[each(0..5)], lines[each(0..5)])
  plain = Site.parse("{first}\n{second}\n{third}")
  for one in line_ends {
    for other in line_ends {
      site = Site.parse("{first}{one}{second}{other}{third}") catch _ {
        expect not line_ends[..3].has(one) or not line_ends[..3].has(other)
        continue
      }

      expect site.names == plain.names and site.observations.size == plain.observations.size
    }
  }
}

test "a line break that hides nothing may be in a comment" {
  end = line_ends[each(0..line_ends.size)]
  expect quoted("1 above 2 # a pit{end} # its fill{end} ") == ["line 1: 1 above 2"]
}

test "a line break after any # is reported before the line's form, its names or a twin" {
  line = each("1 over 2 # a pit", "1 above - # a pit", "01 # a pit", "1 above 2#pit", "1#pit")
  expect complaint(:observations, "1\n{line}\x0b2 above 3") == hidden_line_message(2)
}

test "numbers are filed by value, and capitals before small letters" {
  expect Site.parse("a8\nA10\n10\nA9\n9\n08\n011\n9b").names
    == ["08", "9", "9b", "10", "011", "A9", "A10", "a8"]
}

test "a line that isn't an observation is refused" {
  line = each("1 2", "1 above", "1 over 2", "1 same 2", "1 above 2 3", "1 above #A2")
  expect complaint(:observations, "1\n{line}") == no_form_message(:observations, 2)
}

fn has_bad_name(line: Str) -> Bool {
  complaint(:observations, line) is some(message)
    and message.starts_with("line 1: ")
    and message.contains("can't go on a card")
}

test "a name that can't go on a card is refused" {
  name = each("123456789", "1>2", "1,2", "A#2", "é", "a\0")
  expect has_bad_name(each("{name}", "{name} above 1", "1 above {name}"))
}

expect Site.parse("12345678\nT1/-_.a").names.size == 2
expect Site.parse("").names.is_empty()

test "any text is either read or refused" (text: Text) {
  _ = Site.parse(text) catch _ {}
}

test "a bad name can't send codes to the terminal" {
  expect complaint(:observations, "\x1b[8mx") is some(message)
    and message.starts_with("line 1: \"\u{fffd}[8mx\"")
    and not message.contains("\x1b")
}

test "a layer can be named after a relation" {
  expect quoted("above above below\nsame same as as")
    == ["line 1: above above below", "line 2: same same as as"]
}

test "a name may hold just the characters that README.md lists" {
  allowed = "ABCDEFGHIJKLMNOPQRSTUVWXYZabcdefghijklmnopqrstuvwxyz0123456789.-_/"
  for code in 0..256 {
    name = "a{Char(u8(code))}b"
    expect (Name.of(name) is not none) == (code < 128 and allowed.has(u8(code)))
  }
}

test "wherever a name stands, it's read just if it begins and ends with a letter or a digit" {
  ends = "ABCDEFGHIJKLMNOPQRSTUVWXYZabcdefghijklmnopqrstuvwxyz0123456789"
  line = each("N", "N above x1", "x1 below N", "N same as x1", "x1 same as N # a pit")
  for c in (ends + ".-_/").chars {
    for name in ["{c}", "{c}{c}", "{c}.2", "2.{c}", "1234567{c}"] {
      if ends.contains("{c}") {
        expect Site.parse(line.replace("N", name)).names.has(name)
      } else {
        expect has_bad_name(line.replace("N", name))
      }
    }
  }
}

fn twin_message(line: Int, name: Str, first_line: Int, first: Str) -> Text {
  "line {line}: \"{name}\" may be another spelling of \"{first}\""
    + ", which first appears on line {first_line}"
}

test "twins differ only in capitals and leading zeros" {
  for (first, name) in [("7", "007"), ("A1", "a01"), ("0", "00"), ("00000001", "1")] {
    expect complaint(:observations, "{first} same as {name}") == twin_message(1, name, 1, first)
  }

  for (first, name) in [("1.2", "1.20"), ("A", "A0"), ("101", "11"), ("1-2", "1_2")] {
    expect complaint(:observations, "{first} same as {name}") is none
  }
}

test "of any two short names, the second is refused just if they're twins" {
  ends = ["0", "1", "a", "A"]
  middles = ["", "0", "1", "a", ".", "00", "01", ".0", "0."]
  var names = ends.map(end => "{end}")
  for start in ends {
    for middle in middles { names += ends.map(end => "{start}{middle}{end}") }
  }

  for first in names {
    for name in names {
      if name != first and plain_spelling(name) == plain_spelling(first) {
        expect complaint(:observations, "{first}\n{name}") == twin_message(2, name, 1, first)
      } else {
        expect complaint(:observations, "{first}\n{name}") is none
      }
    }
  }
}

test "a file is refused at its first twin, unless another bad line comes first" (seed: u32) {
  names = ["7", "07", "007", "70", "A1", "a01", "1.2", "1.02", "1.20", "0", "00", "x", "y", "z"]
  var rng = random.new(seed), text = "", seen = List<(Text, Int)>(), expected: Text? = none
  for line in 1..=rng.between(1, 12) {
    if rng.chance(0.05) {
      text.add("x over y\n")
      expected = expected else no_form_message(:observations, line)
      continue
    }

    named = List.filled_by(rng.below(3), _ => names[rng.below(names.size)])
    text.add(named.join([" above ", " below ", " same as "][rng.below(3)]))
    text.add(" # {names[rng.below(names.size)]}\n")
    for name in named {
      twin = seen.first_where(
        ((other, _)) => other != name and plain_spelling(other) == plain_spelling(name)
      )
      if expected is none and twin is some((first, first_line)) {
        expected = twin_message(line, name, first_line, first)
      }

      seen.push((name, line))
    }
  }

  expect complaint(:observations, text) == expected
}

test "a bad name's message has the code of its first character outside ASCII" (drawn: Char) {
  c = if Int(drawn) < 128 { each('\u{80}', '\u{a0}', '\u{200b}', '🏺') } else { drawn }
  for name in ["{c}", "{c}2", "2{c}", "1{c}2é", "-\x1b{c}", "123456789{c}\u{feff}"] {
    message = complaint(:observations, "1 above {name}") else panic("the name was accepted")
    code = message.cut_text(" U+").1?.cut(' ').0 else panic("there's no code")
    expect code.parse_digits(16) == Int(c) and code == code.upper_ascii()
    expect code.size == 4 or (code.size > 4 and not code.starts_with("0"))
  }
}

test "a bad name that's all ASCII gets no code" {
  expect complaint(:observations, each("-", "1,2", "1\x7f")) is some(message)
    and not message.contains("U+")
}

test "a line that fits no form gets the code of its first character outside ASCII" {
  (line, code) = each(
    ("\u{feff}# Trench 2", "U+FEFF"),
    ("1\u{a0}above 2é", "U+00A0"),
    ("1 above 2 🏺 # é", "U+1F3FA"),
    ("1#é 2", "U+00E9"),
    ("1 abové 2 # a pit\u{85}2 above 3", "U+00E9"),
  )
  expect complaint(:observations, "1\n{line}")
    == "{no_form_message(:observations, 2)}. The line has {code} in it"
}

expect complaint(:observations, "1\n1 over 2 # fossé") == no_form_message(:observations, 2)

test "every observation of an untidy file is read, with its own line number" (seed: u32) {
  dig = Dig.draw(seed)
  var rng = random.stream(seed, 1), text = "", line = 0
  var expected = List<Observation>()
  for note in dig.notes {
    if rng.chance(0.2) {
      text.add([" \n", "# 1 above 2\r", " \t\r\n"][rng.below(3)])
      line += 1
    }

    text.add(["", " ", "\t"][rng.below(3)])
    text.add(dig.line(note).replace(" ", [" ", "\t", "   "][rng.below(3)]))
    text.add(["", " ", " # x below y", "\t#é"][rng.below(4)])
    text.add(["\n", "\r", "\r\n"][rng.below(3)])
    line += 1
    relation = match note.kind {
      :above => Relation.above
      :below => :below
      :same => :same_as
    }

    expected.push(Observation { line, subject: note.subject, relation, other: note.other })
  }

  site = Site.parse(text + dig.names.reversed().join("\n"))
  expect site.names.map(name => "{name}") == dig.names
  expect site.observations == expected
}
