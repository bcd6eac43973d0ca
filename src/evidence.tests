import random
import ./complaints { complaint, hidden_line_message, no_form_message, read_clues }
import ./twins { plain_spelling }

fn find(name: Str, first: Year, last: Year) -> Fact {
  :find(Find { name, made: Span { first, last } })
}

test "each kind of line is read" {
  (text, layer, fact) = each(
    ("find SF1 in 007 made 330 to 335", 1, find("SF1", 330, 335)),
    ("find SF1 in 1 made 330 to 330", 0, find("SF1", 330, 330)),
    ("find SF2 in 1 made 55 BC", 0, find("SF2", -54, -54)),
    ("find SF2 in 1 made 2 BC to 1 BC", 0, find("SF2", -1, 0)),
    ("find SF2 in 1 made 1 BC to 1", 0, find("SF2", 0, 1)),
    ("find SF3 in A1", 2, Fact.find(Find { name: "SF3", made: none })),
    ("A1 not before 300", 2, Fact.not_before(300)),
    ("007 not after 410 BC", 1, Fact.not_after(-409)),
    ("find not before 5", 3, Fact.not_before(5)),
    ("find not in not made 5", 4, find("not", 5, 5)),
  )
  expect read_clues(text) == [Clue { line: 1, text, layer, fact }]
}

test "line ends, spacing and comments are those of the observations" {
  end = each("\n", "\r\n", "\r")
  expect read_clues("\u{feff}# Coins{end} \t{end}\t1  not\tafter\x0c5 # é{end}")
    == [Clue { line: 3, text: "1 not after 5", layer: 0, fact: :not_after(5) }]
}

expect read_clues(each("", "\u{feff}", "# Coins\n")).is_empty()

test "a line after a Unicode line break isn't lost in the comment before it" {
  line = each("", "find a in 1 ") + "# Coins{each("\x0b", "\x0c", "\u{2028}")}1 not after 5"
  expect complaint(:evidence, line) == hidden_line_message(1)
}

test "a line's other mistakes come before a line break in its comment" {
  line = each("1 not", "9 not after 5", "find b in 1 made 6 to 5", "find A in 1", "find \x1b in 1")
  expect complaint(:evidence, "find a in 1\n{line} # a\x0bb")
    == complaint(:evidence, "find a in 1\n{line}")
}

test "a find's name is any word with no control character" {
  name = each("2026.14.103", "-", "fibule-é", "SF#1", "in", "made", "to", "BC", "1", "intrusive")
  expect read_clues("find {name}\x0cin 1 made 5")[0].fact == find(name, 5, 5)
}

test "any find's line may end with the word intrusive" {
  name = each("SF1", "intrusive")
  (years, made) = each<(Str, Span?)>(
    ("", none),
    (" made 1912", Span { first: 1912, last: 1912 }),
    (" made 55 BC", Span { first: -54, last: -54 }),
    (" made 55 BC to 14", Span { first: -54, last: 14 }),
  )
  (ending, is_intrusive) = each(
    (" intrusive", true),
    ("\tintrusive  # a burrow", true),
    ("", false),
    (" #intrusive", false),
  )
  expect read_clues("find {name} in 1{years}{ending}")[0].fact
    == :find(Find { name, made, is_intrusive })
}

const no_form = no_form_message(:evidence, 2)

test "any other line is refused" {
  limits = ["1", "1 above 007", "1 not", "1 not after", "1 not in 5", "1 Not after 5"]
  bad_years = ["1 not after 0", "1 not before 5 to 6", "1 not before 05 # é", "9 not after 5 AD"]
  finds = ["find", "find a in", "find in 1", "find a b in 1", "find #a in 1", "find a in 1 from 5"]
  ranges = ["", "to", "5 to", "to 5", "5 6", "5-6", "5 to 6 to 7", "5 to 0"]
  for line in limits[..] + bad_years + finds { expect complaint(:evidence, "\n{line}") == no_form }
  for range in ranges {
    expect complaint(:evidence, "\nfind a in 1 made {range}") == no_form
  }
}

test "the word intrusive fits no form anywhere else, twice, or in another spelling" {
  line = each(
    "intrusive",
    "1 not before 5 intrusive",
    "1 not after 5 BC intrusive",
    "intrusive not after 5",
    "intrusive find a in 1",
    "find a intrusive in 1",
    "find a in intrusive",
    "find a in intrusive made 5",
    "find a in 1 intrusive made 5",
    "find a in 1 made intrusive",
    "find a in 1 made 5 intrusive BC",
    "find a in 1 made 5 intrusive to 6",
    "find a in 1 made 5 to intrusive",
    "find a in 1 intrusive intrusive",
    "find a in 1 made 5 intrusive intrusive",
    "find a in 1 Intrusive",
    "find a in 1 made 5 INTRUSIVE",
    "find a in 1 intrusive#burrow",
  )
  expect complaint(:evidence, "\n{line}") == no_form
}

test "a marked line is refused for the same mistakes as any other" {
  first = "find a in 1{each("", " intrusive")}\n"
  line = each("find b in 7", "find b in 1 made 6 to 5", "find b in 1 made 0", "find a in A1")
  expect complaint(:evidence, "{first}{line} intrusive")?.starts_with("line 2: ") == true
  expect complaint(:evidence, "{first}{line} intrusive")
    == complaint(:evidence, "find a in 1\n{line}")
}

test "a line that fits no form gets the code of its first character outside ASCII" {
  (line, code) = each(
    ("\u{feff}# Trench 2", "U+FEFF"),
    ("\u{feff}", "U+FEFF"),
    ("1 not after 5\u{a0}BC", "U+00A0"),
    ("find é in 1 made 5–6", "U+00E9"),
    ("1 not aftér 5 # a\u{85}b", "U+00E9"),
  )
  expect complaint(:evidence, "\n{line}") == "{no_form}. The line has {code} in it"
}

test "a range can't run backwards" {
  range = each("6 to 5", "100 to 50 BC", "1 to 1 BC", "5 BC to 6 BC")
  expect complaint(:evidence, "find a in 1 made {range}")
    == "line 1: the range of years runs backwards"
}

test "a find's name can't be used again" {
  expect complaint(
    :evidence,
    "\nfind SF1 in 1\nfind SF10 in 1\nfind SF1 in {each("1", "A1 made 5")}",
  ) == "line 4: there's already a find \"SF1\", on line 2"
}

fn twin_message(line: Int, name: Str, first_line: Int, first: Str) -> Text {
  "line {line}: the find \"{name}\" may be another spelling of \"{first}\", on line {first_line}"
}

test "finds are twins just if they differ only in the capitals A to Z and leading zeros" {
  long = "9".repeat(30)
  for (first, name) in [
    ("SF1", "sf01"),
    ("0", "00"),
    ("é#7Z", "é#007z"),
    (long[..], "0{long}"[..]),
  ] {
    expect complaint(:evidence, "find {first} in 1\nfind {name} in 1")
      == twin_message(2, name, 1, first)
  }

  others = [("1.2", "1.20"), ("A", "A0"), ("é", "É"), ("[", "\{"), ("١", "0١"), ("é", "Ã©")]
  for (first, name) in others {
    expect complaint(:evidence, "find {first} in 1\nfind {name} in 1") is none
  }
}

test "evidence is refused at the first find whose name or its twin was used" (seed: u32) {
  parts = ["0", "0", "1", "7", "a", "A", "é", "É", "."]
  var rng = random.new(seed), text = "", seen = List<(Text, Int)>(), expected: Text? = none
  for line in 1..=rng.between(1, 16) {
    if rng.chance(0.2) {
      text.add(["\n", "# find a in 1\n", "A1 not after 5\n"][rng.below(3)])
      continue
    }

    name = List.filled_by(rng.between(1, 3), _ => parts[rng.below(parts.size)]).join("")
    text.add("find {name} in {["1", "007", "A1"][rng.below(3)]}")
    text.add(["\n", " made 5\n", " intrusive\n", " made 5 intrusive\n"][rng.below(4)])
    twin = seen.first_where(((other, _)) => plain_spelling(other) == plain_spelling(name))
    if expected is none and twin is some((first, first_line)) {
      expected = if first == name {
        "line {line}: there's already a find \"{name}\", on line {first_line}"
      } else {
        twin_message(line, name, first_line, first)
      }
    }

    seen.push((name, line))
  }

  expect complaint(:evidence, text) == expected
}

test "a find's name is refused just if it has a control character, with the first one's code" (
  drawn: Char,
) {
  characters =
    List.filled_by(256, code => Char(u8(code))) + ['\u{2028}', '\u{202e}', '\u{feff}', drawn]
  for c in characters {
    // These end a word, or start a comment.
    if c is ' ' | '\t' | '\x0c' | '\n' | '\r' | '#' { continue }
    code = Int(c)
    for name in ["{c}", "{c}a", "é{c}", "é{c}a"] {
      if code <= 0x1f or 0x7f <= code <= 0x9f {
        ending = "\" has the control character U+00{code.hex(2).upper_ascii()} in it"
        expect complaint(:evidence, "find {name} in 1")?.ends_with(ending) == true
        expect complaint(:evidence, "find {name}\x07 in 1 made 5 intrusive")?.ends_with(ending)
          == true
      } else {
        expect read_clues("find {name} in 1 made 5")[0].fact == find(name, 5, 5)
      }
    }
  }
}

test "a line's other mistakes come before a twin or a control character" {
  (name, rest) = (each("A", "\x1b"), each("in 9", "in 1 made 6 to 5", "in 1 made 0"))
  expect complaint(:evidence, "find a in 1\nfind {name} {rest}")
    == complaint(:evidence, "\nfind b {rest}")
}

test "a layer that the observations don't name is refused, with its twin if it has one" {
  line = each("N not before 5", "N not after 5", "find a in N", "find a in N made 6 to 5")
  (name, hint) = each(
    ("70", ""),
    ("7", ". It may be another spelling of \"007\""),
    ("a01", ". It may be another spelling of \"A1\""),
    ("000000001", ". It may be another spelling of \"1\""),
    ("\u{feff}1", ". The name has U+FEFF in it"),
  )
  expect complaint(:evidence, "\n" + line.replace("N", name))
    == "line 2: the observations have no layer \"{name}\"{hint}"
}

test "only the first bad line is reported" {
  bad = ["1 not", "9 not after 5", "find b in 1 made 6 to 5", "find a in 1", "#\u{85}1"]
  first = "find a in 1\n{bad[each(0..5)]}\n"
  expect complaint(:evidence, first)?.starts_with("line 2: ") == true
  expect complaint(:evidence, first + bad[each(0..5)]) == complaint(:evidence, first)
}

test "a bad line can't send codes to the terminal" {
  said = complaint(:evidence, each("\x1b[8m not after 5", "find \x1b[8m in 1\nfind \x1b[8m in 1"))
  expect said is some(message) and message.contains("[8m") and not message.contains("\x1b")
}

test "any text is either read or refused" (text: Text) {
  _ = complaint(:evidence, each("", "find ", "find a in ", "find a in 1 made ") + text)
}
