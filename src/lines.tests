import ./evidence
import ./site { Site }

test cut_comment {
  ""              => ("", "")
  "# a pit"       => ("", "# a pit")
  "1\t#a # pit"   => ("1\t", "#a # pit")
  "SF#1 # a coin" => ("SF#1 ", "# a coin")
  "\u{feff}# 2"   => ("\u{feff}# 2", "")
}

test "a comment starts just where a word does" {
  for code in 0..256 {
    line = "1{Char(u8(code))}#2"
    if line.has('\n') or line.has('\r') { continue }
    expect cut_comment(line).1 == (line.words().first_where(word => word.starts_with("#")) else "")
  }
}

type Reader = observations | finds

// All that's read from a file, or else what's said of its first bad line.
fn Reader.outcome(self, text: Str) -> Text {
  site = Site.parse(if self is :observations { text } else { "1\n2" }) catch e {
    return e.message()
  }

  if self is :observations { return "{site}" }
  "{evidence.parse(text, site) catch e { return e.message() }}"
}

// Each is a good line of one file, or has one of the mistakes that a line can have.
const samples: List<Text> = [
  "1 above 2",
  "2 same as 1",
  "1 not after 5 BC",
  "find SF#1 in 2 made 5 to 6 intrusive",
  "01 below 123456789",
  "1 abové 2",
  "find a in 9",
  "find a in 1 made 6 to 5",
]

test "wherever a comment would start, it's refused just if a digit follows its #" (drawn: Char) {
  (reader, space) = (each(Reader.all), each(" ", "\t", "\x0c"))
  others = [
    '/',
    ':',
    'A',
    '#',
    '-',
    ' ',
    '²',
    '١',
    '１',
    if drawn.is_space() { 'é' } else { drawn },
  ]
  for sample in samples {
    words = sample.words().list()
    for at in 0..=words.size {
      before = "# Trench 1\n" + words[..at].map(word => "{word}{space}").join("")
      after = words[at..].join(" ")
      for c in "0123456789".char_list() + others {
        expected = if c is '0'..='9' {
          "line 2: \"#{c}2a\" could be a number or a comment."
            + " Drop the #, or put a space after it for a comment"
        } else {
          reader.outcome(before)
        }

        expect reader.outcome("{before}#{c}2a {after} #14") == expected
      }
    }
  }
}

test "a number with # comes before its own line's other mistakes, but not an earlier line's" {
  reader = each(Reader.all)
  expect reader.outcome("\u{feff}#7").starts_with("line 1: \"#7\" could be a number")
  expect reader.outcome("#7 a\u{2028}b").starts_with("line 1: \"#7\" could be a number")
  expect reader.outcome("1 over 2\n#7") == reader.outcome("1 over 2")
  (first, again) = if reader is :observations { ("a", "A") } else { ("find a in 1", "find a in 2") }
  expect reader.outcome("{first}\r{again} #7\r").starts_with("line 2: \"#7\" could be a number")
}

test "a number with # can't send codes to the terminal" {
  expect each(Reader.all).outcome("#7\x1b[2J").starts_with("line 1: \"#7\u{fffd}[2J\" could be")
}
