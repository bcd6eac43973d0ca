import ./complaints { Reader, complaint, contents, no_form_message, number_message }

test cut_comment {
  ""              => ("", "")
  "# a pit"       => ("", "# a pit")
  "1\t#a # pit"   => ("1\t", "#a # pit")
  "SF#1 # a coin" => ("SF#1 ", "# a coin")
  "\u{feff}# 2"   => ("\u{feff}# 2", "")
}

test "a comment starts just where a word does" {
  for code in 0..256 {
    line = "1{Char(u8(code))}#2"
    if line.has('\n') or line.has('\r') { continue }
    expect cut_comment(line).1 == (line.words().first_where(word => word.starts_with("#")) else "")
  }
}

// Each is a good line of one file, or has one of the mistakes that a line can have.
const samples: List<Text> = [
  "1 above 2",
  "2 same as 1",
  "1 not after 5 BC",
  "find SF#1 in A1 made 5 to 6 intrusive",
  "01 below 123456789",
  "1 abové 2",
  "find a in 9",
  "find a in 1 made 6 to 5",
]

test "wherever a comment would start, it's refused just if a digit follows its #" (drawn: Char) {
  (reader, space) = (each(Reader.all), each(" ", "\t", "\x0c"))
  others = [
    '/',
    ':',
    'A',
    '#',
    '-',
    ' ',
    '²',
    '١',
    '１',
    if drawn.is_space() { 'é' } else { drawn },
  ]
  for sample in samples {
    words = sample.words().list()
    for at in 0..=words.size {
      before = "# Trench 1\n" + words[..at].map(word => "{word}{space}").join("")
      after = words[at..].join(" ")
      for c in "0123456789".char_list() + others {
        text = "{before}#{c}2a {after} #14"
        expected: Text? = if c is '0'..='9' {
          number_message(2, "#{c}2a")
        } else {
          complaint(reader, before)
        }

        expect complaint(reader, text) == expected
        if expected is none { expect contents(reader, text) == contents(reader, before) }
      }
    }
  }
}

test "a number with # comes before its own line's other mistakes, but not an earlier line's" {
  reader = each(Reader.all)
  expect complaint(reader, "\u{feff}#7") == number_message(1, "#7")
  expect complaint(reader, "#7 a\u{2028}b") == number_message(1, "#7")
  expect complaint(reader, "1 over 2\n#7") == no_form_message(reader, 1)
  (first, again) = if reader is :observations {
    ("a", "A")
  } else {
    ("find a in 1", "find a in A1")
  }

  expect complaint(reader, "{first}\r{again} #7\r") == number_message(2, "#7")
}

test "a number with # can't send codes to the terminal" {
  expect complaint(each(Reader.all), "#7\x1b[2J") == number_message(1, "#7\u{fffd}[2J")
}
