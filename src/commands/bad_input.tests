// The files and lines that the commands refuse, and those that come close but are read.
import file_details
import io
import server/scenarios { CommandResult, read_file, run_command, write_file }
import ../cards { deck }
import ../complaints { hidden_line_message, no_form_message, number_message }
import ../main { last_weeks_cards, pair_cards, refusal, run_date, with_tool }

// Observations

test "bad input is refused, and the card file is left alone" with scenarios {
  with_tool(() => {
    write_file("typo", "1 above 2\n2 abvoe 3\n")
    write_file("binary", [0xff])
    write_file("hidden", "# Trench 1\u{85}1 above 2\u{85}")
    expect run_command("write typo -o cards") == refusal(2, no_form_message(:observations, 2))
    expect run_command("write x -o cards") == refusal(2, "\"x\": no such file or folder")
    expect run_command("write hidden -o cards") == refusal(2, hidden_line_message(1))
    expect run_command("write binary -o cards").exit_code == 2
    expect read_file("cards") == last_weeks_cards
  })
}

test "a file with no layers is refused, and doesn't empty the card file" with scenarios {
  (text, command) = (
    each("", "# Trench 2\n\n", "\u{feff} \t\r\n# 1 above 2"),
    each("write site.txt --out cards", "write site.txt", "compare site.txt"),
  )
  with_tool(() => {
    write_file("site.txt", text)
    expect run_command(command) == refusal(2, "the observations file names no layers")
    expect read_file("cards") == last_weeks_cards
  })
}

test "observations are refused just as write refuses them, whatever the evidence" with scenarios {
  (observations, exit_code) =
    each(("1 above 2\n2 above 1\n", 1), ("", 2), ("1 over 2", 2), ("1 above 01", 2))
  with_tool(() => {
    run = run_date(observations, "1 not after 0\n")
    expect run.exit_code == exit_code and run == run_command("write site.txt")
    expect run_command("date site.txt missing") == run
    expect run_command("date missing finds.txt") == run_command("write missing")
  })
}

const name_rule =
  "a name has at most 8 of A-Z a-z 0-9 . - _ /, and must begin and end with a letter or a digit"

test "a dash for nothing, or a stray full stop, isn't taken for a layer" with scenarios {
  (text, name) = each(("1 above -\n- above 2\n", "-"), ("1 above 2.\n", "2."))
  with_tool(() => {
    write_file("site.txt", text)
    for command in ["write site.txt", "write site.txt --out cards", "compare site.txt"] {
      expect run_command(command)
        == refusal(2, "line 1: \"{name}\" can't go on a card: {name_rule}")
    }

    expect read_file("cards") == last_weeks_cards
  })
}

test "a byte-order mark from joining two files is pointed out" with scenarios {
  with_tool(() => {
    write_file("joined", "\u{feff}1 above 2\r\n\u{feff}2 above 3\r\n")
    expect run_command("write joined")
      == refusal(2, "line 2: \"\u{feff}2\" has U+FEFF in it, and can't go on a card: {name_rule}")
  })
}

test "a byte-order mark is pointed out before a comment too" with scenarios {
  message = "{no_form_message(:observations, 2)}. The line has U+FEFF in it"
  with_tool(() => {
    write_file("site.txt", "1 above 2\n\u{feff}# Trench 2\n")
    expect run_command("write site.txt") == refusal(2, message)
    expect run_command("compare site.txt") == refusal(2, message)
  })
}

test "a second spelling of a layer is refused, even before a circle" with scenarios {
  text = "1 above 7\n007 above 9\n" + each("", "9 above 1\n", "9 above 9\n")
  message = "line 2: \"007\" may be another spelling of \"7\", which first appears on line 1"
  with_tool(() => {
    write_file("site.txt", text)
    for command in ["write site.txt", "write site.txt --out cards", "compare site.txt"] {
      expect run_command(command) == refusal(2, message)
    }

    expect read_file("cards") == last_weeks_cards
  })
}

test "names that only look alike keep their spellings" with scenarios {
  with_tool(() => {
    write_file(
      "site.txt",
      "T1/100 above 1.2\n1.2 above 1.20  # not 1.02\n1.20 above 007\n70 below 007\n0\n",
    )

    cards = [
      "0       1",
      "1.2     1       1.20                    T1/100",
      "1.20    1       007                     1.2",
      "007     1       70                      1.20",
      "70      1                               007",
      "T1/100  1       1.2",
    ]
    expect run_command("write site.txt") == CommandResult { stdout: deck(cards) }
  })
}

// Evidence

test "evidence that can't be read is refused" with scenarios {
  file = each("missing", "binary", "locked", "folder")
  with_tool(() => {
    write_file("binary", [0xff])
    write_file("locked", "")
    file_details.chmod("locked", 0o200)
    io.make_folders("folder")
    run = run_command("date pair {file}")
    expect run.exit_code == 2 and run.stdout == ""
    expect run.stderr.starts_with("layer-cards: \"{file}\": ")
  })
}

test "a bad line of evidence is refused with its file's name, even after a clash" with scenarios {
  twin = "the observations have no layer \"7\". It may be another spelling of \"007\""
  with_tool(() => {
    expect run_date("1 above 007\n", "1 not after 100\n1 not before 200\nfind SF1 in 7 made 50\n")
      == refusal(2, "finds.txt: line 3: {twin}")
    expect run_date("1 above 2\n", "find SF1 in 2 made 100 to 50 BC\n")
      == refusal(2, "finds.txt: line 1: the range of years runs backwards")
  })
}

test "a misplaced mark is refused, and so is a marked find's name used again" with scenarios {
  with_tool(() => {
    for finds in [
      "2 not before 300 intrusive\n",
      "find SF1 in 2 intrusive made 1912\n",
      "find SF1 in intrusive made 330\n",
    ] {
      expect run_date("1 above 2\n", finds)
        == refusal(2, "finds.txt: {no_form_message(:evidence, 1)}")
    }

    expect run_date("1 above 2\n", "find SF1 in 2 made 1912 intrusive\nfind SF1 in 1\n")
      == refusal(2, "finds.txt: line 2: there's already a find \"SF1\", on line 1")
  })
}

test "a second spelling of a find is refused" with scenarios {
  message = "finds.txt: line 2: the find \"sf01\" may be another spelling of \"SF1\", on line 1"
  with_tool(() => {
    expect run_date("1 above 2\n", "find SF1 in 2 made 330\nfind sf01 in 1 made 330 intrusive\n")
      == refusal(2, message)
  })
}

test "a find's name can't wipe the screen" with scenarios {
  message =
    "finds.txt: line 1: the find's name \"é\u{fffd}[2J\" has the control character U+001B in it"
  with_tool(() => {
    expect run_date("1 above 2\n", "find é\x1b[2J in 2 made 330\n") == refusal(2, message)
  })
}

// Comments, in both files

test "a layer written with # doesn't hide its observation" with scenarios {
  with_tool(() => {
    expected = refusal(2, number_message(2, "#12"))
    expect run_date("1 above 12\n#12 above #13\n13 above 14\n", "") == expected
    for command in ["write site.txt", "write site.txt --out cards", "compare site.txt"] {
      expect run_command(command) == expected
    }

    expect read_file("cards") == last_weeks_cards
  })
}

test "a number written with # doesn't hide the rest of a find's line" with scenarios {
  with_tool(() => {
    expect run_date("1 above 2\n", "find SF7 in 2 made 1912 #14 intrusive\n")
      == refusal(2, "finds.txt: {number_message(1, "#14")}")
  })
}

test "a hidden line comes before no form in observations, and after it in evidence" with scenarios {
  with_tool(() => {
    write_file("site.txt", "1 over 2 # a pit\x0b2 above 3\n")
    expect run_command("write site.txt") == refusal(2, hidden_line_message(1))
    expect run_date("1 above 2\n", "1 over 2 # a pit\x0b2 not after 410\n")
      == refusal(2, "finds.txt: {no_form_message(:evidence, 1)}")
  })
}

test "other comments, and finds' names that only look alike, are read" with scenarios {
  finds = """
    find SF#1 in 2 made 330 # see #14
    find SF1.2 in 2 #A12
    find SF1.20 in 1 made 300 # 14
    find 02 in 1
    find fibule-é in 1
    find fibule-É in 1 intrusive
    """
  expected = """
    1: not before 330 (SF#1 in 2)
      SF1.20: made 300, at least 30 years old when buried
      02: undated
      fibule-é: undated
      fibule-É: undated, intrusive
    2: not before 330 (SF#1 in 2)
      SF#1: made 330
      SF1.2: undated
    """
  with_tool(() => {
    expect run_date("# 2 above 1\n##12\n1 above 2 #note\n#\n", "{finds}\n")
      == CommandResult { stdout: "{expected}\n" }
  })
}

test "a heading is a layer, #12 may be inside a comment, and the last line needs no end"
    with scenarios {
  with_tool(() => {
    write_file("site.txt", "Trench1\n# note\u{2028}#12 above #13\n1 above 2")
    expect run_command("write site.txt")
      == CommandResult { stdout: pair_cards + deck(["Trench1 1"]) }
  })
}
