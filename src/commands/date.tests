// The listings and clashes of `date`.
import server/scenarios { CommandResult }
import ../main { refusal, run_date, with_tool }
import ../old_programs { OldPrograms }

test "layers and finds are dated, with no help from Python" with scenarios {
  finds = """
    find SF1 in 10 made 330 to 335
    find SF2 in 10 made 55 BC
    find SF3 in 10
    10 not before 300
    10 not after 410
    find 2026.14.103 in 20 made 240 to 450
    find nail in 1
    find axe in 9 made 4000 BC to 2500 BC
    """
  expected = """
    1: not before 330 (SF1 in 10)
      nail: undated
    9: not before 240 (2026.14.103 in 20)
      axe: made 4000 BC to 2500 BC, at least 2739 years old when buried
    10: not before 330 (SF1 in 10), not after 410 (line 5)
      SF1: made 330 to 335
      SF2: made 55 BC, at least 384 years old when buried
      SF3: made 410 or earlier
    20: not before 240 (2026.14.103 in 20), not after 410 (line 5)
      2026.14.103: made 240 to 410
    30: undated
    120: not before 240 (2026.14.103 in 20), not after 410 (line 5)
    """
  with_tool(() => {
    expect run_date("1 above 10\n10 above 20\n20 same as 120\n9 above 120\n30\n", "{finds}\n")
      == CommandResult { stdout: "{expected}\n" }
    expect OldPrograms.read_sequence.calls.is_empty()
  })
}

test "layers may share a year, and the first line that sets it is given" with scenarios {
  finds = "\u{feff}# Ties\r\n1 not after 1\r\n3 not before 1\r\n\r\n"
    + "find B in 2 made 1 to 40  # a brooch\r\nfind A in 2 made 20 BC to 1 BC\r\n"
    + "2 not after 1\r\nfind C in 4 made 10 BC to 14"
  expected = """
    1: not before 1 (line 3), not after 1 (line 2)
    2: not before 1 (line 3), not after 1 (line 2)
      B: made 1
      A: made 20 BC to 1 BC, at least 1 year old when buried
    3: not before 1 (line 3), not after 1 (line 2)
    4: not before 10 BC (C in 4), not after 1 (line 2)
      C: made 10 BC to 1
    5: not after 1 (line 2)
    """
  with_tool(() => {
    expect run_date("1 above 2\n3 below 2\n3 above 4\n4 above 5\n", finds)
      == CommandResult { stdout: "{expected}\n" }
  })
}

test "the evidence may be empty" with scenarios {
  with_tool(() => {
    expect run_date("10 above 9\n", "") == CommandResult { stdout: "9: undated\n10: undated\n" }
  })
}

test "a clash is explained, and gets no dates" with scenarios {
  finds = "find SF1 in 4 made 330 to 335\n1 not after 329\n"
  message = """
    the dates clash. At least one of these lines is wrong.
      finds.txt: line 2: 1 not after 329
      finds.txt: line 1: find SF1 in 4 made 330 to 335
      site.txt: line 1: 1 above 2
      site.txt: line 2: 3 same as 2
      site.txt: line 3: 4 below 3
    """
  with_tool(() => {
    expect run_date("1 above 2\n3 same as 2\n4 below 3\n", finds) == refusal(1, message)
  })
}

test "an intrusive find is listed in its place, and dates no layer" with scenarios {
  finds = """
    find SF1 in 10 made 330 to 335
    find SF7 in 10 made 1912 intrusive
    find SF8 in 10 made 55 BC to 14 intrusive
    find SF9 in 10 intrusive
    find SF2 in 1 made 1200 to 1350
    """
  expected = """
    1: not before 1200 (SF2 in 1)
      SF2: made 1200 to 1350
    10: not before 330 (SF1 in 10)
      SF1: made 330 to 335
      SF7: made 1912, intrusive
      SF8: made 55 BC to 14, at least 316 years old when buried, intrusive
      SF9: undated, intrusive
    20: undated
    """
  with_tool(() => {
    expect run_date("1 above 10\n10 above 20\n", "{finds}\n")
      == CommandResult { stdout: "{expected}\n" }
  })
}

test "layers with only intrusive finds are undated" with scenarios {
  finds = "find pipe in 102 made 1660 to 1680\tintrusive  # a burrow\r\n"
    + "find flint in 2 made 2500 BC intrusive"
  expected = """
    1: undated
    2: undated
      flint: made 2500 BC, intrusive
    102: undated
      pipe: made 1660 to 1680, intrusive
    """
  with_tool(() => {
    expect run_date("1 above 2\n2 same as 102\n", finds) == CommandResult { stdout: "{expected}\n" }
  })
}

test "an intrusive find isn't named in brackets, even if it's first with the year" with scenarios {
  finds = "find A in 2 made 330 intrusive\nfind B in 2 made 330\n"
    + "3 not after 100\nfind C in 3 made 43 to 120\n"
  expected = """
    1: not before 330 (B in 2)
    2: not before 330 (B in 2)
      A: made 330, intrusive
      B: made 330
    3: not before 43 (C in 3), not after 100 (line 3)
      C: made 43 to 100
    """
  with_tool(() => {
    expect run_date("1 above 2\n2 above 3\n", finds) == CommandResult { stdout: "{expected}\n" }
  })
}

test "a layer's latest year neither clashes with an intrusive find nor limits it" with scenarios {
  finds = """
    10 not after 410
    find SF7 in 10 made 1912 intrusive
    find SF8 in 20 made 400 to 450 intrusive
    find SF9 in 10 intrusive
    """
  expected = """
    10: not after 410 (line 1)
      SF7: made 1912, intrusive
      SF9: undated, intrusive
    20: not after 410 (line 1)
      SF8: made 400 to 450, intrusive
    """
  with_tool(() => {
    expect run_date("10 above 20\n", finds) == CommandResult { stdout: "{expected}\n" }
  })
}

test "the word intrusive marks nothing as a find's name or in a comment" with scenarios {
  expected = """
    1: not before 70 (SF1 in 1)
      SF1: made 70
    2: not before 50 (intrusive in 2)
      intrusive: made 50
    """
  with_tool(() => {
    expect run_date(
      "1 above 2\n",
      "find intrusive in 2 made 50\nfind SF1 in 1 made 70 # intrusive\n",
    ) == CommandResult { stdout: "{expected}\n" }
  })
}

test "an intrusive find doesn't hide another's clash" with scenarios {
  finds = "find SF1 in 1 made 1912 intrusive\n2 not after 329\nfind SF2 in 3 made 330 to 335\n"
  message = """
    the dates clash. At least one of these lines is wrong.
      finds.txt: line 2: 2 not after 329
      finds.txt: line 3: find SF2 in 3 made 330 to 335
      site.txt: line 2: 2 above 3
    """
  with_tool(() => {
    expect run_date("1 above 2\n2 above 3\n", finds) == refusal(1, message)
  })
}
