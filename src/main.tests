// These tests run the real main, and the real Python, on a simulated machine. So do those in
// commands/, which has a file for each further subject and shares the helpers here.
import server/scenarios { CommandResult, read_file, run_command, write_file }
import ./cards { deck }

pub const pair_cards = deck(["1       1       2", "2       1                               1"])
pub const last_weeks_cards = deck(["9       1"])

pub fn with_tool(scene: fn()) {
  scenarios.run(
    main,
    autostart: false,
    files: [
      ("pair", "1 above 2\n"),
      ("single", "1\n"),
      ("circle", "1 above 2\n2 above 9\n3 same as 2\n1 below 3\n"),
      ("cards", last_weeks_cards),
    ],
    scene,
  )
}

pub fn run_date(observations: Str, finds: Str) -> CommandResult {
  write_file("site.txt", observations)
  write_file("finds.txt", finds)
  run_command("date site.txt finds.txt")
}

pub fn refusal(exit_code: u8, message: Str) -> CommandResult {
  CommandResult { exit_code, stderr: "layer-cards: {message}\n" }
}

test "cards are printed or saved" with scenarios {
  with_tool(() => {
    expect run_command("write pair") == CommandResult { stdout: pair_cards }
    expect run_command("write pair --out cards") == CommandResult {}
    expect read_file("cards") == pair_cards
  })
}

test "an implied link goes, equivalents are chained, and a full card is continued" with scenarios {
  observations = """
    1 above 9
    1 above 10
    10 above 11
    10 above 12
    10 above 13
    9 below 10
    13 same as 213
    213 same as 113
    """
  expected = deck([
    "1       1       10",
    "9       1                               10",
    "10      1       9       11      12      1",
    "10      2       13",
    "11      1                               10",
    "12      1                               10",
    "13      1                               10                      113",
    "113     1                                                       13      213",
    "213     1                                                       113",
  ])
  with_tool(() => {
    write_file("site.txt", "{observations}\n")
    expect run_command("write site.txt") == CommandResult { stdout: expected }
  })
}

const circle_message = """
  the sequence is circular. At least one observation in each circle is wrong.
  Circle 1:
    line 1: 1 above 2
    line 3: 3 same as 2
    line 4: 1 below 3
  """

test "a circle is listed, and gets no cards" with scenarios {
  with_tool(() => {
    expect run_command("write circle") == refusal(1, circle_message)
    expect run_command("compare circle") == refusal(1, circle_message)
    expect run_command("write circle --out cards") == refusal(1, circle_message)
    expect read_file("cards") == last_weeks_cards
  })
}
