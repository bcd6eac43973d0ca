// What `compare` prints when both old programs work.
import server/scenarios { CommandResult, run_command, write_file }
import ../main { with_tool }

const trench: [u8] = embed "../../examples/trench.txt"

test "the comparison shows what the old writer loses" with scenarios {
  with_tool(() => {
    write_file("trench", trench)
    expected = """
      The observations imply 32 earlier-and-later pairs.
      Old writer: 10 cards, 29 pairs recovered, 3 lost, 0 invented
      New writer: 11 cards, 32 pairs recovered, 0 lost, 0 invented

      Recovered only from the new cards:
        10 is later than 14, 20, 120
      """
    expect run_command("compare trench") == CommandResult { stdout: "{expected}\n" }
  })
}

test "the old writer loses a link when both its cards are full" with scenarios {
  observations = List.filled_by(16, at => "{1 + at / 4} above {5 + at % 4}\n").join("")
  expected = """
    The observations imply 16 earlier-and-later pairs.
    Old writer: 8 cards, 15 pairs recovered, 1 lost, 0 invented
    New writer: 16 cards, 16 pairs recovered, 0 lost, 0 invented

    Recovered only from the new cards:
      4 is later than 8
    """
  with_tool(() => {
    write_file("site.txt", observations)
    expect run_command("compare site.txt") == CommandResult { stdout: "{expected}\n" }
  })
}

test "a pair that was observed from both its layers is counted once" with scenarios {
  expected = """
    The observations imply 1 earlier-and-later pair.
    Old writer: 2 cards, 1 pair recovered, 0 lost, 0 invented
    New writer: 2 cards, 1 pair recovered, 0 lost, 0 invented
    """
  with_tool(() => {
    write_file("site.txt", "1 above 2\n2 below 1\n")
    expect run_command("compare site.txt") == CommandResult { stdout: "{expected}\n" }
  })
}
