// What happens when an old program fails, gives a wrong answer or is killed.
import glue
import sim
import server/scenarios { read_file, run_command }
import ../main { last_weeks_cards, pair_cards, refusal, with_tool }
import ../old_programs { OldPrograms, Recovered }

test "cards that the old reader misreads aren't saved" with scenarios {
  OldPrograms.read_sequence.answer_next(Recovered { layers: ["1", "2"], earlier: [[], []] })
  with_tool(() => {
    expect run_command("write pair --out cards").exit_code == 4
    expect read_file("cards") == last_weeks_cards
  })
}

test "nothing is compared if the old writer fails" with scenarios {
  OldPrograms.write_cards.answer_next(glue.LibraryError { message: "out of ink" })
  with_tool(() => {
    expect run_command("compare pair") == refusal(4, "the old writer failed: out of ink")
  })
}

test "nothing is compared if the old cards are of other layers" with scenarios {
  OldPrograms.write_cards.answer_next(pair_cards)
  with_tool(() => {
    expect run_command("compare single") == refusal(
      4,
      "the old reader can't read the old cards: it finds other layers than the site's",
    )
  })
}

// When Python's process dies, as it does if memory runs out, the call to it panics.
type Crashing { survives_reading: Bool }

Crashing is OldPrograms {
  fn write_cards(self, _observations: Str) -> Text fails glue.LibraryError { panic("killed") }

  fn read_sequence(self, _cards: Str) -> Recovered fails glue.LibraryError {
    if not @survives_reading { panic("killed") }
    Recovered { layers: ["1"], earlier: [[]] }
  }
}

test "an old reader that's killed has failed"
    with scenarios, OldPrograms = Crashing { survives_reading: false } {
  sim.allow_panics(1)
  with_tool(() => {
    expect run_command("write single --out cards").exit_code == 4
    expect read_file("cards") == last_weeks_cards
  })
}

test "a crash of either old program is its failure, in write and in compare" with scenarios {
  (command, survives_reading, failure) = each(
    ("write single", false, "the old reader can't read the new cards"),
    ("compare single", false, "the old reader can't read the new cards"),
    ("compare single", true, "the old writer failed"),
  )
  sim.allow_panics(1)
  with OldPrograms = Crashing { survives_reading } {
    with_tool(() => {
      run = run_command(command)
      expect run.exit_code == 4 and run.stdout == ""
      expect run.stderr.ends_with("layer-cards: {failure}: Python stopped without an answer\n")
    })
  }
}
