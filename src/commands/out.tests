// What `write --out` replaces and what it leaves alone, even when something goes wrong.
import file_details
import io
import sim
import server/scenarios {
  CommandResult, check_all_or_nothing, check_concurrent, read_file, read_file_bytes, run_command,
  write_file,
}
import ../cards { deck }
import ../main { last_weeks_cards, pair_cards, refusal, with_tool }
import ../old_files
import ../old_programs { OldPrograms }

fn not_a_card_file(name: Str) -> CommandResult {
  refusal(2, "--out would overwrite \"{name}\", which isn't a card file")
}

test "the observations aren't overwritten" with scenarios {
  with_tool(() => {
    expect run_command("write pair --out ./pair")
      == refusal(2, "--out would overwrite the observations")
    expect read_file("pair") == "1 above 2\n"
  })
}

test "another trench's observations aren't overwritten" with scenarios {
  observations = each("1 above 2\n", "1 above 2".pad_end(80) + "\n")
  with_tool(() => {
    write_file("a.txt", observations)
    write_file("b.txt", "3 above 4\n")
    expect run_command("write --out a.txt b.txt") == not_a_card_file("a.txt")
    expect read_file("a.txt") == observations and read_file("b.txt") == "3 above 4\n"
    expect run_command("write a.txt") == CommandResult { stdout: pair_cards }
  })
}

test "a finds register of 80-column lines isn't overwritten" with scenarios {
  register = each(
    "SF1     10      Bronze coin of Constantine, box 4".pad_end(80) + "\n",
    "SF1     10".pad_end(80) + "\n" + "SF2     10".pad_end(72) + "nail    \n",
  )
  with_tool(() => {
    write_file("site.txt", "3 above 4\n")
    write_file("register.txt", register)
    expect run_command("write site.txt --out register.txt") == not_a_card_file("register.txt")
    expect read_file("register.txt") == register
  })
}

test "a card file from Windows is replaced, even with no ending on its last line" with scenarios {
  old_cards = each<List<Text>>(pair_cards.lines().map(card => "{card}"), [
    "10      1       11      12      fossé                           LONGNAME",
    "10      2       14",
    "11      1                               10",
    "12      1                               10",
    "14      1                               10",
    "fossé   1                               10",
    "LONGNAME1                                                       10",
    "30      1",
  ])
  with_tool(() => {
    write_file("cards.txt", old_cards.map(card => card.pad_end(80)).join("\r\n"))
    write_file("b.txt", "3 above 4\n")
    expect run_command("write b.txt --out cards.txt") == CommandResult {}
    expect read_file("cards.txt")
      == deck(["3       1       4", "4       1                               3"])
  })
}

test "any file of cards is replaced, and so is an empty one" (seed: u32) with scenarios {
  with_tool(() => {
    write_file("cards", old_files.draw(seed, none))
    expect run_command("write pair --out cards") == CommandResult {}
    expect read_file("cards") == pair_cards
  })
}

test "a file with any line that isn't a card is left as it was" with scenarios {
  kind = each(0..old_files.other_lines.size)
  before = old_files.draw(u32(kind), old_files.other_lines[kind])
  with_tool(() => {
    write_file("cards", before)
    expect run_command("write pair --out cards") == not_a_card_file("cards")
    expect read_file_bytes("cards") == before
  })
}

test "it's the file that a link leads to that has to hold cards" with scenarios {
  with_tool(() => {
    file_details.make_symlink("single", "to_single")
    file_details.make_symlink("cards", "to_cards")
    expect run_command("write pair --out to_single") == not_a_card_file("to_single")
    expect run_command("write pair --out to_cards") == CommandResult {}
    expect read_file("single") == "1\n" and read_file("cards") == pair_cards
  })
}

test "a file that can't be read is left as it was" with scenarios {
  with_tool(() => {
    file_details.chmod("cards", 0o200)
    expect run_command("write pair --out cards")
      == refusal(3, "can't write the cards: \"cards\": access is denied")
    file_details.chmod("cards", 0o600)
    expect read_file("cards") == last_weeks_cards
  })
}

test "observations that are renamed to --out during a run aren't overwritten" with scenarios {
  with_tool(() => {
    _ = sim.pause_at_file_operation(
      4,
      1m,
      () => run_command("write pair --out cards"),
      _ => io.rename("pair", "cards"),
    )

    expect read_file("cards") == "1 above 2\n"
  })
}

// The ways that "cards" can come to be the observations in "pair".
type Mixup = renamed | linked | linked_back | edited_and_linked

fn mix_up(mixup: Mixup) {
  io.remove("cards")
  match mixup {
    :renamed => io.rename("pair", "cards")
    :linked => file_details.make_symlink("pair", "cards")
    :linked_back => {
      io.rename("pair", "cards")
      file_details.make_symlink("cards", "pair")
    }
    :edited_and_linked => {
      io.save("pair", "1 above 2\n")  // As in most editors, a new file takes the old one's name.
      file_details.make_symlink("pair", "cards")
    }
  }
}

const last_operation = 12

// Makes the change as a run reaches this file operation, and returns that run's result. If the
// cards are ready by then, it changes nothing and returns none, and the run has to save them.
fn run_with_early_change(operation: Int, change: fn()) -> CommandResult? {
  (run, was_in_time) = sim.pause_at_file_operation(
    operation,
    1m,
    () => run_command("write pair --out cards"),
    _ => {
      is_in_time = OldPrograms.read_sequence.calls.is_empty()
      if is_in_time { change() }
      is_in_time
    },
  )

  if was_in_time != true {
    expect operation > 1 and read_file("cards") == pair_cards
    return none
  }

  expect operation < last_operation  // So no operation was left out.
  run
}

test "the observations survive any mix-up of names before the cards are ready" with scenarios {
  (mixup, operation) = (each(Mixup.all), each(1..=last_operation))
  with_tool(() => {
    run = run_with_early_change(operation, () => mix_up(mixup)) else return
    expect run.exit_code == 2 and io.read_text("cards") == "1 above 2\n"
  })
}

test "other observations survive a move to --out before the cards are ready" with scenarios {
  operation = each(1..=last_operation)
  with_tool(() => {
    run = run_with_early_change(operation, () => io.rename("single", "cards")) else return
    expect run == not_a_card_file("cards") and read_file("cards") == "1\n"
  })
}

test "cards that can't be saved are reported" with scenarios {
  with_tool(() => {
    expect run_command("write pair --out nowhere/cards").exit_code == 3
  })
}

test "an --out that's a link to itself can't be written" with scenarios {
  with_tool(() => {
    file_details.make_symlink("knot", "knot")
    expect run_command("write pair --out knot").exit_code == 3
  })
}

test "whatever is wrong with --out, it's the output that's blamed" with scenarios {
  out = each(
    "locked/cards",
    "read_only/cards",
    "locked",
    "pair/cards",
    "knot/cards",
    "x".repeat(300),
  )
  with_tool(() => {
    file_details.make_folder("locked", 0)
    file_details.make_folder("read_only", 0o500)
    file_details.make_symlink("knot", "knot")
    run = run_command("write pair --out {out}")
    expect run.exit_code == 3 and run.stderr.starts_with("layer-cards: can't write the cards: ")
  })
}

test "whatever fails, the card file is the old one or the new one" with scenarios {
  with_tool(() => check_all_or_nothing("write pair --out cards"))
}

test "two runs that save one file act as if one ran after the other" with scenarios {
  with_tool(() => check_concurrent("write pair --out cards", "write single --out cards"))
}
