// layer-cards write OBSERVATIONS [--out CARDS]
// layer-cards compare OBSERVATIONS
// layer-cards date OBSERVATIONS EVIDENCE
import cli
import io
import ./card_file { CardFile }
import ./comparison
import ./date_report
import ./dates
import ./dating { can_be_dated }
import ./evidence { Clue, has_no_twin_finds }
import ./groups { Contradiction, group_layers }
import ./old_programs { OldPrograms }
import ./order { Order, Unreadable }
import ./overwrite
import ./sequence { is_contradictory }
import ./site { Site }
import ./twins { has_no_twins }

// Only cards that the old reader has read back are ever saved.
claim never uses files except [files.read, save_cards]

// They're the cards of the site that was read.
claim before save_cards(cards, _) {
  any read_observations(_) returned text {
    any Site.parse(parsed) returned site { parsed == text and cards.site == site }
  }
}

// **No card file has two spellings of one name in it.**
claim before save_cards(cards, _) { has_no_twins(cards.site.names) }

// **No listing of dates has two spellings of one find's name in it.**
claim before date_report.listing(_, clues, _) { has_no_twin_finds(clues) }

// **No run empties the card file.**
claim before save_cards(cards, _) { not cards.text.is_empty() }

// No command goes on with a site that has no layers.
claim before make_cards(site) { not site.names.is_empty() }
claim before read_evidence(_, site) { not site.names.is_empty() }

// **`--out` never overwrites the observations,** even if they've been renamed. Making the cards can
// take a while, so only an answer from after that counts.
claim before save_cards(_, out) {
  if out is some(path) {
    open_observations called and every open_observations(file) returned _ {
      after make_cards(_) returned _ {
        overwrite.leads_to(path) returned false
          and any io.is_same_file(first, second) returned is_input {
            first == file.path() and second == path and not is_input
          }
      }
    }
  }
}

// **`--out` never replaces anything but cards.** That too is asked once the new ones are ready.
claim before save_cards(_, out) {
  if out is some(path) {
    make_cards(_) returned _
      and after make_cards(_) returned _ { overwrite.would_lose_only_cards(path) returned true }
  }
}

// Python is only called in ways that survive its crash.
claim never uses OldPrograms except [old_programs.write_cards, old_programs.read_sequence]

// Writes excavation layer cards without losing any of the sequence.
type Command =
  | write(observations: cli.File, WriteOptions)  // write the cards, or list a contradiction
  | compare(observations: cli.File)  // compare the order in the old and new writers' cards
  | date(observations: cli.File, evidence: cli.File)  // date the layers and their finds

data WriteOptions {
  out: cli.File?,  // save the cards here instead of printing them
}

Command is cli.Cli
WriteOptions is cli.Cli { out as "-o --out CARDS" }

table Problem | exit_code: u8 {
  circular    | 1
  clash       | 1
  bad_input   | 2
  output_lost | 3
  old_program | 4
}

type Failure { problem: Problem, message: Text }

fn Failure.new(problem: Problem, take message: Text) -> Failure { Failure { problem, message } }

fn open_observations(observations: cli.File) -> io.File {
  io.open(observations.path()) catch e { fail Failure(:bad_input, "{e}") }
}

fn read_observations(file: io.File) -> Text {
  bytes = file.read_all() catch e { fail Failure(:bad_input, "{e}") }
  bytes.into_text() else fail Failure(:bad_input, "{file.error(:not_utf8)}")
}

fn parse_site(text: Str) -> Site {
  site = Site.parse(text) catch e { fail Failure(:bad_input, e.message()) }
  if site.names.is_empty() {
    fail Failure(:bad_input, "the observations file names no layers")
  }

  site
}

fn make_cards(site: Site) -> CardFile {
  // **No false alarms.** A site is only called circular if no ranking of its layers fits its
  // observations.
  claim if fails Failure { problem: :circular, .. } { is_contradictory(site.observations) }

  CardFile.of(site) catch e {
    fail match e {
      Contradiction(found) => Failure(:circular, found.message(site))
      Unreadable(found) =>
        Failure(:old_program, "the old reader can't read the new cards: {found.reason}")
    }
  }
}

fn save_cards(cards: CardFile, out: Path?) {
  // That call replaces a file all at once or not at all.
  claim never uses files except [io.save_or_print]
  claim before io.save_or_print(path, _) { path == out }

  io.save_or_print(out, add => add(cards.text))
}

fn write(observations: cli.File, out: Path?) {
  file = open_observations(observations)
  cards = make_cards(parse_site(read_observations(file)))
  {
    if out is some(path) { overwrite.check(path, observations.path(), file) }
    save_cards(cards, out)
  } catch e {
    fail match e {
      overwrite.Refusal(refusal) => Failure(:bad_input, refusal.message)
      io.Error(error) => Failure(:output_lost, "can't write the cards: {error}")
    }
  }
}

fn compare(observations: cli.File) {
  text = read_observations(open_observations(observations))
  site = parse_site(text)
  new = make_cards(site)
  old_cards = old_programs.write_cards(text) catch e {
    fail Failure(:old_program, "the old writer failed: {e.message}")
  }

  old_order = Order.recovered_from(old_cards, site) catch e {
    fail Failure(:old_program, "the old reader can't read the old cards: {e.reason}")
  }

  io.with_stdout(add => comparison.report(site, old_cards, old_order, new, add)) catch e {
    fail Failure(:output_lost, "can't write the comparison: {e}")
  }
}

fn read_evidence(file: cli.File, site: Site) -> List<Clue> {
  text = io.read_text(file.path()) catch e { fail Failure(:bad_input, "{e}") }
  evidence.parse(text, site) catch e { fail Failure(:bad_input, "{file.text()}: {e.message()}") }
}

fn date(observations: cli.File, evidence_file: cli.File) {
  claim never uses files except [files.read]

  // The site that's dated is the one that was read, and it's never wrongly called circular.
  claim before read_evidence(_, site) {
    any parse_site(_) returned parsed { parsed == site }
  }

  claim if fails Failure { problem: :circular, .. } {
    any parse_site(_) returned site { is_contradictory(site.observations) }
  }

  // **I'm told that the dates clash exactly when no dating fits.**
  claim (fails Failure { problem: :clash, .. })
    == any read_evidence(_, site) returned clues { not can_be_dated(site, clues) }

  // **What's printed is a listing of exact years,** and a run only succeeds once that's done.
  claim if succeeds { io.write_stdout returned _ }
  claim before io.write_stdout(output) {
    any read_evidence(_, site) returned clues {
      any date_report.listing(listed_site, listed_clues, windows) returned text {
        listed_site == site
          and listed_clues == clues
          and dates.are_exact(windows, site, clues)
          and output == text.bytes
      }
    }
  }

  // **It has no control character but its line ends.**
  claim before io.write_stdout(output) {
    any date_report.listing(_, _, _) returned text {
      output == text.bytes and date_report.is_plain(text)
    }
  }

  site = parse_site(read_observations(open_observations(observations)))
  layer_groups = group_layers(site) catch e { fail Failure(:circular, e.message(site)) }
  clues = read_evidence(evidence_file, site)
  windows = dates.date_layers(site, layer_groups, clues) catch e {
    message = date_report.clash_message(e, site, clues, observations.text(), evidence_file.text())
    fail Failure(:clash, message)
  }

  io.write_stdout(date_report.listing(site, clues, windows)) catch e {
    fail Failure(:output_lost, "can't write the dates: {e}")
  }
}

fn run(command: Command) {
  // **A refused run leaves the card file as it was,** and so does comparing or dating.
  claim if fails Failure { problem, .. } and problem != :output_lost { save_cards never called }
  claim if command is :compare(_) | :date(_, _) { save_cards never called }

  // A write only succeeds if its cards were given out.
  claim if succeeds and command is :write(_, _) { io.save_or_print returned _ }

  match command {
    :write(observations, options) => write(observations, options.out?.path())
    :compare(observations) => compare(observations)
    :date(observations, evidence_file) => date(observations, evidence_file)
  }
}

fn main() -> u8 {
  command = cli.read<Command>("layer-cards") catch e { return cli.report(e) }
  run(command) catch failure {
    io.print_error("layer-cards: {failure.message}")
    return failure.problem.exit_code
  }

  0
}
