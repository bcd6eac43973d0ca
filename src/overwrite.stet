// Which files `--out` may replace.
import io
import streams
import ./card_layout { card_width, field_width }

const max_line_bytes = card_width * 4 + 2  // A character takes up to four bytes, and CR LF two.

// These are added to and never replaced, even if the shell has sent them to a file.
const standard_streams: List<Text> = ["/dev/stdout", "/dev/stderr", "/dev/fd/1", "/dev/fd/2"]

// Whether a field has one word, which starts in its first column and is padded with spaces.
fn is_word(field: [Char], may_hold: fn(Char) -> Bool) -> Bool {
  size = field.find(' ') else field.size
  size > 0 and field[..size].all(may_hold) and field[size..].all(c => c == ' ')
}

// The old writer takes any word as a name, so this asks less than `site.Name` does.
fn is_name(field: [Char]) -> Bool { is_word(field, c => not c.is_space()) }

// A card's own layer, and the layers in those of its slots that aren't blank.
data NamesOnCard { layer: List<Char>, others: List<List<Char>> }

// Returns none if the line isn't a card. Like the old writer, this counts columns in characters.
fn names_on_card(line: [u8]) -> NamesOnCard? {
  text = try line.utf8()
  columns = (text.strip_suffix("\r\n") else text.trim_suffix("\n")).char_list()
  if columns.size != card_width { return none }

  (layer, number) = (columns[..field_width], columns[field_width..2 * field_width])
  others = columns[2 * field_width..].chunks(field_width).filter(slot => slot.any(c => c != ' '))
  if not (is_name(layer) and is_word(number, c => c is '0'..='9') and others.all(is_name)) {
    return none
  }

  NamesOnCard { layer, others: others.map(slot => copy slot) }
}

// Whether every line is a card, and every layer in a slot has a card of its own. It stops at the
// first line that can't be a card, since the file could be anything, of any size.
fn holds_only_cards(file: io.File) -> Bool {
  var lines = streams.LineReader.new_fail_fast(max_line_bytes)
  var with_cards = Set<List<Char>>(), in_slots = Set<List<Char>>()
  loop {
    has_line = file.next_line(edit lines) catch io.Error { reason: :too_large, .. } { return false }
    if not has_line { return with_cards.has_all(in_slots) }
    names = names_on_card(lines.line_with_ending()) else return false
    with_cards.add(names.layer)
    in_slots.extend(names.others)
  }
}

// Whether writing to `path` would destroy nothing but cards.
fn would_lose_only_cards(path: Path) -> Bool {
  // **Devices and pipes are never read.** Opening one could take what's meant for another reader.
  claim before io.open(_) {
    any io.stat(looked_at) returned found {
      looked_at == path and found is some(stat) and stat.kind is :file
    }
  }

  if standard_streams.has(path.display()) { return true }
  stat = io.stat(path) else return true
  stat.kind != :file or holds_only_cards(io.open(path))
}

fn leads_to(path: Path, file: io.File) -> Bool {
  io.stat(path) is some(found) and found.is_same_file(file.stat())
}

pub data Refusal { message: Text }

// Fails with a Refusal if `out` mustn't be replaced, or with an io.Error if there's no telling.
// `observations` is the file that was opened at `observations_path`.
pub fn check(out: Path, observations_path: Path, observations: io.File) {
  // By now that file may have another name, or an editor may have put a new one in its place.
  if io.is_same_file(observations_path, out) or leads_to(out, observations) {
    fail Refusal { message: "--out would overwrite the observations" }
  }

  if not would_lose_only_cards(out) {
    fail Refusal { message: "--out would overwrite \"{out}\", which isn't a card file" }
  }
}
