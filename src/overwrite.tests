import random
import system { FakeDisk }
import ./card_file { CardFile }
import ./digs { Dig }
import ./old_files
import ./old_programs { OldPrograms }
import ./site { Site }

with Fs, Disk, FileInfo, FileControl = FakeDisk.new()

fn is_safe_for(contents: [u8]) -> Bool {
  Fs.files["out"] = contents
  would_lose_only_cards("out")
}

expect would_lose_only_cards("missing")
expect is_safe_for("")

test "a file may be replaced just if every line is a card" (seed: u32) {
  expect is_safe_for(old_files.draw(seed, none))
  for line in old_files.other_lines { expect not is_safe_for(old_files.draw(seed, line)) }
}

test "a lone CR doesn't end the last card" {
  expect not is_safe_for("1       1".pad_end(each(79, 80)) + "\r")
}

fn both_writers_cards(observations: Str) -> List<Text> {
  [CardFile.of(Site.parse(observations)).text, OldPrograms.write_cards(observations)]
}

test "either writer's cards may be replaced, unless they name a layer whose cards are lost" (
  seed: u32,
) {
  dig = Dig.draw(seed)
  var rng = random.stream(seed, 1)
  lost = dig.names[rng.below(dig.names.size)]
  for cards in both_writers_cards(dig.file()) {
    expect is_safe_for(cards)
    kept = cards.lines().filter(card => card[..8].trim() != lost)
    is_named = kept.any(card => card[16..].bytes.chunks(8).any(slot => slot.trim() == lost.bytes))
    expect is_safe_for(kept.join("\n")) == not is_named
  }
}

test "the old writer's cards may be replaced, whatever it took for a name" (drawn: Char) {
  // Python splits words at the four separators, as well as at spaces.
  is_in_name = not drawn.is_space() and drawn is not '\x1c'..='\x1f' | '#'
  for c in ['\0', '\x1b', '\u{feff}', '\u{301}', '🏺', if is_in_name { drawn } else { 'é' }] {
    full = "{c}".repeat(8)
    observations = "\n{c}1 above 2{c}\n{c} below {c}1\n{full} same as {c}\n2{c} above 2{c}\n"
    expect is_safe_for(OldPrograms.write_cards(observations))
  }
}
