// Generated files for --out to find in its way. Each is known to be a card file, or not to be one,
// by how it was put together. This calls none of the real code.
import random

fn card(layer: Str, number: Str, slots: Str = "") -> Text {
  layer.pad_end(8) + number.pad_end(8) + slots.pad_end(64)
}

// These include cards that only the old writer, or an earlier version, would have made.
const cards: List<Text> = [
  card("1", "1"),
  card("10", "2", "11      12      13      3"),
  card("LONGNAME", "12345678", "x".repeat(64)),
  card("-", "0", "2."),
  card("007", "01", "7"),
  card("fossé", "1", "é"),
  card("🏺".repeat(8), "1", "🏺".repeat(64)),
]

// Each of these just misses being a card.
pub const other_lines: List<List<u8>> = [
  "",
  "1 above 2",
  "1 above 2".pad_end(80),
  "1       above   2".pad_end(80),
  "1       1".pad_end(79),
  "1       1".pad_end(81),
  "é       1".pad_end(79),
  card("1", "1") + card("2", "1"),
  card("1", "1") + "\r" + card("2", "1"),
  card("1", "1", "\r1 above 2"),
  "\u{feff}" + card("1", "1"),
  card("🏺", "1", "🏺".repeat(1000)),
  card("", ""),
  card("", "1"),
  card(" 1", "1"),
  card("1 2", "1"),
  card("1      2", "1"),
  card("1\t", "1"),
  card("1\u{a0}2", "1"),
  card("1", ""),
  card("1", " 1"),
  card("1", "1      2"),
  card("1", "1\t"),
  card("1", "1a"),
  card("1", "1.5"),
  card("1", "-1"),
  card("1", "+1"),
].map(line => copy line.bytes) + [concat(["1       1".pad_end(79), [0xe9]])]

// Up to 1,000 cards, which take several reads, with `other` somewhere among them.
pub fn draw(seed: u32, other: [u8]?) -> List<u8> {
  var rng = random.new(seed)
  count = [0, 1, 3, 1000][rng.below(4)]
  var lines = List.filled_by(count, _ => copy cards[rng.below(cards.size)].bytes)
  if other is some(line) {
    lines.insert([0, rng.below(count + 1), count][rng.below(3)], line)
  }

  var file = List<u8>()
  for at, line in lines {
    file.extend(line)
    if at + 1 < lines.size or line.is_empty() or rng.chance(0.5) {
      file.extend(["\n", "\r\n"][rng.below(2)])
    }
  }

  file
}
