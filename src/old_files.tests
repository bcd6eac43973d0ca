// Generated files for --out to find in its way. Each is known to be a card file, or not to be one,
// by how it was put together. This calls none of the real code.
import random

fn card(layer: Str, number: Str, slots: Str = "") -> Text {
  layer.pad_end(8) + number.pad_end(8) + slots.pad_end(64)
}

// These include cards that only the old writer, or an earlier version, would have made.
const layers: List<Text> = ["1", "10", "LONGNAME", "-", "2.", "007", "fossé", "🏺".repeat(8)]
const numbers: List<Text> = ["1", "2", "12345678", "0", "01"]

// No file has a card for any of these, though most are close to layer Pit07 or to its card's
// number.
const strays: List<Text> = [
  "nail",
  "pit07",
  "Pit7",
  "Pit0",
  "Pit070",
  " Pit07",
  "Pit07  x",
  "Pit07\t",
  "\t",
  "\u{a0}",
  "3",
]

// Each stray in each slot.
fn cards_with_strays() -> List<Text> {
  strays.flat_map(
    stray => List.filled_by(8, slot => card("Pit07", "3", " ".repeat(8 * slot) + stray))
  )
}

// Each of these just misses being a card.
const near_misses: List<Text> = [
  "",
  "1 above 2",
  "1 above 2".pad_end(80),
  "1       above   2".pad_end(80),
  "1       1".pad_end(79),
  "1       1".pad_end(81),
  "é       1".pad_end(79),
  card("1", "1") + card("2", "1"),
  card("1", "1") + "\r" + card("2", "1"),
  card("1", "1", "\r1 above 2"),
  "\u{feff}" + card("1", "1"),
  card("🏺", "1", "🏺".repeat(1000)),
  card("", ""),
  card("", "1"),
  card(" 1", "1"),
  card("1 2", "1"),
  card("1      2", "1"),
  card("1\t", "1"),
  card("1\u{a0}2", "1"),
  card("1", ""),
  card("1", " 1"),
  card("1", "1      2"),
  card("1", "1\t"),
  card("1", "1a"),
  card("1", "1.5"),
  card("1", "-1"),
  card("1", "+1"),
  card("SF1", "10", "Bronze coin of Constantine, box 4"),
  card("LONGNAME", "1", "    LONGNAME"),
]

pub const other_lines: List<List<u8>> = (near_misses + cards_with_strays()).map(
  line => copy line.bytes
) + [concat(["1       1".pad_end(79), [0xe9]])]

// Cards whose slots are blank, or name a layer that has an earlier or a later card.
fn draw_cards(edit rng: random.Rng, count: Size) -> List<Text> {
  names = List.filled_by(count, at => if rng.chance(0.5) {
    "L{at}"
  } else {
    layers[rng.below(layers.size)]
  })

  names.map(name => {
    slots = List.filled_by(8, _ => if rng.chance(0.5) { "" } else { names[rng.below(count)] })
    card(name, numbers[rng.below(numbers.size)], slots.map(slot => slot.pad_end(8)).join(""))
  })
}

// Up to 1,000 cards, which take several reads, with `other` somewhere among them.
pub fn draw(seed: u32, other: [u8]?) -> List<u8> {
  var rng = random.new(seed)
  count = [0, 1, 3, 1000][rng.below(4)]
  var lines = draw_cards(edit rng, count).map(line => copy line.bytes)
  if other is some(line) {
    lines.insert([0, rng.below(count + 1), count][rng.below(3)], line)
  }

  var file = List<u8>()
  for at, line in lines {
    file.extend(line)
    if at + 1 < lines.size or line.is_empty() or rng.chance(0.5) {
      file.extend(["\n", "\r\n"][rng.below(2)])
    }
  }

  file
}
