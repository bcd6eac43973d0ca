import random
import ./digs { Dig }
import ./groups
import ./model { SmallNote }

fn cards_for(text: Str) -> Text {
  site = site.Site.parse(text)
  numbers = groups.group_layers(site)
  needed = links.without_implied(links.observed_links(site, numbers), numbers.size)
  Deck.of(numbers, needed).text(site.names)
}

// The text of these cards, each padded to its full width.
pub fn deck(lines: [Str]) -> Text { lines.map(line => "{line.pad_end(80)}\n").join("") }

expect cards_for("") == ""
expect cards_for("1\n1 same as 1") == deck(["1       1"])

test "a fourth link goes on a continuation card" {
  expect cards_for("1 above 10\n1 above 2\n1 above 3\n1 above 4\n1 below LONGNAME") == deck([
    "1       1       2       3       4       LONGNAME",
    "1       2       10",
    "2       1                               1",
    "3       1                               1",
    "4       1                               1",
    "10      1                               1",
    "LONGNAME1       1",
  ])
}

test "a fourth below link goes on a continuation card too" {
  expect cards_for("LONGNAME below 10\nLONGNAME below 2\n3 above LONGNAME\n12345678 above LONGNAME")
    == deck([
      "2       1       LONGNAME",
      "3       1       LONGNAME",
      "10      1       LONGNAME",
      "123456781       LONGNAME",
      "LONGNAME1                               2       3       10",
      "LONGNAME2                               12345678",
    ])
}

test "a layer gets just the cards that its fullest kind of slot needs" {
  (above, below) = (each(0, 3, 4, 6, 7, 31), each(0, 3, 4, 6, 7, 31))
  lines =
    List.filled_by(above, i => "x above a{i}\n") + List.filled_by(below, i => "x below b{i}\n")
  cards = cards_for("x same as w\nx same as y\n" + lines.join(""))
    .lines()
    .filter(card => card.starts_with("x "))
    .map(card => "{card}")
  expect cards.size == max((max(above, below) + 2) / 3, 1)
  for index, card in cards { expect card[8..16].trim() == "{index + 1}" }
  expect cards.map(card => card[16..40]).join("").words().map(word => "{word}")
    == List.filled_by(above, i => "a{i}")
  expect cards.map(card => card[40..64]).join("").words().map(word => "{word}")
    == List.filled_by(below, i => "b{i}")
  expect cards.map(card => card[64..]).join("").trim_end() == "w       y"
}

test "equivalent layers are chained, and need no continuation card" {
  expect cards_for("a same as b\na same as c\na same as d") == deck([
    "a       1                                                       b",
    "b       1                                                       a       c",
    "c       1                                                       b       d",
    "d       1                                                       c",
  ])
}

// Reads the (layer, other) pairs in some columns of a model site's cards.
fn pairs_in(cards: Str, from: Int, to: Int) -> List<(model.Number, model.Number)> {
  cards.lines()
    .flat_map(line => line[from..to].words().map(word => (number(line[..8]), number(word))))
}

fn number(text: Str) -> model.Number {
  text.trim().to_int() else panic("a model's layer is a number")
}

test "printed links match, keep the whole order, and are all needed" (drawn: List<SmallNote>) {
  notes = model.without_circles(drawn)
  cards = cards_for(model.file_of(notes))
  expect cards.lines().all(line => line.size == 80)

  (above, below, same) = (pairs_in(cards, 16, 40), pairs_in(cards, 40, 64), pairs_in(cards, 64, 80))
  expect above == below.map(((a, b)) => (b, a)).sorted()
  expect same == same.map(((a, b)) => (b, a)).sorted()

  written =
    above.map(((a, b)) => SmallNote.above(a, b)) + same.map(((a, b)) => SmallNote.same(a, b))
  known = model.deduce(notes)
  expect model.deduce(written) == known
  for i in 0..above.size {
    expect model.deduce(written[..i] + written[i + 1..]) != known
  }
}

test "the order of the observations doesn't change the cards" (drawn: List<SmallNote>) {
  notes = model.without_circles(drawn)
  expect cards_for(model.file_of(notes)) == cards_for(model.file_of(notes.reversed()))
}

test "a large site gets the model's cards, however its lines are ordered and worded" (seed: u32) {
  var dig = Dig.draw(seed), rng = random.new(seed)
  expected = dig.cards().map(card => "{card}\n").join("")
  expect cards_for(dig.file()) == expected

  rng.shuffle(edit dig.notes)
  dig.notes = dig.notes.map(note => if rng.chance(0.5) { note.turned() } else { note })
  expect cards_for(dig.file()) == expected
}
