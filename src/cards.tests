import ./groups
import ./model { Note }

fn cards_for(text: Str) -> Text {
  site = site.Site.parse(text)
  numbers = groups.group_layers(site)
  needed = links.without_implied(links.observed_links(site, numbers), numbers.size)
  Deck.of(numbers, needed).text(site.names)
}

fn deck(lines: [Str]) -> Text { lines.map(line => "{line.pad_end(80)}\n").join("") }

expect cards_for("") == ""
expect cards_for("1\n1 same as 1") == deck(["1       1"])

test "a fourth link goes on a continuation card" {
  expect cards_for("1 above 10\n1 above 2\n1 above 3\n1 above 4\n1 below LONGNAME") == deck([
    "1       1       2       3       4       LONGNAME",
    "1       2       10",
    "2       1                               1",
    "3       1                               1",
    "4       1                               1",
    "10      1                               1",
    "LONGNAME1       1",
  ])
}

test "equivalent layers are chained, and need no continuation card" {
  expect cards_for("a same as b\na same as c\na same as d") == deck([
    "a       1                                                       b",
    "b       1                                                       a       c",
    "c       1                                                       b       d",
    "d       1                                                       c",
  ])
}

// Reads the (layer, other) pairs in some columns of a model site's cards.
fn pairs_in(cards: Str, from: Int, to: Int) -> List<(model.Number, model.Number)> {
  cards.lines()
    .flat_map(line => line[from..to].words().map(word => (number(line[..8]), number(word))))
}

fn number(text: Str) -> model.Number {
  text.trim().to_int() else panic("a model's layer is a number")
}

test "printed links match, keep the whole order, and are all needed" (drawn: List<Note>) {
  notes = model.without_circles(drawn)
  cards = cards_for(model.file_of(notes))
  expect cards.lines().all(line => line.size == 80)

  (above, below, same) = (pairs_in(cards, 16, 40), pairs_in(cards, 40, 64), pairs_in(cards, 64, 80))
  expect above == below.map(((a, b)) => (b, a)).sorted()
  expect same == same.map(((a, b)) => (b, a)).sorted()

  written = above.map(((a, b)) => Note.above(a, b)) + same.map(((a, b)) => Note.same(a, b))
  known = model.deduce(notes)
  expect model.deduce(written) == known
  for i in 0..above.size {
    expect model.deduce(written[..i] + written[i + 1..]) != known
  }
}

test "the order of the observations doesn't change the cards" (drawn: List<Note>) {
  notes = model.without_circles(drawn)
  expect cards_for(model.file_of(notes)) == cards_for(model.file_of(notes.reversed()))
}
