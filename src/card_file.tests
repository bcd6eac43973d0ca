import random
import ./digs { Dig }
import ./model { SmallNote }
import ./old_programs { OldPrograms }

fn expect_the_models_pairs(notes: [SmallNote]) {
  file = CardFile.of(Site.parse(model.file_of(notes)))
  for a, row in model.deduce(notes) {
    for b, known in row { expect file.recovered.earlier[a].has(b) == (known is :later) }
  }
}

test "the old reader recovers the model's pairs" (drawn: List<SmallNote>) {
  expect_the_models_pairs(model.without_circles(drawn))
}

// Drawn notes seldom overfill a card, so here most of five layers lie on most of five others.
test "the old reader recovers them from crowded cards too" (seed: u32) {
  var rng = random.new(seed), notes = List<SmallNote>()
  for upper in 0..5 {
    for lower in 5..10 {
      if rng.below(5) > 0 { notes.push(:above(upper, lower)) }
    }
  }

  expect_the_models_pairs(notes)
}

test "the old reader recovers them on large sites too" (seed: u32) {
  dig = Dig.draw(seed)
  known = dig.deduce()
  file = CardFile.of(Site.parse(dig.file()))
  expect file.text == dig.cards().map(card => "{card}\n").join("")
  expect file.recovered.earlier.map(layers => layers.list())
    == List.filled_by(dig.names.size, layer => known.earlier_than(layer))
}

test "cards are withheld if the reader loses, adds or reverses a pair" {
  misread = each("1\n2\n3", "1 above 2\n1 above 3", "2 above 1\n3")
  OldPrograms.read_sequence.answer_next(OldPrograms.read_sequence(OldPrograms.write_cards(misread)))
  expect CardFile.of(Site.parse("1 above 2\n3")) fails Unreadable { .. }
}
