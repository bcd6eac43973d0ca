import ./digs { Dig }
import ./model { SmallNote }
import ./old_programs { Recovered }

test "the implied pairs are the model's" (drawn: List<SmallNote>) {
  notes = model.without_circles(drawn)
  order = Order.implied_by(Site.parse(model.file_of(notes)))
  for a, row in model.deduce(notes) {
    for b, known in row { expect order.earlier[a].has(b) == (known is :later) }
  }
}

test "the implied pairs are right on large sites, with branches and equivalent layers" (seed: u32) {
  dig = Dig.draw(seed)
  known = dig.deduce()
  order = Order.implied_by(Site.parse(dig.file()))
  expect order.earlier.map(layers => layers.list())
    == List.filled_by(dig.names.size, layer => known.earlier_than(layer))
  expect order.pair_count() == known.later.sum(row => row.count(is_later => is_later))
}

test "both orders are right where a chain crosses from one word of bits to the next" {
  count = each(63, 64, 65, 128, 130)
  var text = ""
  for layer in reverse 1..count { text.add("{layer} above {layer - 1}\n") }
  site = Site.parse(text)
  for order in [Order.implied_by(site), Order.recovered_from(OldPrograms.write_cards(text), site)] {
    expect order.pair_count() == count * (count - 1) / 2
    for layer, earlier in order.earlier { expect earlier.list() == List.filled_by(layer, i => i) }
  }
}

test "cards that the reader refuses are unreadable" {
  expect Order.recovered_from("1\n", Site.parse("1")) fails Unreadable { .. }
}

test "a missing, repeated or unknown layer makes the cards unreadable" {
  layers = each("1", "1 1", "1 3").words().map(name => "{name}")
  OldPrograms.read_sequence.answer_next(Recovered { layers, earlier: List.filled(layers.size, []) })
  expect Order.recovered_from("", Site.parse("1\n2")) fails Unreadable { .. }
}

test "orders that differ in one pair aren't the same, wherever it is" {
  (later, earlier) = each((0, 129), (129, 0), (64, 63), (65, 128))
  layers = List.filled_by(130, layer => "{layer}\n").join("")
  unrelated = Order.implied_by(Site.parse(layers))
  one_pair = Order.implied_by(Site.parse("{layers}{later} above {earlier}"))
  expect one_pair.is_same_as(one_pair)
  expect not one_pair.is_same_as(unrelated) and not unrelated.is_same_as(one_pair)
}
