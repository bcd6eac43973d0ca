// Fits links into the slots of cards.
import ./card_layout { above_slots, below_slots, field_width, same_as_slots }
import ./links { Link, are_between, are_distinct, are_those_of, is_linked }
import ./sequence { is_grouping, seen_above, seen_same }
import ./site { Layer, Name, Observation }

part proofs/cards

// The layers that one layer is above, below and the same as.
data Neighbors { above: List<Layer> = [], below: List<Layer> = [], same_as: List<Layer> = [] }

// A layer's first card is number 1, and the rest are its continuation cards.
data Card { layer: Layer, number: Int, slots: Neighbors }
  where slots.above.size <= above_slots,
    slots.below.size <= below_slots,
    slots.same_as.size <= same_as_slots

pub type Deck { cards: List<Card> }
  // **Every above link has its matching below link,** and the other way round.
  claim every a: Layer {
    every b: Layer { says_above(@cards, a, b) == says_below(@cards, b, a) }
  }
  // A same as link is on both cards too.
  claim every a: Layer {
    every b: Layer { says_same(@cards, a, b) == says_same(@cards, b, a) }
  }
  // **A layer only gets a continuation card when its slots have run out.**
  claim are_filed(@cards)

spec fn says_above(cards: [Card], layer: Layer, other: Layer) -> Bool {
  any card in cards { card.layer == layer and card.slots.above.has(other) }
}

spec fn says_below(cards: [Card], layer: Layer, other: Layer) -> Bool {
  any card in cards { card.layer == layer and card.slots.below.has(other) }
}

spec fn says_same(cards: [Card], layer: Layer, other: Layer) -> Bool {
  any card in cards { card.layer == layer and card.slots.same_as.has(other) }
}

// Whether the cards are in filing order, and each is its layer's first or continues the one before.
spec fn are_filed(cards: [Card]) -> Bool {
  opaque
  every i, card in cards {
    if i == 0 or cards[i - 1].layer < card.layer {
      card.number == 1
    } else {
      continues(cards[i - 1], card)
    }
  }
}

// Whether `card` holds something, and only what there was no slot for on `previous`.
spec fn continues(previous: Card, card: Card) -> Bool {
  card.layer == previous.layer
    and card.number == previous.number + 1
    and card.slots.above.size + card.slots.below.size + card.slots.same_as.size > 0
    and (card.slots.above.size == 0 or previous.slots.above.size == 3)
    and (card.slots.below.size == 0 or previous.slots.below.size == 3)
    and (card.slots.same_as.size == 0 or previous.slots.same_as.size == 2)
}

// Whether no layer is named twice in one layer's slots of one kind.
pub spec fn Deck.has_no_link_twice(self) -> Bool { has_no_link_twice(@cards) }

spec fn has_no_link_twice(cards: [Card]) -> Bool {
  opaque
  every i, card in cards {
    card.slots.are_each_named_once() and every j in 0..i {
      if cards[j].layer == card.layer {
        (every other in card.slots.above { not cards[j].slots.above.has(other) })
          and (every other in card.slots.below { not cards[j].slots.below.has(other) })
          and (every other in card.slots.same_as { not cards[j].slots.same_as.has(other) })
      }
    }
  }
}

spec fn Neighbors.are_each_named_once(self) -> Bool {
  has_no_repeats(@above) and has_no_repeats(@below) and has_no_repeats(@same_as)
}

spec fn has_no_repeats<T: Exact>(items: [T]) -> Bool {
  every j in 0..items.size {
    every i in 0..j { items[i] != items[j] }
  }
}

pub spec fn Deck.has_card_for(self, layer: Layer) -> Bool {
  any card in @cards { card.layer == layer }
}

// Whether `next` is the next layer of the same group, in filing order.
spec fn is_next_in_group(groups: [Size], layer: Layer, next: Layer) -> Bool {
  layer < next < groups.size
    and groups[layer] == groups[next]
    and every between in layer + 1..next { groups[between] != groups[layer] }
}

spec fn are_chained(groups: [Size], a: Layer, b: Layer) -> Bool {
  is_next_in_group(groups, a, b) or is_next_in_group(groups, b, a)
}

// What the cards say, with an observation for each slot that's in use.
pub spec fn Deck.observations(self) -> [Observation] {
  @cards.flat_map(card => observations_on(card))
}

spec fn observations_on(card: Card) -> [Observation] {
  subject = card.layer
  card.slots.above.map(other => Observation { line: 0, subject, relation: :above, other })
    + card.slots.below.map(other => Observation { line: 0, subject, relation: :below, other })
    + card.slots.same_as.map(other => Observation { line: 0, subject, relation: :same_as, other })
}

// `groups` has each layer's group.
pub fn Deck.of(groups: [Size], links: [Link]) -> Deck {
  require links.all(link => link.upper < groups.size and link.lower < groups.size)

  // **Every link gets a slot,** and nothing else does.
  claim every a: Layer {
    every b: Layer { says_above(result.cards, a, b) == is_linked(links, a, b) }
  }

  claim if are_distinct(links) { result.has_no_link_twice() }

  claim every layer: Layer { result.has_card_for(layer) == (layer < groups.size) }

  // A layer's same as slots name the members of its group before and after it, and no others.
  claim every a: Layer {
    every b: Layer { says_same(result.cards, a, b) == are_chained(groups, a, b) }
  }

  // Read as observations, the cards have just these links and these groups.
  claim if are_between(links, groups) {
    are_those_of(links, result.observations()) and is_grouping(result.observations(), groups)
  }

  above = lists_by_layer(groups.size, links.map(link => (link.upper, link.lower)))
  below = lists_by_layer(groups.size, links.map(link => (link.lower, link.upper)))
  same_as = lists_by_layer(groups.size, same_as_pairs(groups))

  deck = Deck { cards: cards_of_each(above, below, same_as) }
  proof cards_say_their_links_and_groups(deck, links, groups)
  deck
}

// Each list has the neighbors of every layer.
fn cards_of_each(above: [List<Layer>], below: [List<Layer>], same_as: [List<Layer>]) -> List<Card> {
  require above.size == below.size == same_as.size
  claim have_in_slots(result, above, below, same_as)
  claim are_filed(result), are_of_layers_up_to(result, above.size)
  claim if none_repeats(above) and none_repeats(below) and none_repeats(same_as) {
    has_no_link_twice(result)
  }

  var cards = List<Card>()
  for layer in 0..above.size {
    invariant have_in_slots(cards, above[..layer], below[..layer], same_as[..layer])

    more = cards_of(layer, Neighbors {
      above: above[layer],
      below: below[layer],
      same_as: same_as[layer],
    })

    proof joining_cards(cards, more)
    proof filing_the_next_layer(cards, more, layer)
    cards += more
  }

  cards
}

// Chains each group's layers in filing order, so that two slots are enough for a group of any size.
fn same_as_pairs(groups: [Size]) -> List<(Layer, Layer)> {
  claim every a: Layer {
    every b: Layer { result.has((a, b)) == are_chained(groups, a, b) }
  }

  claim has_no_repeats(result)

  var pairs = List<(Layer, Layer)>(), latest = Map<Size, Layer>()
  for layer, group in groups {
    invariant every done in 0..layer { latest.get(groups[done]) is some(last) and last >= done }
    invariant every key, last in latest { last < layer and groups[last] == key }

    // The pairs so far are the chains among the layers so far.
    invariant every a: Layer {
      every b: Layer {
        pairs.has((a, b)) == (a < layer and b < layer and are_chained(groups, a, b))
      }
    }

    if latest.get(group) is some(previous) { pairs.extend([(previous, layer), (layer, previous)]) }
    latest[group] = layer
  }

  pairs
}

// For each layer, the layers that it's paired with, in filing order.
fn lists_by_layer(layer_count: Size, pairs: [(Layer, Layer)]) -> List<List<Layer>> {
  claim result.size == layer_count
  claim every a, others in result {
    every b: Layer { others.has(b) == pairs.has((a, b)) }
  }

  claim if has_no_repeats(pairs) {
    every others in result { has_no_repeats(others) }
  }

  var lists = List.filled(layer_count, List<Layer>())
  ordered = pairs.sorted()
  for at, (layer, other) in ordered {
    invariant every a, others in lists {
      every b: Layer { others.has(b) == ordered[..at].has((a, b)) }
    }

    lists[layer].push(other)
  }

  lists
}

fn cards_of(layer: Layer, neighbors: Neighbors) -> List<Card> {
  claim every a: Layer {
    every b: Layer {
      says_above(result, a, b) == (a == layer and neighbors.above.has(b))
    }
  }

  claim every a: Layer {
    every b: Layer {
      says_below(result, a, b) == (a == layer and neighbors.below.has(b))
    }
  }

  claim every a: Layer {
    every b: Layer {
      says_same(result, a, b) == (a == layer and neighbors.same_as.has(b))
    }
  }

  claim are_filed(result), every card in result { card.layer == layer }
  claim if neighbors.are_each_named_once() { has_no_link_twice(result) }

  // **No needless continuation card.** With one card fewer, some kind of slot would run out.
  claim result.size >= 1
  claim result.size == 1
    or neighbors.above.size > (result.size - 1) * 3
    or neighbors.below.size > (result.size - 1) * 3
    or neighbors.same_as.size > (result.size - 1) * 2

  Neighbors { above, below, same_as } = neighbors
  needed = max(
    max(above.size.ceil_div(above_slots), below.size.ceil_div(below_slots)),
    same_as.size.ceil_div(same_as_slots),
  )
  cards = List.filled_by(max(needed, 1), index => Card {
    layer,
    number: index + 1,
    slots: Neighbors {
      above: share(above, above_slots, index),
      below: share(below, below_slots, index),
      same_as: share(same_as, same_as_slots, index),
    },
  })

  // This is the card and the slot where each above link ends up.
  prove every i, other in above { cards[i / above_slots].slots.above[i % above_slots] == other }

  // And this is where each below link does.
  prove every i, other in below { cards[i / below_slots].slots.below[i % below_slots] == other }

  // And each same as link.
  prove every i, other in same_as {
    cards[i / same_as_slots].slots.same_as[i % same_as_slots] == other
  }

  cards
}

// The layers that go on the card at `index`, which is none of them if the earlier cards had room.
fn share(layers: [Layer], slots: Size, index: Size) -> List<Layer> {
  layers[min(index * slots, layers.size)..].first_items(slots)
}

// The card as README.md lays it out. The numbers aren't the code's constants, on purpose.
spec fn line_of(card: Card, names: [Name]) -> [u8] {
  Neighbors { above, below, same_as } = card.slots
  padded(name_of(card.layer, names))
    + padded(signed_decimal(card.number))
    + slot(above, 0, names)
    + slot(above, 1, names)
    + slot(above, 2, names)
    + slot(below, 0, names)
    + slot(below, 1, names)
    + slot(below, 2, names)
    + slot(same_as, 0, names)
    + slot(same_as, 1, names)
    + ['\n']
}

spec fn slot(layers: [Layer], at: Size, names: [Name]) -> [u8] {
  padded(if at < layers.size { name_of(layers[at], names) } else { [] })
}

spec fn name_of(layer: Layer, names: [Name]) -> [u8] {
  if layer < names.size { names[layer].bytes } else { [] }
}

spec fn padded(word: [u8]) -> [u8] { word + repeated_byte(' ', 8 - word.size) }

pub spec fn Deck.is_printed_as(self, text: [u8], names: [Name]) -> Bool {
  text == @cards.flat_map(card => line_of(card, names)) and text.size == 81 * @cards.size
}

fn field(text: Str) -> Text {
  require text.size <= field_width
  claim if text.is_ascii() { result == padded(text) }

  text.pad_end(field_width)
}

fn slot_fields(layers: [Layer], slots: Size, names: [Name]) -> Text {
  proved require layers.size <= slots
  claim if slots == 2 { result == slot(layers, 0, names) + slot(layers, 1, names) }
  claim if slots == 3 {
    result == slot(layers, 0, names) + slot(layers, 1, names) + slot(layers, 2, names)
  }

  claim result.size == slots * 8

  var text = ""
  for at in 0..slots {
    invariant text == range_list(0, at).flat_map(done => slot(layers, done, names))
    invariant text.size == at * 8

    text.add(field(if at < layers.size { names[layers[at]] } else { "" }))
  }

  text
}

fn Card.line(self, names: [Name]) -> Text {
  claim result == line_of(self, names), result.size == 81

  field(names[@layer])
    + field("{@number}")
    + slot_fields(@slots.above, above_slots, names)
    + slot_fields(@slots.below, below_slots, names)
    + slot_fields(@slots.same_as, same_as_slots, names)
    + "\n"
}

pub fn Deck.text(self, names: [Name]) -> Text {
  // **Every slot is printed, in its own columns.**
  claim @is_printed_as(result, names)

  var text = ""
  for card in @cards { text.add(card.line(names)) }

  text
}
