part of cards

spec fn have_in_slots(
  cards: [Card],
  above: [List<Layer>],
  below: [List<Layer>],
  same_as: [List<Layer>],
) -> Bool {
  every a: Layer {
    every b: Layer {
      says_above(cards, a, b) == (a < above.size and above[a].has(b))
        and says_below(cards, a, b) == (a < below.size and below[a].has(b))
        and says_same(cards, a, b) == (a < same_as.size and same_as[a].has(b))
    }
  }
}

spec fn are_of_layers_up_to(cards: [Card], count: Int) -> Bool {
  every layer: Layer {
    (any card in cards { card.layer == layer }) == (layer < count)
  }
}

spec fn none_repeats(lists: [List<Layer>]) -> Bool {
  every list in lists { has_no_repeats(list) }
}

proof fn joining_cards(cards: [Card], more: [Card]) {
  claim every a: Layer {
    every b: Layer {
      says_above(cards + more, a, b) == (says_above(cards, a, b) or says_above(more, a, b))
        and says_below(cards + more, a, b) == (says_below(cards, a, b) or says_below(more, a, b))
        and says_same(cards + more, a, b) == (says_same(cards, a, b) or says_same(more, a, b))
    }
  }
}

proof fn filing_the_next_layer(cards: [Card], more: [Card], layer: Layer) {
  require are_filed(cards), are_of_layers_up_to(cards, layer)
  require are_filed(more), more.size > 0, every card in more { card.layer == layer }
  claim are_filed(cards + more), are_of_layers_up_to(cards + more, layer + 1)
  claim if has_no_link_twice(cards) and has_no_link_twice(more) { has_no_link_twice(cards + more) }

  prove (cards + more)[cards.size].layer == layer
}

spec fn says(cards: [Card], each: Observation) -> Bool {
  match each.relation {
    :above => says_above(cards, each.subject, each.other)
    :below => says_below(cards, each.subject, each.other)
    :same_as => says_same(cards, each.subject, each.other)
  }
}

proof fn slots_are_observations(deck: Deck) {
  claim every each in deck.observations() { says(deck.cards, each) }
  claim every a: Layer {
    every b: Layer {
      seen_above(deck.observations(), a, b) == says_above(deck.cards, a, b)
    }
  }

  claim every a: Layer {
    every b: Layer {
      seen_same(deck.observations(), a, b) == says_same(deck.cards, a, b)
    }
  }

  prove every card in deck.cards {
    every each in observations_on(card) { deck.observations().has(each) }
  }

  prove every card in deck.cards {
    every other in card.slots.above {
      observations_on(card)
        .has(Observation { line: 0, subject: card.layer, relation: :above, other })
    }
  }

  prove every card in deck.cards {
    every other in card.slots.same_as {
      observations_on(card)
        .has(Observation { line: 0, subject: card.layer, relation: :same_as, other })
    }
  }
}

proof fn a_chain_joins_its_group(observations: [Observation], groups: [Size], a: Layer, b: Layer) {
  require a <= b < groups.size, groups[a] == groups[b]
  decreases b - a
  require every x: Layer {
    every y: Layer {
      if is_next_in_group(groups, x, y) { seen_same(observations, x, y) }
    }
  }

  claim sequence.is_same(observations, a, b)

  sequence.same_is_an_equivalence(observations)
  if a == b { return }
  if is_next_in_group(groups, a, b) { return }
  prove every between in a + 1..b {
    if groups[between] == groups[a] { sequence.is_same(observations, a, b) }
  } by {
    a_chain_joins_its_group(observations, groups, a, between)
    a_chain_joins_its_group(observations, groups, between, b)
  }
}

proof fn cards_say_their_links_and_groups(deck: Deck, links: [Link], groups: [Size]) {
  require every a: Layer {
    every b: Layer { says_above(deck.cards, a, b) == is_linked(links, a, b) }
  }

  require every a: Layer {
    every b: Layer { says_same(deck.cards, a, b) == are_chained(groups, a, b) }
  }

  claim if are_between(links, groups) {
    are_those_of(links, deck.observations()) and is_grouping(deck.observations(), groups)
  }

  if not are_between(links, groups) { return }
  slots_are_observations(deck)
  prove sequence.all_hold(deck.observations(), groups)
  sequence.same_layers_have_one_rank(deck.observations(), groups)
  sequence.same_is_an_equivalence(deck.observations())
  prove every a, group in groups {
    every b, other in groups {
      if group == other { sequence.is_same(deck.observations(), a, b) }
    }
  } by {
    a_chain_joins_its_group(deck.observations(), groups, min(a, b), max(a, b))
  }
}
