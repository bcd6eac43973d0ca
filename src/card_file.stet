// The new writer, from a site to the text of its cards. Nothing can be proved about the old reader,
// so every file is read back by it before anyone gets to see the file.
import ./cards { Deck }
import ./groups { Contradiction }
import ./links
import ./order { Order, Unreadable }
import ./sequence {
  all_hold, is_contradictory, has_only_needed_links, have_the_same_pairs, is_grouping, is_same,
  seen_above,
}
import ./site { Layer, Site }

// `recovered` is what the old reader made of `text`.
pub type CardFile {
  pub readonly text: Text,
  pub readonly implied: Order,
  pub readonly recovered: Order,
  pub readonly site: ProofOnly<Site>,
  deck: ProofOnly<Deck>,
}
  // **The old reader recovers exactly the pairs that the observations imply.**
  claim @recovered.is_same_as(@implied)
  claim @implied.is_that_of(@site.observations), @recovered.is_that_of(@site.observations)
  // **The text is a deck of cards for this site,** each with its slots in their own columns.
  claim @deck.is_printed_as(@text, @site.names), is_right_for(@deck, @site)

pub fn CardFile.of(site: Site) -> CardFile {
  claim if succeeds { result.site == site }
  claim if succeeds and not site.names.is_empty() { not result.text.is_empty() }

  // **No circle gets through,** and nothing else is refused as one.
  claim if succeeds {
    any ranks: List<Size> { all_hold(site.observations, ranks) }
  }

  claim if fails Contradiction(_) { is_contradictory(site.observations) }

  // It's this very text that the old reader read.
  claim if succeeds {
    any Order.recovered_from(cards, of) returned order {
      cards == result.text and of == site and identical(order, result.recovered)
    }
  }

  layer_groups = groups.group_layers(site)
  deck = deck_for(site, layer_groups)
  text = deck.text(site.names)

  recovered = Order.recovered_from(text, site)
  implied = Order.implied_by(site)
  if not recovered.is_same_as(implied) {
    fail Unreadable { reason: "it finds another order than the observations imply" }
  }

  CardFile { text, implied, recovered, site: proof_only(site), deck: proof_only(deck) }
}

spec fn is_right_for(deck: Deck, site: Site) -> Bool {
  written = deck.observations()
  observed = site.observations

  // **The cards imply exactly the pairs that the observations do.**
  have_the_same_pairs(written, observed)
    // They make the same layers equivalent.
    and (every a, _ in site.names {
      every b, _ in site.names { is_same(written, a, b) == is_same(observed, a, b) }
    })
    // **No slot is spent on a link that the others imply.**
    and has_only_needed_links(written)
    and deck.has_no_link_twice()
    // Every layer has a card, even one with no links.
    and (every layer: Layer { deck.has_card_for(layer) == (layer < site.names.size) })
    // An above or below link stays on the two layers that it was observed between.
    and every upper: Layer {
      every lower: Layer {
        if seen_above(written, upper, lower) { seen_above(observed, upper, lower) }
      }
    }
}

fn deck_for(site: Site, layer_groups: [Size]) -> Deck {
  proved require layer_groups.size == site.names.size, is_grouping(site.observations, layer_groups)
  claim is_right_for(result, site)

  needed = links.without_implied(links.observed_links(site, layer_groups), layer_groups.size)
  deck = Deck.of(layer_groups, needed)
  proof links.links_give_the_pairs(needed, layer_groups, deck.observations())
  proof links.links_are_all_needed(needed, layer_groups, deck.observations())
  deck
}
