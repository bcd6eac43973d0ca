// All of a site's earlier-and-later pairs, as its observations imply them or as the old reader
// recovers them. Neither goes through the code that chooses links and fills cards.
import bitset { BitSet }
import glue
import ./groups
import ./old_programs { LayerBits, OldPrograms }
import ./site { Layer, Site, layers_by_name }

// `earlier[layer]` has the layers that are earlier than that one.
pub type Order { pub readonly earlier: List<BitSet> }

// The site mustn't be circular.
pub fn Order.implied_by(site: Site) -> Order {
  steps = groups.network_of(site, groups.steps_in(site)).graph
  same = steps.strongly_connected_components()
  count = site.names.size

  // Each pass finds which of 64 layers every layer can step to, and leaves out its equivalents.
  var words = List.filled(count, List.filled(count.ceil_div(64), u64(0)))
  for first in 0..count by 64 {
    var bits = List.filled(count, u64(0)), members = List.filled(same.count, u64(0))
    for layer in first..min(first + 64, count) {
      bits[layer] = u64(1) << (layer - first)
      members[same.labels[layer]] |= bits[layer]
    }

    for layer, reached in steps.gather_bits(same, bits) {
      words[layer][first / 64] = reached & ~members[same.labels[layer]]
    }
  }

  var earlier = List<BitSet>()
  for row in take words { earlier.push(BitSet.of_words(row)) }
  Order { earlier }
}

pub data Unreadable { reason: Text }

// Has the old reader read a file of the site's cards.
pub fn Order.recovered_from(cards: Str, site: Site) -> Order {
  recovered = OldPrograms.read_sequence(cards) catch glue.LibraryError(e) {
    fail Unreadable { reason: "{e.message}" }
  }

  if recovered.layers.sorted() != site.names.sorted() {
    fail Unreadable { reason: "it finds other layers than the site's" }
  }

  // The reader numbers the layers in its own way.
  by_name = layers_by_name(site.names)
  layers = recovered.layers.map(name => by_name[name])
  var earlier = List.filled(layers.size, BitSet.new())
  for position, bits in recovered.earlier {
    edit row = earlier[layers[position]]
    for other in positions_in(bits).iter() { row.add(layers[other]) }
  }

  Order { earlier }
}

fn positions_in(bits: LayerBits) -> BitSet {
  BitSet.of_words(bits.chunks(8).map(word => word.le64(0) else panic("LayerBits are whole words")))
}

pub fn Order.pair_count(self) -> Int { @earlier.sum(layers => layers.count()) }

pub spec fn Order.has(self, earlier: Layer, later: Layer) -> Bool {
  later < @earlier.size and @earlier[later].has(earlier)
}

pub fn Order.is_same_as(self, other: Order) -> Bool {
  require @earlier.size == other.earlier.size
  claim if result {
    every a: Layer {
      every b: Layer { @has(a, b) == other.has(a, b) }
    }
  }

  every layer, mine in @earlier {
    mine.has_all(other.earlier[layer]) and other.earlier[layer].has_all(mine)
  }
}

// The layers that this order puts earlier than `later`, and `other` doesn't.
pub fn Order.missing_from(self, other: Order, later: Layer) -> BitSet {
  claim every layer: Layer {
    result.has(layer) == (@has(layer, later) and not other.has(layer, later))
  }

  var layers = copy @earlier[later]
  layers.remove_all(other.earlier[later])
  layers
}
