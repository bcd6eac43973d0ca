// All of a site's earlier-and-later pairs, as its observations imply them or as the old reader
// recovers them. Neither goes through the code that chooses links and fills cards.
import bitset { BitSet }
import glue
import ./groups { group_layers }
import ./links { Link, all_chains_join, are_between, leads_down, observed_links }
import ./old_programs { LayerBits, OldPrograms }
import ./sequence { is_later }
import ./site { Layer, Observation, Site, layers_by_name }

// `earlier[layer]` has the layers that are earlier than that one.
pub type Order { pub readonly earlier: List<BitSet> }

pub fn Order.implied_by(site: Site) -> Order {
  // **These are exactly the pairs that the observations imply.**
  claim if succeeds { result.is_that_of(site.observations) }
  claim if succeeds { result.earlier.size == site.names.size }

  groups = group_layers(site)
  Order { earlier: layers_beneath(observed_links(site, groups), groups) }
}

// For each layer, those that a chain of links leads down to. It goes up the site a group at a time.
fn layers_beneath(links: [Link], groups: [Size]) -> List<BitSet> {
  require groups.all(group => group < groups.size)
  proved require are_between(links, groups)
  claim result.size == groups.size
  claim every layer, row in result { has_those_beneath(row, links, groups, groups[layer]) }

  members = positions_by_group(groups, groups.size)
  links_from = positions_by_group(links.map(link => link.upper_group), groups.size)
  var earlier = List.filled(groups.size, BitSet.new())
  for group in 0..groups.size {
    invariant every layer, row in earlier {
      if groups[layer] < group { has_those_beneath(row, links, groups, groups[layer]) }
    }

    var row = BitSet.new()
    for done, at in links_from[group] {
      invariant every layer: Layer {
        row.has(layer)
          == (layer < groups.size
            and any i in 0..done { reaches(links, links[links_from[group][i]], groups[layer]) })
      }

      link = links[at]
      proof all_chains_join(links, link.lower_group)
      if row.has(link.lower) { continue }
      row.add_all(earlier[link.lower])
      add_each(edit row, members[link.lower_group])
    }

    prove has_those_beneath(row, links, groups, group)
    for layer in members[group] { earlier[layer] = row }
  }

  earlier
}

spec fn has_those_beneath(row: BitSet, links: [Link], groups: [Size], group: Size) -> Bool {
  every layer: Layer {
    row.has(layer) == (layer < groups.size and leads_down(links, group, groups[layer]))
  }
}

// Whether a chain that begins with `first` leads down to the group.
spec fn reaches(links: [Link], first: Link, group: Size) -> Bool {
  first.lower_group == group or leads_down(links, first.lower_group, group)
}

fn add_each(edit set: BitSet, layers: [Layer]) {
  claim every layer: Layer {
    set.has(layer) == ((old set).has(layer) or layers.has(layer))
  }

  for layer in layers { set.add(layer) }
}

// For each group, where it is in `groups`.
fn positions_by_group(groups: [Size], group_count: Size) -> List<List<Size>> {
  claim result.size == group_count
  claim every group, positions in result {
    every at: Size {
      positions.has(at) == (at < groups.size and groups[at] == group)
    }
  }

  var lists = List.filled(group_count, List<Size>())
  for position, its_group in groups { lists[its_group].push(position) }

  lists
}

pub data Unreadable { reason: Text }

// Has the old reader read a file of the site's cards.
pub fn Order.recovered_from(cards: Str, site: Site) -> Order {
  claim if succeeds {
    any OldPrograms.read_sequence(text) returned _ { text == cards }
  }

  recovered = old_programs.read_sequence(cards) catch glue.LibraryError(e) {
    fail Unreadable { reason: "{e.message}" }
  }

  if recovered.layers.sorted() != site.names.sorted() {
    fail Unreadable { reason: "it finds other layers than the site's" }
  }

  // The reader numbers the layers in its own way.
  by_name = layers_by_name(site.names)
  layers = recovered.layers.map(name => by_name[name])
  var earlier = List.filled(layers.size, BitSet.new())
  for position, bits in recovered.earlier {
    edit row = earlier[layers[position]]
    for other in positions_in(bits).iter() { row.add(layers[other]) }
  }

  Order { earlier }
}

fn positions_in(bits: LayerBits) -> BitSet {
  BitSet.of_words(bits.chunks(8).map(word => word.le64(0) else panic("LayerBits are whole words")))
}

pub fn Order.pair_count(self) -> Int { @earlier.sum(layers => layers.count()) }

pub spec fn Order.has(self, earlier: Layer, later: Layer) -> Bool {
  later < @earlier.size and @earlier[later].has(earlier)
}

pub spec fn Order.is_that_of(self, observations: [Observation]) -> Bool {
  every earlier: Layer {
    every later: Layer {
      @has(earlier, later) == is_later(observations, later, earlier)
    }
  }
}

pub fn Order.is_same_as(self, other: Order) -> Bool {
  require @earlier.size == other.earlier.size
  claim if result {
    every a: Layer {
      every b: Layer { @has(a, b) == other.has(a, b) }
    }
  }

  every layer, mine in @earlier {
    mine.has_all(other.earlier[layer]) and other.earlier[layer].has_all(mine)
  }
}

// The layers that this order puts earlier than `later`, and `other` doesn't.
pub fn Order.missing_from(self, other: Order, later: Layer) -> BitSet {
  claim every layer: Layer {
    result.has(layer) == (@has(layer, later) and not other.has(layer, later))
  }

  var layers = copy @earlier[later]
  layers.remove_all(other.earlier[later])
  layers
}
