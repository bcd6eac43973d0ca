// The above-and-below links between a site's groups, and which of them the cards need.
import bitset { BitSet }
import ./sequence { is_grouping, is_later, seen_above }
import ./site { Layer, Observation, Site }

part proofs/links

// The layer `upper` was seen to be above `lower`.
pub data Link { upper: Layer, lower: Layer, upper_group: Size, lower_group: Size }
  where upper_group > lower_group

// Whether a chain of links leads down from one group to another.
pub spec fn leads_down(links: [Link], from: Int, to: Int) -> Bool {
  decreases from

  any link in links {
    link.upper_group == from and (link.lower_group == to or leads_down(links, link.lower_group, to))
  }
}

// Whether a chain that begins with `first` joins the same two groups that `link` does.
pub spec fn is_bypassed(links: [Link], link: Link, first: Link) -> Bool {
  first.upper_group == link.upper_group
    and (first.lower_group == link.lower_group
      or leads_down(links, first.lower_group, link.lower_group))
}

pub spec fn has_none_implied(links: [Link]) -> Bool {
  every i, link in links {
    every j, other in links { i == j or not is_bypassed(links, link, other) }
  }
}

pub spec fn give_the_same_order(a: [Link], b: [Link]) -> Bool {
  every from: Size {
    every to: Size { leads_down(a, from, to) == leads_down(b, from, to) }
  }
}

pub spec fn is_linked(links: [Link], upper: Layer, lower: Layer) -> Bool {
  any link in links { link.upper == upper and link.lower == lower }
}

pub spec fn are_distinct(links: [Link]) -> Bool {
  every j, link in links {
    every i in 0..j { links[i].upper != link.upper or links[i].lower != link.lower }
  }
}

// Whether each link has the groups of its own two layers.
pub spec fn are_between(links: [Link], groups: [Size]) -> Bool {
  every link in links {
    groups.get(link.upper) == link.upper_group and groups.get(link.lower) == link.lower_group
  }
}

// Whether the links are the above and below observations, with none missing and none added.
pub spec fn are_those_of(links: [Link], observations: [Observation]) -> Bool {
  every upper: Layer {
    every lower: Layer {
      is_linked(links, upper, lower) == seen_above(observations, upper, lower)
    }
  }
}

// Whether the chains of links between groups give exactly the observations' pairs of layers.
pub spec fn give_the_pairs_of(links: [Link], groups: [Size], observations: [Observation]) -> Bool {
  every later: Layer {
    every earlier: Layer {
      is_later(observations, later, earlier)
        == (later < groups.size
          and earlier < groups.size
          and leads_down(links, groups[later], groups[earlier]))
    }
  }
}

pub fn observed_links(site: Site, groups: [Size]) -> List<Link> {
  proved require is_grouping(site.observations, groups)
  claim are_between(result, groups), are_those_of(result, site.observations)

  // **The links have the site's order.**
  claim give_the_pairs_of(result, groups, site.observations) by {
    links_give_the_pairs(result, groups, site.observations)
  }

  site.observations.filter(each => each.relation != :same_as).map(each => {
    (upper, lower) = each.upper_and_lower()
    Link { upper, lower, upper_group: groups[upper], lower_group: groups[lower] }
  })
}

pub fn without_implied(links: [Link], group_count: Size) -> List<Link> {
  require links.all(link => link.upper_group < group_count)

  // **No order is lost or made up.**
  claim give_the_same_order(result, links)
  claim every link in result { links.has(link) }

  // **No link that's left is implied by the others.**
  claim has_none_implied(result)

  // Going up the site, with each group's nearest links first, a link comes after all that could
  // imply it. Ties go by layer, so that the order of the file's lines doesn't matter.
  ordered = links.sorted_by(link => (link.upper_group, -link.lower_group, link.upper, link.lower))
  prove every j in 0..ordered.size {
    every i in 0..j { is_taken_before(ordered[i], ordered[j]) }
  }

  prove every from: Size {
    every to: Size { leads_down(ordered, from, to) == leads_down(links, from, to) }
  } by {
    more_links_lose_nothing(ordered, links, from, to)
    more_links_lose_nothing(links, ordered, from, to)
  }

  var kept = List<Link>(), beneath = List.filled(group_count, BitSet.new())
  for at, link in ordered {
    invariant every each in kept { ordered[..at].has(each) }
    invariant every from in 0..group_count {
      every to: Size { beneath[from].has(to) == leads_down(kept, from, to) }
    }

    invariant give_the_same_order(kept, ordered[..at])

    // Because of the sort, a link that's kept is never implied by one that comes later.
    invariant has_none_implied(kept)

    proof all_chains_after_adding(kept, link)
    prove ordered[..at + 1] == ordered[..at] + [link]
    if beneath[link.upper_group].has(link.lower_group) {
      proof skipping_an_implied_link(kept, ordered[..at], link)
      continue
    }

    proof adding_a_needed_link(kept, link)
    kept.push(link)
    beneath.edit_two(link.upper_group, link.lower_group, (upper, lower) => upper.add_all(lower))
    beneath[link.upper_group].add(link.lower_group)
  }

  kept
}
