part of links

proof fn chains_go_down(links: [Link], from: Int, to: Int) {
  decreases from
  claim if leads_down(links, from, to) { from > to }

  prove every link in links {
    if link.upper_group == from and leads_down(links, link.lower_group, to) { from > to }
  } by {
    chains_go_down(links, link.lower_group, to)
  }
}

proof fn more_links_lose_nothing(few: [Link], many: [Link], from: Int, to: Int) {
  decreases from
  require every link in few { many.has(link) }
  claim if leads_down(few, from, to) { leads_down(many, from, to) }

  prove every link in few {
    if link.upper_group == from and leads_down(few, link.lower_group, to) {
      leads_down(many, link.lower_group, to)
    }
  } by {
    more_links_lose_nothing(few, many, link.lower_group, to)
  }
}

// A link that's added at the top can only be the start of a chain.
proof fn adding_at_the_top(links: [Link], top: Link, from: Int, to: Int) {
  decreases from
  require every link in links { link.upper_group <= top.upper_group }
  claim leads_down(links + [top], from, to)
    == (leads_down(links, from, to)
      or (from == top.upper_group
        and (to == top.lower_group or leads_down(links, top.lower_group, to))))

  prove every link in links + [top] {
    if link.upper_group == from {
      leads_down(links + [top], link.lower_group, to) == leads_down(links, link.lower_group, to)
    }
  } by {
    adding_at_the_top(links, top, link.lower_group, to)
  }
}

proof fn adding_a_needed_link(links: [Link], top: Link) {
  require every link in links { is_taken_before(link, top) }
  require has_none_implied(links), not leads_down(links, top.upper_group, top.lower_group)
  claim has_none_implied(links + [top])

  prove every link in links + [top] {
    every first in links + [top] {
      is_bypassed(links + [top], link, first) == is_bypassed(links, link, first)
    }
  } by {
    adding_at_the_top(links, top, first.lower_group, link.lower_group)
  }

  prove every link in links { not is_bypassed(links, link, top) } by {
    chains_go_down(links, top.lower_group, link.lower_group)
  }
}

spec fn is_taken_before(a: Link, b: Link) -> Bool {
  a.upper_group < b.upper_group
    or (a.upper_group == b.upper_group and a.lower_group >= b.lower_group)
}

proof fn all_chains_after_adding(links: [Link], top: Link) {
  require every link in links { link.upper_group <= top.upper_group }
  claim every from: Size {
    every to: Size {
      leads_down(links + [top], from, to)
        == (leads_down(links, from, to)
          or (from == top.upper_group
            and (to == top.lower_group or leads_down(links, top.lower_group, to))))
    }
  } by {
    adding_at_the_top(links, top, from, to)
  }
}

proof fn chains_join(links: [Link], from: Int, via: Int, to: Int) {
  decreases from
  claim if leads_down(links, from, via) and leads_down(links, via, to) {
    leads_down(links, from, to)
  }

  prove every link in links {
    if link.upper_group == from
        and leads_down(links, link.lower_group, via)
        and leads_down(links, via, to) {
      leads_down(links, link.lower_group, to)
    }
  } by {
    chains_join(links, link.lower_group, via, to)
  }
}

pub proof fn all_chains_join(links: [Link], via: Size) {
  claim every from: Size {
    every to: Size {
      if leads_down(links, from, via) and leads_down(links, via, to) { leads_down(links, from, to) }
    }
  } by {
    chains_join(links, from, via, to)
  }
}

proof fn skipping_an_implied_link(kept: [Link], seen: [Link], top: Link) {
  require every link in seen { link.upper_group <= top.upper_group }
  require give_the_same_order(kept, seen), leads_down(kept, top.upper_group, top.lower_group)
  claim give_the_same_order(kept, seen + [top])

  prove every from: Size {
    every to: Size {
      leads_down(seen + [top], from, to) == leads_down(seen, from, to)
    }
  } by {
    chains_join(seen, top.upper_group, top.lower_group, to)
  }
}

proof fn a_chain_is_a_pair(
  links: [Link],
  groups: [Size],
  observations: [Observation],
  later: Layer,
  earlier: Layer,
) {
  require later < groups.size, earlier < groups.size
  decreases groups[later]
  require is_grouping(observations, groups),
    are_between(links, groups),
    are_those_of(links, observations)
  require leads_down(links, groups[later], groups[earlier])
  claim is_later(observations, later, earlier)

  prove every link in links {
    if link.upper_group == groups[later]
        and (link.lower_group == groups[earlier]
          or leads_down(links, link.lower_group, groups[earlier])) {
      is_later(observations, later, earlier)
    }
  } by {
    if link.lower_group != groups[earlier] {
      a_chain_is_a_pair(links, groups, observations, link.lower, earlier)
    }

    sequence.later_after_a_step(observations, later, link.upper, link.lower, earlier)
  }
}

proof fn a_pair_is_a_chain(
  links: [Link],
  groups: [Size],
  observations: [Observation],
  later: Layer,
  earlier: Layer,
) {
  require later < groups.size, earlier < groups.size
  decreases groups[later]
  require is_grouping(observations, groups),
    are_between(links, groups),
    are_those_of(links, observations)
  require is_later(observations, later, earlier)
  claim leads_down(links, groups[later], groups[earlier])

  prove every link in links {
    if link.upper_group == groups[later] and is_later(observations, link.lower, earlier) {
      leads_down(links, link.lower_group, groups[earlier])
    }
  } by {
    a_pair_is_a_chain(links, groups, observations, link.lower, earlier)
  }
}

pub proof fn links_give_the_pairs(links: [Link], groups: [Size], observations: [Observation]) {
  require is_grouping(observations, groups),
    are_between(links, groups),
    are_those_of(links, observations)
  claim give_the_pairs_of(links, groups, observations)

  prove every later: Layer {
    every earlier: Layer {
      if is_later(observations, later, earlier) {
        later < groups.size
          and earlier < groups.size
          and leads_down(links, groups[later], groups[earlier])
      }
    }
  } by {
    sequence.every_ranking_agrees(observations, groups, later, earlier)
    a_pair_is_a_chain(links, groups, observations, later, earlier)
  }

  prove every later: Layer {
    every earlier: Layer {
      if later < groups.size
          and earlier < groups.size
          and leads_down(links, groups[later], groups[earlier]) {
        is_later(observations, later, earlier)
      }
    }
  } by {
    a_chain_is_a_pair(links, groups, observations, later, earlier)
  }
}

proof fn no_group_is_between(links: [Link], link: Link, via: Int) {
  require has_none_implied(links), links.has(link)
  claim not (leads_down(links, link.upper_group, via) and leads_down(links, via, link.lower_group))

  chains_go_down(links, link.lower_group, link.lower_group)
  prove every first in links {
    if leads_down(links, first.lower_group, via) and leads_down(links, via, link.lower_group) {
      leads_down(links, first.lower_group, link.lower_group)
    }
  } by {
    chains_join(links, first.lower_group, via, link.lower_group)
  }
}

pub proof fn links_are_all_needed(links: [Link], groups: [Size], observations: [Observation]) {
  require is_grouping(observations, groups),
    are_between(links, groups),
    are_those_of(links, observations)
  require has_none_implied(links)
  claim sequence.has_only_needed_links(observations)

  links_give_the_pairs(links, groups, observations)
  prove every link in links { sequence.is_needed(observations, link.upper, link.lower) } by {
    prove every between: Layer {
      not (is_later(observations, link.upper, between)
        and is_later(observations, between, link.lower))
    } by {
      no_group_is_between(links, link, groups.get(between) else 0)
    }
  }
}
