part of links

proof fn chains_go_down(links: [Link], from: Int, to: Int) {
  decreases from
  claim if leads_down(links, from, to) { from > to }

  prove every link in links {
    if link.upper_group == from and leads_down(links, link.lower_group, to) { from > to }
  } by {
    chains_go_down(links, link.lower_group, to)
  }
}

proof fn more_links_lose_nothing(few: [Link], many: [Link], from: Int, to: Int) {
  decreases from
  require every link in few { many.has(link) }
  claim if leads_down(few, from, to) { leads_down(many, from, to) }

  prove every link in few {
    if link.upper_group == from and leads_down(few, link.lower_group, to) {
      leads_down(many, link.lower_group, to)
    }
  } by {
    more_links_lose_nothing(few, many, link.lower_group, to)
  }
}

// A link that's added at the top can only be the start of a chain.
proof fn adding_at_the_top(links: [Link], top: Link, from: Int, to: Int) {
  decreases from
  require every link in links { link.upper_group <= top.upper_group }
  claim leads_down(links + [top], from, to)
    == (leads_down(links, from, to)
      or (from == top.upper_group
        and (to == top.lower_group or leads_down(links, top.lower_group, to))))

  prove every link in links + [top] {
    if link.upper_group == from {
      leads_down(links + [top], link.lower_group, to) == leads_down(links, link.lower_group, to)
    }
  } by {
    adding_at_the_top(links, top, link.lower_group, to)
  }
}

proof fn adding_a_needed_link(links: [Link], top: Link) {
  require every link in links { is_taken_before(link, top) }
  require has_none_implied(links), not leads_down(links, top.upper_group, top.lower_group)
  claim has_none_implied(links + [top])

  prove every link in links + [top] {
    every first in links + [top] {
      is_bypassed(links + [top], link, first) == is_bypassed(links, link, first)
    }
  } by {
    adding_at_the_top(links, top, first.lower_group, link.lower_group)
  }

  prove every link in links { not is_bypassed(links, link, top) } by {
    chains_go_down(links, top.lower_group, link.lower_group)
  }
}

spec fn is_taken_before(a: Link, b: Link) -> Bool {
  a.upper_group < b.upper_group
    or (a.upper_group == b.upper_group and a.lower_group >= b.lower_group)
}

proof fn all_chains_after_adding(links: [Link], top: Link) {
  require every link in links { link.upper_group <= top.upper_group }
  claim every from: Size {
    every to: Size {
      leads_down(links + [top], from, to)
        == (leads_down(links, from, to)
          or (from == top.upper_group
            and (to == top.lower_group or leads_down(links, top.lower_group, to))))
    }
  } by {
    adding_at_the_top(links, top, from, to)
  }
}

proof fn chains_join(links: [Link], from: Int, via: Int, to: Int) {
  decreases from
  claim if leads_down(links, from, via) and leads_down(links, via, to) {
    leads_down(links, from, to)
  }

  prove every link in links {
    if link.upper_group == from
        and leads_down(links, link.lower_group, via)
        and leads_down(links, via, to) {
      leads_down(links, link.lower_group, to)
    }
  } by {
    chains_join(links, link.lower_group, via, to)
  }
}

proof fn skipping_an_implied_link(kept: [Link], seen: [Link], top: Link) {
  require every link in seen { link.upper_group <= top.upper_group }
  require give_the_same_order(kept, seen), leads_down(kept, top.upper_group, top.lower_group)
  claim give_the_same_order(kept, seen + [top])

  prove every from: Size {
    every to: Size {
      leads_down(seen + [top], from, to) == leads_down(seen, from, to)
    }
  } by {
    chains_join(seen, top.upper_group, top.lower_group, to)
  }
}
