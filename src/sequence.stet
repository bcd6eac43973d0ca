// What a list of observations implies. The other modules' claims are made in these terms, and none
// of this runs.
import ./site { Layer, Observation }

part proofs/sequence

pub spec fn seen_above(observations: [Observation], upper: Layer, lower: Layer) -> Bool {
  any each in observations {
    (each.relation is :above and each.subject == upper and each.other == lower)
      or (each.relation is :below and each.subject == lower and each.other == upper)
  }
}

pub spec fn seen_same(observations: [Observation], a: Layer, b: Layer) -> Bool {
  any each in observations {
    each.relation is :same_as
      and ((each.subject == a and each.other == b) or (each.subject == b and each.other == a))
  }
}

// Unlike an Int, this has no limit.
spec data Length { steps: Int }

// Whether a chain of same as observations joins two layers. A layer is the same as itself.
pub spec fn is_same(observations: [Observation], a: Layer, b: Layer) -> Bool {
  any length: Length { is_same_within(observations, a, b, length.steps) }
}

spec fn is_same_within(observations: [Observation], a: Layer, b: Layer, steps: Int) -> Bool {
  decreases steps

  a == b
    or (steps > 0 and any next: Layer {
      seen_same(observations, a, next) and is_same_within(observations, next, b, steps - 1)
    })
}

// **The earlier-and-later pairs.** A chain of observations leads down from one layer to the other.
// It has at least one above or below, and may cross to an equivalent layer at any point.
pub spec fn is_later(observations: [Observation], later: Layer, earlier: Layer) -> Bool {
  any length: Length { is_later_within(observations, later, earlier, length.steps) }
}

spec fn is_later_within(
  observations: [Observation],
  later: Layer,
  earlier: Layer,
  steps: Int,
) -> Bool {
  decreases steps

  steps > 0 and any upper: Layer {
    any lower: Layer {
      is_same(observations, later, upper)
        and seen_above(observations, upper, lower)
        and (is_same(observations, lower, earlier)
          or is_later_within(observations, lower, earlier, steps - 1))
    }
  }
}

pub spec fn have_the_same_pairs(a: [Observation], b: [Observation]) -> Bool {
  every later: Layer {
    every earlier: Layer { is_later(a, later, earlier) == is_later(b, later, earlier) }
  }
}

// Whether no above or below link follows from the others: there's no layer between its two, and no
// other link between layers that are the same as those.
pub spec fn has_only_needed_links(observations: [Observation]) -> Bool {
  every upper: Layer {
    every lower: Layer {
      if seen_above(observations, upper, lower) { is_needed(observations, upper, lower) }
    }
  }
}

pub spec fn is_needed(observations: [Observation], upper: Layer, lower: Layer) -> Bool {
  (every between: Layer {
    not (is_later(observations, upper, between) and is_later(observations, between, lower))
  })
    and every a: Layer {
      every b: Layer {
        if seen_above(observations, a, b)
            and is_same(observations, a, upper)
            and is_same(observations, b, lower) {
          a == upper and b == lower
        }
      }
    }
}

// Whether an observation is true under a ranking, which has a number for each layer. A later layer
// has a strictly higher rank.
pub spec fn holds(observation: Observation, ranks: [Int]) -> Bool {
  subject = ranks.get(observation.subject) else return false
  other = ranks.get(observation.other) else return false
  match observation.relation {
    :above => subject > other
    :below => subject < other
    :same_as => subject == other
  }
}

pub spec fn all_hold(observations: [Observation], ranks: [Int]) -> Bool {
  every each in observations { holds(each, ranks) }
}

pub spec fn is_contradictory(observations: [Observation]) -> Bool {
  every ranks: List<Int> { not all_hold(observations, ranks) }
}

// Whether these numbers, one for each layer, are a ranking in which only equivalent layers tie.
pub spec fn is_grouping(observations: [Observation], groups: [Size]) -> Bool {
  all_hold(observations, groups) and every a, group in groups {
    every b, other in groups { (group == other) == is_same(observations, a, b) }
  }
}

// **No pair is made up.** Each is in that order under every ranking that fits the observations.
pub proof fn every_ranking_agrees(
  observations: [Observation],
  ranks: [Int],
  later: Layer,
  earlier: Layer,
) {
  require all_hold(observations, ranks), is_later(observations, later, earlier)
  claim later < ranks.size and earlier < ranks.size and ranks[later] > ranks[earlier]

  prove every length: Length {
    if is_later_within(observations, later, earlier, length.steps) {
      later < ranks.size and earlier < ranks.size and ranks[later] > ranks[earlier]
    }
  } by {
    later_within_has_a_higher_rank(observations, ranks, later, earlier, length.steps)
  }
}

// Whether each layer can have been laid in this year. Unlike a rank, a year may be shared by
// layers that lie one on the other.
pub spec fn keeps_order(observations: [Observation], laid: [Int]) -> Bool {
  every each in observations {
    each.subject < laid.size and each.other < laid.size and match each.relation {
      :above => laid[each.subject] >= laid[each.other]
      :below => laid[each.subject] <= laid[each.other]
      :same_as => laid[each.subject] == laid[each.other]
    }
  }
}

// A year for each layer. Unlike an Int, it has no limit.
spec data Years { laid: List<Int> }

// Whether the observations rule out `a` being laid in an earlier year than `b`.
pub spec fn is_never_earlier(observations: [Observation], a: Layer, b: Layer) -> Bool {
  every years: Years {
    laid = years.laid
    if keeps_order(observations, laid) {
      a == b or (a < laid.size and b < laid.size and laid[a] >= laid[b])
    }
  }
}
