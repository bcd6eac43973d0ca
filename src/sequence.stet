// What a list of observations implies. The other modules' claims are made in these terms, and none
// of this runs.
import ./site { Layer, Observation }

part proofs/sequence

pub spec fn seen_above(observations: [Observation], upper: Layer, lower: Layer) -> Bool {
  any each in observations {
    (each.relation is :above and each.subject == upper and each.other == lower)
      or (each.relation is :below and each.subject == lower and each.other == upper)
  }
}

pub spec fn seen_same(observations: [Observation], a: Layer, b: Layer) -> Bool {
  any each in observations {
    each.relation is :same_as
      and ((each.subject == a and each.other == b) or (each.subject == b and each.other == a))
  }
}

// Unlike an Int, this has no limit.
spec data Length { steps: Int }

// Whether a chain of same as observations joins two layers. A layer is the same as itself.
pub spec fn is_same(observations: [Observation], a: Layer, b: Layer) -> Bool {
  any length: Length { is_same_within(observations, a, b, length.steps) }
}

spec fn is_same_within(observations: [Observation], a: Layer, b: Layer, steps: Int) -> Bool {
  decreases steps

  a == b
    or (steps > 0 and any next: Layer {
      seen_same(observations, a, next) and is_same_within(observations, next, b, steps - 1)
    })
}

// Whether an observation is true if each layer has this date. Greater dates are later.
pub spec fn holds(observation: Observation, dates: [Int]) -> Bool {
  subject = dates.get(observation.subject) else return false
  other = dates.get(observation.other) else return false
  match observation.relation {
    :above => subject > other
    :below => subject < other
    :same_as => subject == other
  }
}

pub spec fn all_hold(observations: [Observation], dates: [Int]) -> Bool {
  every each in observations { holds(each, dates) }
}

// Whether these numbers, one for each layer, are a dating in which only equivalent layers tie.
pub spec fn is_grouping(observations: [Observation], groups: [Size]) -> Bool {
  all_hold(observations, groups) and every a, group in groups {
    every b, other in groups { (group == other) == is_same(observations, a, b) }
  }
}
