part of sequence

proof fn same_by(observations: [Observation], a: Layer, b: Layer, length: Length) {
  claim if is_same_within(observations, a, b, length.steps) { is_same(observations, a, b) }
}

proof fn same_after_a_step(observations: [Observation], a: Layer, next: Layer, b: Layer) {
  require seen_same(observations, a, next), is_same(observations, next, b)
  claim is_same(observations, a, b)

  prove every length: Length {
    if is_same_within(observations, next, b, length.steps) { is_same(observations, a, b) }
  } by {
    same_by(observations, a, b, Length { steps: max(length.steps, 0) + 1 })
  }
}

// Layers that a chain joins are the same as the same layers.
proof fn same_within_passes_on(
  observations: [Observation],
  a: Layer,
  b: Layer,
  c: Layer,
  steps: Int,
) {
  decreases steps
  require is_same_within(observations, a, b, steps)
  claim is_same(observations, a, c) == is_same(observations, b, c)

  prove every next: Layer {
    if steps > 0
        and seen_same(observations, a, next)
        and is_same_within(observations, next, b, steps - 1) {
      is_same(observations, a, c) == is_same(observations, b, c)
    }
  } by {
    same_within_passes_on(observations, next, b, c, steps - 1)
    if is_same(observations, next, c) { same_after_a_step(observations, a, next, c) }
  }
}

proof fn same_passes_on(observations: [Observation], a: Layer, b: Layer, c: Layer) {
  claim if is_same(observations, a, b) {
    is_same(observations, a, c) == is_same(observations, b, c)
  }

  prove every length: Length {
    if is_same_within(observations, a, b, length.steps) {
      is_same(observations, a, c) == is_same(observations, b, c)
    }
  } by {
    same_within_passes_on(observations, a, b, c, length.steps)
  }
}

pub proof fn same_is_an_equivalence(observations: [Observation]) {
  claim every a: Layer { is_same(observations, a, a) }
  claim every a: Layer {
    every b: Layer {
      if seen_same(observations, a, b) { is_same(observations, a, b) }
    }
  } by {
    same_after_a_step(observations, a, b, b)
  }

  claim every a: Layer {
    every b: Layer { is_same(observations, a, b) == is_same(observations, b, a) }
  } by {
    same_passes_on(observations, a, b, a)
  }

  claim every a: Layer {
    every b: Layer {
      every c: Layer {
        if is_same(observations, a, b) and is_same(observations, b, c) {
          is_same(observations, a, c)
        }
      }
    }
  }
}

proof fn same_within_has_one_rank(
  observations: [Observation],
  ranks: [Int],
  a: Layer,
  b: Layer,
  steps: Int,
) {
  decreases steps
  require all_hold(observations, ranks), is_same_within(observations, a, b, steps)
  claim ranks.get(a) == ranks.get(b)

  prove every next: Layer {
    if steps > 0
        and seen_same(observations, a, next)
        and is_same_within(observations, next, b, steps - 1) {
      ranks.get(a) == ranks.get(b)
    }
  } by {
    same_within_has_one_rank(observations, ranks, next, b, steps - 1)
  }
}

pub proof fn same_layers_have_one_rank(observations: [Observation], ranks: [Int]) {
  require all_hold(observations, ranks)
  claim every a: Layer {
    every b: Layer {
      if is_same(observations, a, b) { ranks.get(a) == ranks.get(b) }
    }
  } by {
    prove every length: Length {
      if is_same_within(observations, a, b, length.steps) { ranks.get(a) == ranks.get(b) }
    } by {
      same_within_has_one_rank(observations, ranks, a, b, length.steps)
    }
  }
}

proof fn later_within_has_a_higher_rank(
  observations: [Observation],
  ranks: [Int],
  later: Layer,
  earlier: Layer,
  steps: Int,
) {
  decreases steps
  require all_hold(observations, ranks), is_later_within(observations, later, earlier, steps)
  claim later < ranks.size and earlier < ranks.size and ranks[later] > ranks[earlier]

  same_layers_have_one_rank(observations, ranks)
  prove every lower: Layer {
    if steps > 0 and is_later_within(observations, lower, earlier, steps - 1) {
      lower < ranks.size and earlier < ranks.size and ranks[lower] > ranks[earlier]
    }
  } by {
    later_within_has_a_higher_rank(observations, ranks, lower, earlier, steps - 1)
  }
}

proof fn later_by(observations: [Observation], later: Layer, earlier: Layer, length: Length) {
  claim if is_later_within(observations, later, earlier, length.steps) {
    is_later(observations, later, earlier)
  }
}

pub proof fn later_after_a_step(
  observations: [Observation],
  later: Layer,
  upper: Layer,
  lower: Layer,
  earlier: Layer,
) {
  require is_same(observations, later, upper), seen_above(observations, upper, lower)
  require is_same(observations, lower, earlier) or is_later(observations, lower, earlier)
  claim is_later(observations, later, earlier)

  later_by(observations, later, earlier, Length { steps: 1 })
  prove every length: Length {
    if is_later_within(observations, lower, earlier, length.steps) {
      is_later(observations, later, earlier)
    }
  } by {
    later_by(observations, later, earlier, Length { steps: length.steps + 1 })
  }
}

proof fn same_within_is_never_earlier(observations: [Observation], a: Layer, b: Layer, steps: Int) {
  decreases steps
  require is_same_within(observations, a, b, steps)
  claim is_never_earlier(observations, a, b)

  prove every next: Layer {
    if steps > 0
        and seen_same(observations, a, next)
        and is_same_within(observations, next, b, steps - 1) {
      is_never_earlier(observations, a, b)
    }
  } by {
    same_within_is_never_earlier(observations, next, b, steps - 1)
  }
}

pub proof fn same_is_never_earlier(observations: [Observation]) {
  claim every a: Layer {
    every b: Layer {
      if is_same(observations, a, b) { is_never_earlier(observations, a, b) }
    }
  } by {
    prove every length: Length {
      if is_same_within(observations, a, b, length.steps) { is_never_earlier(observations, a, b) }
    } by {
      same_within_is_never_earlier(observations, a, b, length.steps)
    }
  }
}
