// Groups equivalent layers and ranks the groups, or finds the circles that make that impossible.
import graph
import ./sequence { holds, is_contradictory, is_grouping, is_same }
import ./site { Layer, Observation, Site }

// A move along an observation, either down or across to an equivalent layer.
pub data Step { from: Layer, to: Layer, observation: Observation }
  where observation.upper_and_lower() == (from, to)
    or (observation.relation is :same_as and observation.upper_and_lower() == (to, from))

// Steps that begin by going down, and end where they began.
pub data Circle { steps: List<Step> }
  where steps.size > 0,
    steps[0].observation.relation != :same_as,
    steps[0].from == steps[steps.size - 1].to,
    every i in 1..steps.size { steps[i - 1].to == steps[i].from }

// **No false alarms.** However the layers are ranked, one of a circle's observations is wrong.
pub proof fn a_circle_is_a_contradiction(circle: Circle, ranks: [Int]) {
  claim any step in circle.steps { not holds(step.observation, ranks) }

  if every step in circle.steps { holds(step.observation, ranks) } {
    stays_below_the_start(circle, ranks, circle.steps.size - 1)
  }
}

proof fn stays_below_the_start(circle: Circle, ranks: [Int], at: Int) {
  require 0 <= at < circle.steps.size
  require every step in circle.steps { holds(step.observation, ranks) }
  claim ranks[circle.steps[at].to] < ranks[circle.steps[0].from]

  if at > 0 { stays_below_the_start(circle, ranks, at - 1) }
}

pub data Contradiction { circles: List<Circle> }

fn steps_in(site: Site) -> List<Step> {
  claim every step in result { site.observations.has(step.observation) }

  var steps = List<Step>()
  for observation in site.observations {
    (from, to) = observation.upper_and_lower()
    steps.push(Step { from, to, observation })
    if observation.relation is :same_as { steps.push(Step { from: to, to: from, observation }) }
  }

  steps
}

fn network_of(site: Site, steps: [Step]) -> graph.Network {
  graph.Network.from_edges(site.names.size, steps.map(step => (Int(step.from), Int(step.to))))
    else panic("a site that fits in memory has fewer than 2^30 layers and steps")
}

// Returns each layer's group. Groups are numbered from the bottom of the site up.
pub fn group_layers(site: Site) -> List<Size> {
  // **No circle gets through.** The numbers are a ranking that makes every observation true.
  claim if succeeds {
    result.size == site.names.size and every each in site.observations { holds(each, result) }
  }

  // **Layers share a group just if they were observed to be the same,** directly or through others.
  claim if succeeds { is_grouping(site.observations, result) }

  // A refusal comes with a circle of the site's own observations.
  claim if fails Contradiction { circles } {
    circles.size > 0 and every circle in circles {
      every step in circle.steps { site.observations.has(step.observation) }
    }
  }

  claim if fails { is_contradictory(site.observations) }

  // Layers that can reach each other are equivalent, unless a step between them goes down.
  steps = steps_in(site)
  groups =
    network_of(site, steps).graph.strongly_connected_components().labels.map(label => Size(label))
  circles = find_circles(site, steps.filter(step => groups[step.from] == groups[step.to]), groups)
  if not circles.is_empty() {
    prove every ranks: List<Int> { not sequence.all_hold(site.observations, ranks) } by {
      a_circle_is_a_contradiction(circles[0], ranks)
    }

    fail Contradiction { circles }
  }

  if not site.observations.all(each => is_in_order(each, groups)) {
    panic("components are numbered after those that they reach")
  }

  if not groups_only_equivalents(site, groups) {
    panic("without a circle, a component's layers are joined by same as steps")
  }

  proof sequence.same_layers_have_one_rank(site.observations, groups)
  groups
}

// Nothing is proved about the library's components, so this works out the equivalents again.
fn groups_only_equivalents(site: Site, groups: [Size]) -> Bool {
  claim if result {
    every a, group in groups {
      every b, other in groups {
        if group == other { is_same(site.observations, a, b) }
      }
    }
  }

  proof sequence.same_is_an_equivalence(site.observations)
  var equivalents = graph.UnionFind.new()
  for each in site.observations {
    invariant every layer: Layer {
      is_same(site.observations, layer, equivalents.smallest_in_set(layer))
    }

    if each.relation is :same_as { _ = equivalents.union(each.subject, each.other) }
  }

  roots = equivalents.labels(groups.size)
  var root_of_group = List.filled(groups.size, Size(0))
  for layer, group in groups { root_of_group[group] = roots[layer] }
  every layer, group in groups { roots[layer] == root_of_group[group] }
}

fn is_in_order(observation: Observation, groups: [Size]) -> Bool {
  require observation.subject < groups.size, observation.other < groups.size
  claim result == holds(observation, groups)

  (upper, lower) = observation.upper_and_lower()
  if observation.relation is :same_as {
    groups[upper] == groups[lower]
  } else {
    groups[upper] > groups[lower]
  }
}

// Given the steps that stay inside a group, returns the shortest circle through each group's first
// step down. One tangle can hold exponentially many circles, so it doesn't list them all.
fn find_circles(site: Site, steps: [Step], groups: [Size]) -> List<Circle> {
  claim every circle in result {
    every step in circle.steps { steps.has(step) }
  }

  network = network_of(site, steps)
  costs = List.filled(steps.size, u32(1))
  var circles = List<Circle>(), tangled = Set<Size>()
  for step in steps {
    if step.observation.relation is :same_as or not tangled.add(groups[step.from]) { continue }
    way_back = network.shortest_path(step.to, step.from, costs)
      else panic("the layers of a group can reach each other")
    circles.push(Circle { steps: [step] + way_back.edges.map(edge => steps[edge]) })
  }

  circles
}

// The fewest steps that lead down or across from one layer to another.
pub fn shortest_chain(site: Site, from: Layer, to: Layer) -> List<Step>? {
  steps = steps_in(site)
  path = try network_of(site, steps).shortest_path(from, to, List.filled(steps.size, u32(1)))
  path.edges.map(edge => steps[edge])
}

pub fn Contradiction.message(self, site: Site) -> Text {
  var text = "the sequence is circular. At least one observation in each circle is wrong."
  for index, circle in @circles {
    text.add("\nCircle {index + 1}:")
    for step in circle.steps { text.add("\n  {site.quote(step.observation)}") }
  }

  text
}
