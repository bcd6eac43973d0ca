// Carries the evidence's years up and down the sequence.
import ./evidence { Clue, Find }
import ./site { Layer, Observation, Site }
import ./years { Year }

// A year, and the position of the clue that sets it.
pub data Limit { year: Year, source: Size }

// The years in which a layer can have been laid.
pub data Window { earliest: Limit?, latest: Limit? }

// The positions of a `not after` clue, and of the one that needs its layer to be later than that.
pub data Clash { not_after: Size, not_before: Size }

type End = earliest | latest

// The limit that a clue puts on its own layer.
fn End.year_in(self, clue: Clue) -> Year? {
  match clue.fact {
    :find(find) if self is :earliest => find.made?.first
    :not_before(year) if self is :earliest => year
    :not_after(year) if self is :latest => year
    else => none
  }
}

// Whether `a` is the tighter limit, or has the same year and comes first in the file.
fn End.prefers(self, a: Limit, b: Limit) -> Bool {
  if a.year == b.year { return a.source < b.source }
  if self is :earliest { a.year > b.year } else { a.year < b.year }
}

fn End.tighter(self, a: Limit?, b: Limit) -> Limit {
  if a is some(limit) and @prefers(limit, b) { limit } else { b }
}

// Earliest years pass up the sequence and latest ones down, from the first layer to the second.
fn End.direction(self, observation: Observation) -> (Layer, Layer) {
  (upper, lower) = observation.upper_and_lower()
  if self is :earliest { (lower, upper) } else { (upper, lower) }
}

// A group's turn to pass on its limit comes after those of all the groups that pass one to it.
fn End.turn(self, group: Size) -> Int {
  if self is :earliest { group } else { -group }
}

// Returns each group's limit.
fn carry(end: End, site: Site, groups: [Size], clues: [Clue]) -> List<Limit?> {
  var limits: List<Limit?> = List.filled(groups.size, none)
  for source, clue in clues {
    year = end.year_in(clue) else continue
    group = groups[clue.layer]
    limits[group] = end.tighter(limits[group], Limit { year, source })
  }

  in_turn = site.observations.sorted_by(each => end.turn(groups[end.direction(each).0]))
  for observation in in_turn {
    (from, to) = end.direction(observation)
    limit = limits[groups[from]] else continue
    limits[groups[to]] = end.tighter(limits[groups[to]], limit)
  }

  limits
}

// Returns each layer's window. `groups` is what `group_layers` made of the site.
pub fn date_layers(site: Site, groups: [Size], clues: [Clue]) -> List<Window> {
  earliest = carry(:earliest, site, groups, clues)
  latest = carry(:latest, site, groups, clues)
  windows = groups.map(group => Window { earliest: earliest[group], latest: latest[group] })
  for at, clue in clues {
    limit = windows[clue.layer].earliest else continue
    if clue.fact is :not_after(year) and year < limit.year {
      fail Clash { not_after: at, not_before: limit.source }
    }
  }

  windows
}

// The years in which a find can have been made, and how old it must have been when it was buried.
pub data FindDates { first: Year?, last: Year?, least_age: Int }

pub fn date_find(find: Find, window: Window) -> FindDates {
  made = find.made else return FindDates { first: none, last: window.latest?.year, least_age: 0 }
  FindDates {
    first: made.first,
    last: if window.latest is some(limit) { min(made.last, limit.year) } else { made.last },
    least_age: if window.earliest is some(limit) { max(limit.year - made.last, 0) } else { 0 },
  }
}
