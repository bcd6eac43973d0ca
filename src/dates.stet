// Carries the evidence's years up and down the sequence.
import ./dating { Dating, can_be_dated, is_least, is_most }
import ./evidence { Clue, Find }
import ./sequence { is_grouping, is_never_earlier }
import ./site { Layer, Observation, Site }
import ./years { Year, first_year, last_year }

part proofs/dates

// A year, and the position of the clue that sets it.
pub data Limit { year: Year, source: Size }

// The years in which a layer can have been laid.
pub data Window { earliest: Limit?, latest: Limit? }

// The positions of a `not after` clue, and of the one that needs its layer to be later than that.
pub data Clash { not_after: Size, not_before: Size }

type End = earliest | latest

// The limit that a clue puts on its own layer.
fn End.year_in(self, clue: Clue) -> Year? {
  match clue.fact {
    :find(find) if self is :earliest and not find.is_intrusive => find.made?.first
    :not_before(year) if self is :earliest => year
    :not_after(year) if self is :latest => year
    else => none
  }
}

// Whether `a` is the tighter limit, or has the same year and comes first in the file.
fn End.prefers(self, a: Limit, b: Limit) -> Bool {
  if a.year == b.year { return a.source < b.source }
  if self is :earliest { a.year > b.year } else { a.year < b.year }
}

fn End.tighter(self, a: Limit?, b: Limit) -> Limit {
  if a is some(limit) and @prefers(limit, b) { limit } else { b }
}

// Earliest years pass up the sequence and latest ones down, from the first layer to the second.
fn End.direction(self, observation: Observation) -> (Layer, Layer) {
  (upper, lower) = observation.upper_and_lower()
  if self is :earliest { (lower, upper) } else { (upper, lower) }
}

// A group's turn to pass on its limit comes after those of all the groups that pass one to it.
fn End.turn(self, group: Size) -> Int {
  if self is :earliest { group } else { -group }
}

// Whether the observations make a limit on one layer hold for the other too.
spec fn End.passes(self, site: Site, from: Layer, to: Layer) -> Bool {
  match self {
    :earliest => is_never_earlier(site.observations, to, from)
    :latest => is_never_earlier(site.observations, from, to)
  }
}

// Whether the limit's source has that year, and bears on this layer.
spec fn End.is_founded(self, limit: Limit?, layer: Layer, site: Site, clues: [Clue]) -> Bool {
  if limit is some(Limit { year, source }) {
    source < clues.size
      and @year_in(clues[source]) == year
      and @passes(site, clues[source].layer, layer)
  }
}

// Whether there's a limit that's tighter than this year, or has it from no later in the file.
spec fn End.covers(self, found: Limit?, year: Int, source: Int) -> Bool {
  limit = found else return false
  (limit.year == year and limit.source <= source)
    or (self is :earliest and limit.year > year)
    or (self is :latest and limit.year < year)
}

// **The rule for a layer's limit.** It comes from a clue that bears on the layer, and neither the
// layer's own clues nor the layers that pass their limits to it have a better one.
spec fn End.is_carried(self, limits: [Limit?], site: Site, clues: [Clue]) -> Bool {
  limits.size == site.names.size
    and (every layer, limit in limits { @is_founded(limit, layer, site, clues) })
    and (every source, clue in clues {
      clue.layer < limits.size
        and if @year_in(clue) is some(year) { @covers(limits[clue.layer], year, source) }
    })
    and every each in site.observations {
      (from, to) = @direction(each)
      (if limits[from] is some(limit) { @covers(limits[to], limit.year, limit.source) })
        and if each.relation is :same_as { limits[to] == limits[from] }
    }
}

spec fn End.limits_in(self, windows: [Window]) -> [Limit?] {
  windows.map(window => if self is :earliest { window.earliest } else { window.latest })
}

spec fn are_carried(windows: [Window], site: Site, clues: [Clue]) -> Bool {
  End.earliest.is_carried(End.earliest.limits_in(windows), site, clues)
    and End.latest.is_carried(End.latest.limits_in(windows), site, clues)
}

// Returns each layer's limit.
fn carry(end: End, site: Site, groups: [Size], clues: [Clue]) -> List<Limit?> {
  require groups.all(group => group < groups.size), clues.all(clue => clue.layer < groups.size)
  proved require groups.size == site.names.size, is_grouping(site.observations, groups)
  claim end.is_carried(result, site, clues)

  proof sequence.same_is_never_earlier(site.observations)
  var limits: List<Limit?> = List.filled(groups.size, none)
  for source, clue in clues {
    invariant every layer, group in groups { end.is_founded(limits[group], layer, site, clues) }
    invariant every i in 0..source {
      if end.year_in(clues[i]) is some(year) { end.covers(limits[groups[clues[i].layer]], year, i) }
    }

    year = end.year_in(clue) else continue
    group = groups[clue.layer]
    limits[group] = end.tighter(limits[group], Limit { year, source })
  }

  in_turn = site.observations.sorted_by(each => end.turn(groups[end.direction(each).0]))
  for done, observation in in_turn {
    invariant every layer, group in groups { end.is_founded(limits[group], layer, site, clues) }
    invariant every i, clue in clues {
      if end.year_in(clue) is some(year) { end.covers(limits[groups[clue.layer]], year, i) }
    }

    invariant every i in 0..done {
      (from, to) = end.direction(in_turn[i])
      if limits[groups[from]] is some(limit) {
        end.covers(limits[groups[to]], limit.year, limit.source)
      }
    }

    (from, to) = end.direction(observation)
    limit = limits[groups[from]] else continue
    limits[groups[to]] = end.tighter(limits[groups[to]], limit)
  }

  groups.map(group => limits[group])
}

// Returns each layer's window. `groups` is what `group_layers` made of the site.
pub fn date_layers(site: Site, groups: [Size], clues: [Clue]) -> List<Window> {
  proved require groups.size == site.names.size, is_grouping(site.observations, groups)
  claim if succeeds { are_carried(result, site, clues) }

  // **No dating that fits falls outside these years, and each is reached by one that fits.**
  claim if succeeds { are_exact(result, site, clues) }

  // **The dates clash exactly when no dating fits.**
  claim fails == not can_be_dated(site, clues)

  earliest = carry(:earliest, site, groups, clues)
  latest = carry(:latest, site, groups, clues)
  windows = List.filled_by(groups.size, layer => Window {
    earliest: earliest[layer],
    latest: latest[layer],
  })

  for at, clue in clues {
    limit = windows[clue.layer].earliest else continue
    if clue.fact is :not_after(year) and year < limit.year {
      fail Clash { not_after: at, not_before: limit.source }
    }
  }

  proof carried_limits_are_exact(windows, earliest, latest, site, clues)
  windows
}

// The years in which a find can have been made, and how old it must have been when it was buried.
pub data FindDates { first: Year?, last: Year?, least_age: Int }

pub fn date_find(find: Find, window: Window) -> FindDates {
  // Leaving a year out would be exact too, so that's only done if nothing gives it.
  claim (result.first is none) == (find.made is none)
  claim (result.last is none)
    == (find.made is none and (find.is_intrusive or window.latest is none))

  // **A layer's `not after` year doesn't limit an intrusive find.**
  claim if find.is_intrusive { result.last == find.made?.last }

  // The last year in which it can have been buried.
  latest = if find.is_intrusive { none } else { window.latest?.year }
  made = find.made else return FindDates { first: none, last: latest, least_age: 0 }
  FindDates {
    first: made.first,
    last: if latest is some(year) { min(made.last, year) } else { made.last },
    least_age: if window.earliest is some(limit) { max(limit.year - made.last, 0) } else { 0 },
  }
}

// Whether the years of the layers, and those that `date_find` gives their finds, are just as tight
// as they can be.
pub spec fn are_exact(windows: [Window], site: Site, clues: [Clue]) -> Bool {
  windows.size == site.names.size
    and (every layer, window in windows {
      (if window.earliest is some(limit) { is_least(limit.year, :laid(layer), site, clues) })
        and if window.latest is some(limit) { is_most(limit.year, :laid(layer), site, clues) }
    })
    and every at, clue in clues {
      clue.layer < windows.size
        and if clue.fact is :find(find) {
          found = date_find(find, windows[clue.layer])
          (if found.first is some(year) { is_least(year, :made(at), site, clues) })
            and (if found.last is some(year) { is_most(year, :made(at), site, clues) })
            and is_least(found.least_age, :age(at), site, clues)
        }
    }
}

// A clue's position once another has been put in at `added`.
spec fn moved(source: Int, added: Int) -> Int {
  if source < added { source } else { source + 1 }
}

// Whether `more` is the same evidence with an intrusive find at `added`. Line numbers may differ.
spec fn adds_intrusive_find(clues: [Clue], more: [Clue], added: Size, site: Site) -> Bool {
  more.size == clues.size + 1
    and added < more.size
    and more[added].fact is :find(find)
    and find.is_intrusive
    and more[added].layer < site.names.size
    and every at, clue in clues {
      other = more[moved(at, added)]
      other.layer == clue.layer and other.fact == clue.fact
    }
}

// Whether both are unknown, or have the same year from the same clue.
spec fn is_same_limit(before: Limit?, after: Limit?, added: Size) -> Bool {
  limit = before else return after is none
  after is some(other) and other.year == limit.year and other.source == moved(limit.source, added)
}

// **Adding an intrusive find changes no layer's years, nor the clues that set them, nor the dates
// of any other find.** `date_layers` claims `are_carried` of every answer that it gives.
pub proof fn an_intrusive_find_changes_no_dates(
  site: Site,
  clues: [Clue],
  more: [Clue],
  added: Size,
  before: [Window],
  after: [Window],
) {
  require adds_intrusive_find(clues, more, added, site)
  require are_carried(before, site, clues), are_carried(after, site, more)
  claim after.size == before.size
  claim every layer, window in before {
    is_same_limit(window.earliest, after[layer].earliest, added)
      and is_same_limit(window.latest, after[layer].latest, added)
  } by {
    limit_stays(:earliest, site, clues, more, added, before, after, layer)
    limit_stays(:latest, site, clues, more, added, before, after, layer)
  }

  claim every clue in clues {
    if clue.fact is :find(find) {
      date_find(find, after[clue.layer]) == date_find(find, before[clue.layer])
    }
  }
}

// **Adding an intrusive find neither causes a clash nor hides one.**
pub proof fn an_intrusive_find_changes_no_clash(
  site: Site,
  clues: [Clue],
  more: [Clue],
  added: Size,
) {
  require adds_intrusive_find(clues, more, added, site)
  claim can_be_dated(site, more) == can_be_dated(site, clues)

  prove every at, other in more {
    at == added
      or (other.layer == clues[moved_back(at, added)].layer
        and other.fact == clues[moved_back(at, added)].fact)
  }

  prove every dating: Dating {
    if dating.fits(site, clues) { with_find(dating, more[added], added).fits(site, more) }
  }

  prove every dating: Dating {
    if dating.fits(site, more) { without_find(dating, added).fits(site, clues) }
  }
}
