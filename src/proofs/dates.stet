part of dates

spec fn is_too_early(clue: Clue, earliest: [Limit?]) -> Bool {
  clue.fact is :not_after(year)
    and clue.layer < earliest.size
    and earliest[clue.layer] is some(limit)
    and year < limit.year
}

// The first or last year in which a find can have been made, if its layer was laid in this one.
spec fn End.year_made(self, clue: Clue, laid: Int) -> Int {
  :find(find) = clue.fact else return laid
  span = find.made else return laid
  if self is :earliest { return span.first }
  if find.is_intrusive { span.last } else { min(span.last, laid) }
}

// Lays each layer at its limit, or else in the year `otherwise`, and has every find made at one end
// of its years and buried as soon as it can be.
spec fn dating_at(limits: [Limit?], otherwise: Int, clues: [Clue], finds: End) -> Dating {
  laid = limits.map(found => if found is some(limit) { Int(limit.year) } else { otherwise })
  Dating {
    laid,
    made: clues.map(clue => finds.year_made(clue, laid.get(clue.layer) else otherwise)),
    buried: clues.map(clue => {
      year = laid.get(clue.layer) else otherwise
      max(year, finds.year_made(clue, year))
    }),
  }
}

proof fn the_earliest_dating_fits(earliest: [Limit?], site: Site, clues: [Clue], finds: End) {
  require End.earliest.is_carried(earliest, site, clues)
  require every clue in clues { not is_too_early(clue, earliest) }
  claim dating_at(earliest, first_year, clues, finds).fits(site, clues), can_be_dated(site, clues)
}

proof fn the_latest_dating_fits(latest: [Limit?], site: Site, clues: [Clue], other: Dating) {
  require End.latest.is_carried(latest, site, clues), other.fits(site, clues)
  claim dating_at(latest, last_year, clues, :latest).fits(site, clues)
}

proof fn carried_limits_are_exact(
  windows: [Window],
  earliest: [Limit?],
  latest: [Limit?],
  site: Site,
  clues: [Clue],
) {
  require End.earliest.is_carried(earliest, site, clues), End.latest.is_carried(latest, site, clues)
  require every clue in clues { not is_too_early(clue, earliest) }
  require windows.size == site.names.size
  require every layer, window in windows {
    window.earliest == earliest[layer] and window.latest == latest[layer]
  }

  claim can_be_dated(site, clues), are_exact(windows, site, clues)

  // These reach the earliest years, the finds' least ages, and the latest years.
  the_earliest_dating_fits(earliest, site, clues, :earliest)
  the_earliest_dating_fits(earliest, site, clues, :latest)
  the_latest_dating_fits(latest, site, clues, dating_at(earliest, first_year, clues, :earliest))
}

spec fn moved_back(at: Int, added: Int) -> Int {
  if at < added { at } else { at - 1 }
}

// A limit holds for every layer that it passes to, however far away. That's because the layers that
// have one as good can all be put on one side of the rest, without breaking an observation.
proof fn limits_reach(
  end: End,
  limits: [Limit?],
  site: Site,
  clues: [Clue],
  source: Size,
  layer: Layer,
) {
  require end.is_carried(limits, site, clues), source < clues.size, layer < limits.size
  claim if end.year_in(clues[source]) is some(year)
      and end.passes(site, clues[source].layer, layer) {
    end.covers(limits[layer], year, source)
  }

  if end.year_in(clues[source]) is some(year) {
    spec sides =
      limits.map(limit => if end.covers(limit, year, source) == (end is :earliest) { 1 } else { 0 })
    prove sequence.keeps_order(site.observations, sides)
  }
}

// Each of a layer's two limits is as good as the other, since both lists have its clue.
proof fn limit_stays(
  end: End,
  site: Site,
  clues: [Clue],
  more: [Clue],
  added: Size,
  before: [Window],
  after: [Window],
  layer: Layer,
) {
  require adds_intrusive_find(clues, more, added, site), layer < before.size
  require end.is_carried(end.limits_in(before), site, clues)
  require end.is_carried(end.limits_in(after), site, more)
  claim is_same_limit(end.limits_in(before)[layer], end.limits_in(after)[layer], added)

  if end.limits_in(before)[layer] is some(limit) {
    limits_reach(end, end.limits_in(after), site, more, moved(limit.source, added), layer)
  }

  if end.limits_in(after)[layer] is some(limit) {
    limits_reach(end, end.limits_in(before), site, clues, moved_back(limit.source, added), layer)
  }
}

// The same dating, with an intrusive find that's made as early as it can be.
spec fn with_find(dating: Dating, clue: Clue, added: Size) -> Dating {
  laid = dating.laid.get(clue.layer) else 0
  made = End.earliest.year_made(clue, laid)
  if added > dating.made.size or added > dating.buried.size { return dating }
  Dating {
    laid: dating.laid,
    made: dating.made[..added] + [made] + dating.made[added..],
    buried: dating.buried[..added] + [max(made, laid)] + dating.buried[added..],
  }
}

spec fn without_find(dating: Dating, added: Size) -> Dating {
  if added >= dating.made.size or added >= dating.buried.size { return dating }
  Dating {
    laid: dating.laid,
    made: dating.made[..added] + dating.made[added + 1..],
    buried: dating.buried[..added] + dating.buried[added + 1..],
  }
}
