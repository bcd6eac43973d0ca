part of dates

spec fn is_too_early(clue: Clue, earliest: [Limit?]) -> Bool {
  clue.fact is :not_after(year)
    and clue.layer < earliest.size
    and earliest[clue.layer] is some(limit)
    and year < limit.year
}

// The first or last year in which a find can have been made, if its layer was laid in this one.
spec fn End.year_made(self, clue: Clue, laid: Int) -> Int {
  :find(find) = clue.fact else return laid
  span = find.made else return laid
  if self is :earliest { return span.first }
  if find.is_intrusive { span.last } else { min(span.last, laid) }
}

// Lays each layer at its limit, or else in the year `otherwise`, and has every find made at one end
// of its years and buried as soon as it can be.
spec fn dating_at(limits: [Limit?], otherwise: Int, clues: [Clue], finds: End) -> Dating {
  laid = limits.map(found => if found is some(limit) { Int(limit.year) } else { otherwise })
  Dating {
    laid,
    made: clues.map(clue => finds.year_made(clue, laid.get(clue.layer) else otherwise)),
    buried: clues.map(clue => {
      year = laid.get(clue.layer) else otherwise
      max(year, finds.year_made(clue, year))
    }),
  }
}

proof fn the_earliest_dating_fits(earliest: [Limit?], site: Site, clues: [Clue], finds: End) {
  require End.earliest.is_carried(earliest, site, clues)
  require every clue in clues { not is_too_early(clue, earliest) }
  claim dating_at(earliest, first_year, clues, finds).fits(site, clues), can_be_dated(site, clues)
}

proof fn the_latest_dating_fits(latest: [Limit?], site: Site, clues: [Clue], other: Dating) {
  require End.latest.is_carried(latest, site, clues), other.fits(site, clues)
  claim dating_at(latest, last_year, clues, :latest).fits(site, clues)
}

proof fn carried_limits_are_exact(
  windows: [Window],
  earliest: [Limit?],
  latest: [Limit?],
  site: Site,
  clues: [Clue],
) {
  require End.earliest.is_carried(earliest, site, clues), End.latest.is_carried(latest, site, clues)
  require every clue in clues { not is_too_early(clue, earliest) }
  require windows.size == site.names.size
  require every layer, window in windows {
    window.earliest == earliest[layer] and window.latest == latest[layer]
  }

  claim can_be_dated(site, clues), are_exact(windows, site, clues)

  // These reach the earliest years, the finds' least ages, and the latest years.
  the_earliest_dating_fits(earliest, site, clues, :earliest)
  the_earliest_dating_fits(earliest, site, clues, :latest)
  the_latest_dating_fits(latest, site, clues, dating_at(earliest, first_year, clues, :earliest))
}
