// Generated evidence for the sites of digs.tests, and a plain account of the dates that follow. It
// calls none of the real code, and unlike that, keeps 55 BC as -55.
import random
import ./digs { Dig, Known }

pub type Kind = find | plain_find | not_before | not_after

// Only a dated find uses `last`, and only a find is intrusive.
pub data Record {
  line: Int,
  kind: Kind,
  layer: Size,
  year: Int,
  last: Int,
  is_intrusive: Bool = false,
}

pub data Register { dig: Dig, known: Known, records: List<Record> }

// Evidence that fits the site, apart from `slips` records whose years are drawn at random.
pub fn Register.draw(seed: u32, slips: Size) -> Register {
  dig = Dig.draw(seed)
  known = dig.deduce()
  var rng = random.stream(seed, 2), records = List<Record>()
  scale = [1, 1, 5000][rng.below(3)]
  count = slips + rng.below(2 * dig.names.size)
  for index in 0..count {
    (layer, kind) = (rng.below(dig.names.size), Kind.all[rng.below(4)])
    depth = if rng.below(count) < slips { rng.below(60) } else { known.earlier_than(layer).size }
    year = depth / 4 - 3 + if kind is :not_after { rng.below(4) } else { -rng.below(6) }
    last = year + rng.below(8)
    records.push(Record {
      line: 2 * index + 2,
      kind,
      layer,
      year: without_zero(year * scale),
      last: without_zero(last * scale),
    })
  }

  Register { dig, known, records }
}

// The same evidence, with intrusive finds on some of its blank lines. Each has the years of a
// record from anywhere in the site, so it often ties with a layer's year or falls outside it.
pub fn Register.with_intrusions(self, seed: u32) -> Register {
  var rng = random.stream(seed, 3), records = List<Record>()
  for record in @records {
    if rng.below(2) == 0 {
      records.push(Record {
        ..@records[rng.below(@records.size)],
        line: record.line - 1,
        kind: if rng.below(4) == 0 { :plain_find } else { :find },
        layer: rng.below(@dig.names.size),
        is_intrusive: true,
      })
    }

    records.push(record)
  }

  Register { ..self, records }
}

fn without_zero(year: Int) -> Int {
  if year > 0 { year } else { year - 1 }
}

fn written(year: Int) -> Text {
  if year < 0 { "{-year} BC" } else { "{year}" }
}

pub fn Register.line(self, record: Record) -> Text {
  (name, year) = (@dig.names[record.layer], written(record.year))
  mark = if record.is_intrusive { " intrusive" } else { "" }
  match record.kind {
    :find => "find SF{record.line} in {name} made {year} to {written(record.last)}{mark}"
    :plain_find => "find SF{record.line} in {name}{mark}"
    :not_before => "{name} not before {year}"
    :not_after => "{name} not after {year}"
  }
}

pub fn Register.file(self) -> Text {
  var lines: List<Text> = List.filled(@records.last()?.line else 0, "\n")
  for record in @records { lines[record.line - 1] = "{@line(record)}\n" }
  lines.join("")
}

pub fn Register.sets_earliest(self, layer: Size) -> Record? {
  found = @records
    .filter(each => each.kind is :find | :not_before and not each.is_intrusive)
    .filter(each => @known.same[layer][each.layer] or @known.later[layer][each.layer])
  year = try found.map(each => each.year).max()
  found.first_where(each => each.year == year)
}

pub fn Register.sets_latest(self, layer: Size) -> Record? {
  found = @records
    .filter(each => each.kind is :not_after)
    .filter(each => @known.same[layer][each.layer] or @known.later[each.layer][layer])
  year = try found.map(each => each.year).min()
  found.first_where(each => each.year == year)
}

// The first record that's too early for its layer, and the one that sets that layer's earliest.
pub fn Register.clash(self) -> (Record, Record)? {
  for record in @records {
    if record.kind != :not_after { continue }
    other = @sets_earliest(record.layer) else continue
    if record.year < other.year { return (record, other) }
  }

  none
}

fn Register.cite(self, record: Record) -> Text {
  if record.kind != :find { return "{written(record.year)} (line {record.line})" }
  "{written(record.year)} (SF{record.line} in {@dig.names[record.layer]})"
}

fn find_dates(find: Record, earliest: Int?, latest: Int?) -> Text {
  if find.kind is :plain_find {
    return latest.map(year => "made {written(year)} or earlier") else "undated"
  }

  last = if latest is some(year) and year < find.last { year } else { find.last }
  made = "made {written(find.year)}" + if last == find.year { "" } else { " to {written(last)}" }
  buried = earliest else return made
  age = buried - last - if last < 0 < buried { 1 } else { 0 }
  if age <= 0 { return made }
  "{made}, at least {age} year{if age == 1 { "" } else { "s" }} old when buried"
}

// What README.md says that `date` prints, if nothing clashes.
pub fn Register.listing(self) -> Text {
  var text = ""
  for layer, name in @dig.names {
    (earliest, latest) = (@sets_earliest(layer), @sets_latest(layer))
    text.add(match (earliest, latest) {
      (some(a), some(b)) => "{name}: not before {@cite(a)}, not after {@cite(b)}\n"
      (some(a), none) => "{name}: not before {@cite(a)}\n"
      (none, some(b)) => "{name}: not after {@cite(b)}\n"
      (none, none) => "{name}: undated\n"
    })

    for each in @records {
      if each.layer != layer { continue }
      if each.is_intrusive {
        text.add("  SF{each.line}: {find_dates(each, earliest?.year, none)}, intrusive\n")
      } else if each.kind is :find | :plain_find {
        text.add("  SF{each.line}: {find_dates(each, earliest?.year, latest?.year)}\n")
      }
    }
  }

  text
}

test "drawn evidence gets every kind of date" {
  text = List.filled_by(30, seed => Register.draw(u32(seed), 0).listing()).join("")
  for part in ["undated", "or earlier", " 1 year ", "000 years ", "BC to 1", "), not after"] {
    expect text.count(part) >= 5
  }
}

test "drawn intrusive finds are undated, old when buried, or later than their layers" {
  drawn = List.filled_by(10, seed => Register.draw(u32(seed), 0).with_intrusions(u32(seed)))
  text = drawn.map(register => register.listing()).join("")
  expect text.count("undated, intrusive") >= 5 and text.count("buried, intrusive") >= 5
  too_late = drawn.sum(register => register.records.count(each => {
    each.is_intrusive
      and each.kind is :find
      and register.sets_latest(each.layer) is some(limit)
      and limit.year < each.year
  }))

  expect too_late >= 5
}
