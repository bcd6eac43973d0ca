// What `date` has to say, in words.
import printf
import ./dates { Clash, FindDates, Limit, Window, date_find }
import ./evidence { Clue }
import ./groups { shortest_chain }
import ./site { Site }
import ./years

// Whether it has no control character but its line ends.
pub spec fn is_plain(text: Str) -> Bool {
  every c in text.chars { c == '\n' or ' ' <= c <= '~' or c >= '\u{a0}' }
}

// A year, and the find or the line that sets it.
fn describe_limit(limit: Limit, site: Site, clues: [Clue]) -> Text {
  claim is_plain(result)

  clue = clues[limit.source]
  source = match clue.fact {
    :find(find) => "{find.name} in {site.names[clue.layer]}"
    :not_before(_) | :not_after(_) => "line {clue.line}"
  }

  "{years.format(limit.year)} ({source})"
}

fn describe_layer(window: Window, site: Site, clues: [Clue]) -> Text {
  claim is_plain(result)

  var halves = List<Text>()
  if window.earliest is some(limit) {
    halves.push("not before {describe_limit(limit, site, clues)}")
  }

  if window.latest is some(limit) {
    halves.push("not after {describe_limit(limit, site, clues)}")
  }

  if halves.is_empty() { "undated" } else { halves.join(", ") }
}

fn describe_find(found: FindDates) -> Text {
  claim is_plain(result)

  last = found.last else return "undated"
  first = found.first else return "made {years.format(last)} or earlier"
  var text = "made {years.format(first)}"
  if last != first { text.add(" to {years.format(last)}") }
  if found.least_age > 0 {
    unit = if found.least_age == 1 { "year" } else { "years" }
    text.add(", at least {found.least_age} {unit} old when buried")
  }

  text
}

// A line for each layer, with its finds under it.
pub fn listing(site: Site, clues: [Clue], windows: [Window]) -> Text {
  claim is_plain(result)

  var entries = List<Text>()
  for layer, name in site.names {
    entries.push("{name}: {describe_layer(windows[layer], site, clues)}\n")
  }

  for clue in clues {
    invariant every entry in entries { is_plain(entry) }

    :find(find) = clue.fact else continue
    found = date_find(find, windows[clue.layer])
    mark = if find.is_intrusive { ", intrusive" } else { "" }
    entries[clue.layer].add("  {find.name}: {describe_find(found)}{mark}\n")
  }

  entries.join("")
}

pub fn clash_message(
  clash: Clash,
  site: Site,
  clues: [Clue],
  observations_file: Str,
  evidence_file: Str,
) -> Text {
  (upper, lower) = (clues[clash.not_after], clues[clash.not_before])
  chain = shortest_chain(site, upper.layer, lower.layer)
    else panic("an earliest year is only carried up or across")

  var text = "the dates clash. At least one of these lines is wrong."
  for clue in [upper, lower] {
    text.add("\n  {evidence_file}: line {clue.line}: {printf.replace_control_chars(clue.text)}")
  }

  for step in chain {
    text.add("\n  {observations_file}: {site.quote(step.observation)}")
  }

  text
}
