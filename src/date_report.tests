import ./groups { group_layers }
import ./registers { Register }

fn report(observations: Str, file: Str) -> Text {
  site = Site.parse(observations)
  clues = evidence.parse(file, site)
  layer_groups = group_layers(site)
  windows = dates.date_layers(site, layer_groups, clues) catch clash {
    return clash_message(clash, site, clues, "site", "finds")
  }

  listing(site, clues, windows)
}

test "a find's last year never limits a layer" {
  expect report("1 above 2", "find a in 1 made 5 to 9")
    == "1: not before 5 (a in 1)\n  a: made 5 to 9\n2: undated\n"
}

test "the first and last years that can be written are years like any other" {
  expect report("1", "find a in 1 made 999999 BC\n1 not before 999999\n1 not after 999999")
    == "1: not before 999999 (line 2), not after 999999 (line 3)\n"
      + "  a: made 999999 BC, at least 1999997 years old when buried\n"
}

test "the whole listing is the model's" (seed: u32) {
  register = Register.draw(seed, 0)
  expect report(register.dig.file(), register.file()) == register.listing()
}

test "the whole listing is the model's with intrusive finds too" (seed: u32) {
  register = Register.draw(seed, 0).with_intrusions(seed)
  expect report(register.dig.file(), register.file()) == register.listing()
}

test "intrusive finds add their own lines, and change no other date or clash" (seed: u32) {
  register = Register.draw(seed, each(0, 8))
  observations = register.dig.file()
  marked = report(observations, register.with_intrusions(seed).file())
  expect marked.lines().filter(line => not line.ends_with(", intrusive"))
    == report(observations, register.file()).lines()
}

const heading = "the dates clash. At least one of these lines is wrong."

test "a clash within one layer needs no observations" {
  expect report("1 same as 1", "1  not after 1 BC # a guess\nfind \u{202e} in 1 made 1").lines()
    == [heading, "  finds: line 1: 1 not after 1 BC", "  finds: line 2: find \u{fffd} in 1 made 1"]
}

test "a clash's chain may use a link that the others imply, and counts each same as" {
  observations = "1 same as 2\n2 same as 3\n3 same as 4\n4 above 9\n"
    + "1 above 5\n5 above 6\n6 above 9\n9 below 5"
  expect report(observations, "9 not before 2\n1 not after 1").lines()[3..]
    == ["  site: line 5: 1 above 5", "  site: line 8: 9 below 5"]
}

test "a clash quotes the model's two lines, and a shortest chain between them" (seed: u32) {
  register = Register.draw(seed, 8)
  dig = register.dig
  text = report(dig.file(), register.file())
  (upper, lower) = register.clash() else {
    expect text == register.listing()
    return
  }

  lines = text.lines()
  expect lines[0] == heading
  expect lines[1] == "  finds: line {upper.line}: {register.line(upper)}"
  expect lines[2] == "  finds: line {lower.line}: {register.line(lower)}"
  expect lines.size == 3 + dig.distance(upper.layer, lower.layer)

  var layer = upper.layer
  for line in lines[3..] {
    number = line.trim_prefix("  site: line ").cut(':').0.to_int() else panic("there's no number")
    note = dig.notes[number - 1]
    expect line == "  site: line {number}: {dig.line(note)}"
    move = if note.subject == layer { note } else { note.turned() }
    expect move.subject == layer and move.kind != :below
    layer = move.other
  }

  expect layer == lower.layer
}

test "evidence with slips has no clash, or one with a short or a long chain" {
  lengths = List.filled_by(40, seed => {
    register = Register.draw(u32(seed), 8)
    register.clash().map(((upper, lower)) => register.dig.distance(upper.layer, lower.layer))
  })

  expect lengths.has(none) and lengths.has(0) and lengths.has(1) and lengths.has(3)
}
