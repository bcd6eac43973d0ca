import random
import ./digs { Dig, Kind, Note }
import ./model { SmallNote }

// The line numbers of each circle's observations.
fn circles_in(text: Str) -> List<List<Int>> {
  site = Site.parse(text)
  _ = group_layers(site) catch e {
    return e.circles.map(circle => circle.steps.map(step => step.observation.line))
  }

  []
}

expect circles_in("").is_empty()
expect circles_in("1 same as 1\n1 same as 2\n2 same as 1").is_empty()
expect circles_in("1 above 1") == [[1]]
expect circles_in("1 same as 2\n1 below 2") == [[2, 1]]

test "a circle is listed in order, without the observations around it" {
  expect circles_in("0 above 1\n1 above 2\n4 above 1\n4 below 3\n3 same as 2\n4 above 5")
    == [[2, 5, 4, 3]]
}

test "each separate tangle gets one circle, by the shortest way round" {
  text = "1 above 2\n2 above 3\n3 above 1\n2 above 1\n3 above 4\n4 above 5\n4 below 5"
  expect circles_in(text) == [[1, 4], [6, 7]]
}

test "just the circular sites are refused, and a circle needs all its observations" (
  notes: List<SmallNote>,
) {
  circles = circles_in(model.file_of(notes))
  expect circles.is_empty() != model.is_circular(notes)
  for lines in circles {
    listed = lines.map(line => notes[line - 1])
    expect model.is_circular(listed)
    for i in 0..listed.size { expect not model.is_circular(listed[..i] + listed[i + 1..]) }
  }
}

test "layers share a group just if they're the same" (drawn: List<SmallNote>) {
  notes = model.without_circles(drawn)
  groups = group_layers(Site.parse(model.file_of(notes)))
  for a, row in model.deduce(notes) {
    for b, known in row { expect (groups[a] == groups[b]) == (known is :same) }
  }
}

test "layers share a group just if they're the same, on large sites too" (seed: u32) {
  dig = Dig.draw(seed)
  groups = group_layers(Site.parse(dig.file()))
  expect groups.map(mine => groups.map(other => mine == other)) == dig.deduce().same
}

// A drawn site with a few wrong observations anywhere in its file, which often make circles.
fn muddled(seed: u32) -> Dig {
  var dig = Dig.draw(seed), rng = random.stream(seed, 1)
  for _ in 0..1 + rng.below(6) {
    (subject, other) = (rng.below(dig.names.size), rng.below(dig.names.size))
    kind = Kind.all[rng.below(3)]
    dig.notes.insert(rng.below(dig.notes.size + 1), Note { subject, kind, other })
  }

  dig
}

test "each tangle is shown by the shortest circle through its first above or below line" (
  seed: u32,
) {
  dig = muddled(seed)
  known = dig.deduce()

  // The first line of each circle, and how many it has.
  var expected = List<(Int, Int)>(), shown = List<Size>()
  for index, note in dig.notes {
    down = if note.kind is :below { note.turned() } else { note }
    if down.kind is :same or not known.later[down.other][down.subject] { continue }
    if shown.any(layer => known.later[layer][down.subject] and known.later[down.subject][layer]) {
      continue
    }

    shown.push(down.subject)
    expected.push((index + 1, 1 + dig.distance(down.other, down.subject)))
  }

  circles = circles_in(dig.file())
  expect circles.map(lines => (lines[0], Int(lines.size))) == expected
  for lines in circles {
    alone = Dig { ..dig, notes: lines.map(line => dig.notes[line - 1]) }.deduce()
    expect any layer, row in alone.later { row[layer] }
  }
}

test "the message quotes every line of every circle" (seed: u32) {
  dig = muddled(seed)
  site = Site.parse(dig.file())
  _ = group_layers(site) catch e {
    var expected = "the sequence is circular. At least one observation in each circle is wrong."
    for index, lines in circles_in(dig.file()) {
      expected.add("\nCircle {index + 1}:")
      for line in lines {
        expected.add("\n  line {line}: {dig.line(dig.notes[line - 1])}")
      }
    }

    expect e.message(site) == expected
    return
  }
}

test "muddled sites have no circle, one or several" {
  counts = List.filled_by(60, seed => circles_in(muddled(u32(seed)).file()).size)
  expect counts.has(0) and counts.has(1) and counts.any(count => count > 1)
}

test "a grouping that ties layers which weren't observed to be the same is noticed" {
  site = Site.parse("0 same as 1\n1 same as 2\n3\n4 same as 5")
  expect groups_only_equivalents(site, [0, 0, 0, 1, 2, 2])
  expect not groups_only_equivalents(site, [0, 0, 0, 0, 2, 2])
  expect not groups_only_equivalents(site, [0, 0, 0, 1, 0, 0])
}
