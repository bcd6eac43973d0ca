import ./model { Note }

// The line numbers of each circle's observations.
fn circles_in(text: Str) -> List<List<Int>> {
  site = Site.parse(text)
  _ = group_layers(site) catch e {
    return e.circles.map(circle => circle.steps.map(step => step.observation.line))
  }

  []
}

expect circles_in("").is_empty()
expect circles_in("1 same as 1\n1 same as 2\n2 same as 1").is_empty()
expect circles_in("1 above 1") == [[1]]
expect circles_in("1 same as 2\n1 below 2") == [[2, 1]]

test "a circle is listed in order, without the observations around it" {
  expect circles_in("0 above 1\n1 above 2\n4 above 1\n4 below 3\n3 same as 2\n4 above 5")
    == [[2, 5, 4, 3]]
}

test "each separate tangle gets one circle, by the shortest way round" {
  text = "1 above 2\n2 above 3\n3 above 1\n2 above 1\n3 above 4\n4 above 5\n4 below 5"
  expect circles_in(text) == [[1, 4], [6, 7]]
}

test "just the circular sites are refused, and a circle needs all its observations" (
  notes: List<Note>,
) {
  circles = circles_in(model.file_of(notes))
  expect circles.is_empty() != model.is_circular(notes)
  for lines in circles {
    listed = lines.map(line => notes[line - 1])
    expect model.is_circular(listed)
    for i in 0..listed.size { expect not model.is_circular(listed[..i] + listed[i + 1..]) }
  }
}

test "layers share a group just if they're the same" (drawn: List<Note>) {
  notes = model.without_circles(drawn)
  groups = group_layers(Site.parse(model.file_of(notes)))
  for a, row in model.deduce(notes) {
    for b, known in row { expect (groups[a] == groups[b]) == (known is :same) }
  }
}
