// These tests call the real Python.

test "the old reader reads what the old writer wrote" {
  recovered = OldPrograms.read_sequence(OldPrograms.write_cards("a above b\nc below b\n"))
  expect recovered.layers == ["a", "b", "c"]
  expect recovered.earlier == [[0b110, 0, 0, 0, 0, 0, 0, 0], [0b100, 0, 0, 0, 0, 0, 0, 0], []]
}

test "what the old programs refuse is a failure" {
  expect OldPrograms.write_cards("a beside b") fails glue.LibraryError { .. }
  expect OldPrograms.read_sequence("too short\n") fails glue.LibraryError { .. }
}
