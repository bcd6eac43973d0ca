import ./groups { group_layers }
import ./registers { Register }

fn report(observations: Str, file: Str) -> Text {
  site = Site.parse(observations)
  clues = evidence.parse(file, site)
  listing(site, clues, dates.date_layers(site, group_layers(site), clues))
}

test "a find's last year never limits a layer" {
  expect report("1 above 2", "find a in 1 made 5 to 9")
    == "1: not before 5 (a in 1)\n  a: made 5 to 9\n2: undated\n"
}

test "the first and last years that can be written are years like any other" {
  expect report("1", "find a in 1 made 999999 BC\n1 not before 999999\n1 not after 999999")
    == "1: not before 999999 (line 2), not after 999999 (line 3)\n"
      + "  a: made 999999 BC, at least 1999997 years old when buried\n"
}

test "the whole listing is the model's" (seed: u32) {
  register = Register.draw(seed, 0)
  expect report(register.dig.file(), register.file()) == register.listing()
}
