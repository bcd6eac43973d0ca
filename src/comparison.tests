import ./old_programs { OldPrograms }

// The old writer is given `old_input`, so that a test can make its cards wrong in any way.
fn report_of(observations: Str, old_input: Str) -> Text {
  site = Site.parse(observations)
  old_cards = OldPrograms.write_cards(old_input)
  old_order = Order.recovered_from(old_cards, site)
  var text = ""
  report(site, old_cards, old_order, CardFile.of(site), piece => text.add(piece.utf8_lossy()))
  text
}

test "pairs that either file lacks are counted and listed" {
  expect report_of("1 above 2\n2 above 3", "3 above 1\n2").lines() == [
    "The observations imply 3 earlier-and-later pairs.",
    "Old writer: 3 cards, 1 pair recovered, 3 lost, 1 invented",
    "New writer: 3 cards, 3 pairs recovered, 0 lost, 0 invented",
    "",
    "Recovered only from the new cards:",
    "  1 is later than 2, 3",
    "  2 is later than 3",
    "",
    "Recovered only from the old cards:",
    "  3 is later than 1",
  ]
}

test "an empty site has nothing to list" {
  expect report_of("", "").lines() == [
    "The observations imply 0 earlier-and-later pairs.",
    "Old writer: 0 cards, 0 pairs recovered, 0 lost, 0 invented",
    "New writer: 0 cards, 0 pairs recovered, 0 lost, 0 invented",
  ]
}

test "the old writer reads every form of file that the new one does" {
  end = each("\n", "\r\n", "\r")
  text = "\u{feff}1\tabove 2 # \u{2028}2 above 1{end}{end}# a pit{end}2 same \x0c as 3{end}4"
  expect report_of(text, text)
    .contains("Old writer: 4 cards, 2 pairs recovered, 0 lost, 0 invented")
}
