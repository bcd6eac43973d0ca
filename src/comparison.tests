import random
import ./digs { Dig, Known }
import ./old_programs { OldPrograms }

// The old writer is given `old_input`, so that a test can make its cards wrong in any way.
fn report_of(observations: Str, old_input: Str) -> Text {
  site = Site.parse(observations)
  old_cards = OldPrograms.write_cards(old_input)
  old_order = Order.recovered_from(old_cards, site)
  var text = ""
  report(site, old_cards, old_order, CardFile.of(site), piece => text.add(piece.utf8_lossy()))
  text
}

test "pairs that either file lacks are counted and listed" {
  expect report_of("1 above 2\n2 above 3", "3 above 1\n2").lines() == [
    "The observations imply 3 earlier-and-later pairs.",
    "Old writer: 3 cards, 1 pair recovered, 3 lost, 1 invented",
    "New writer: 3 cards, 3 pairs recovered, 0 lost, 0 invented",
    "",
    "Recovered only from the new cards:",
    "  1 is later than 2, 3",
    "  2 is later than 3",
    "",
    "Recovered only from the old cards:",
    "  3 is later than 1",
  ]
}

test "an empty site has nothing to list" {
  expect report_of("", "").lines() == [
    "The observations imply 0 earlier-and-later pairs.",
    "Old writer: 0 cards, 0 pairs recovered, 0 lost, 0 invented",
    "New writer: 0 cards, 0 pairs recovered, 0 lost, 0 invented",
  ]
}

test "the old writer reads every form of file that the new one does" {
  end = each("\n", "\r\n", "\r")
  text = "\u{feff}1\tabove 2 # \u{2028}# 2 above 1{end}{end}# a pit{end}2 same \x0c as 3{end}4"
  expect report_of(text, text)
    .contains("Old writer: 4 cards, 2 pairs recovered, 0 lost, 0 invented")
}

fn count_of_pairs(known: Known, without: Known?) -> Int {
  layers = digs.layers_up_to(known.later.size)
  layers.sum(
    a => layers.count(b => known.later[a][b] and not (without is some(other) and other.later[a][b]))
  )
}

fn listing(heading: Str, dig: Dig, known: Known, without: Known) -> Text {
  var lines = ""
  for later, name in dig.names {
    earlier = known.earlier_than(later).filter(layer => not without.later[later][layer])
    if earlier.size > 0 {
      lines.add("  {name} is later than {earlier.map(layer => dig.names[layer]).join(", ")}\n")
    }
  }

  if lines.is_empty() { "" } else { "\n{heading}:\n{lines}" }
}

fn expected_report(dig: Dig, old_input: Dig) -> Text {
  (implied, recovered) = (dig.deduce(), old_input.on_old_cards().deduce())
  pairs = count_of_pairs(implied, none)
  old_cards = dig.names.size.with_noun("card", "cards")
  old_pairs = count_of_pairs(recovered, none).with_noun("pair", "pairs")
  lost = count_of_pairs(implied, recovered).with_commas()
  invented = count_of_pairs(recovered, implied).with_commas()
  new_cards = dig.cards().size.with_noun("card", "cards")
  "The observations imply {pairs.with_noun("earlier-and-later pair", "earlier-and-later pairs")}.\n"
    + "Old writer: {old_cards}, {old_pairs} recovered, {lost} lost, {invented} invented\n"
    + "New writer: {new_cards}, {pairs.with_noun("pair", "pairs")} recovered, 0 lost, 0 invented\n"
    + listing("Recovered only from the new cards", dig, implied, recovered)
    + listing("Recovered only from the old cards", dig, recovered, implied)
}

test "the whole report is the model's" (seed: u32) {
  dig = Dig.draw(seed)
  expect report_of(dig.file(), dig.file()) == expected_report(dig, dig)
}

// The old writer never invents a pair, so here it's given other notes about the same layers.
test "the whole report is the model's when the old cards are of another sequence" (seed: u32) {
  dig = Dig.draw(seed)
  var rng = random.stream(seed, 1)
  other = Dig { ..dig, notes: digs.draw_notes(edit rng, dig.names.size) }
  expect report_of(dig.file(), other.file()) == expected_report(dig, other)
}

test "the old writer loses pairs on many of the drawn sites" {
  drawn = List.filled_by(20, seed => Dig.draw(u32(seed)))
  expect drawn.count(dig => dig.on_old_cards().deduce().later != dig.deduce().later) >= 5
}
