// Sets the order that's recovered from each writer's cards beside what the observations imply.
import ./card_file { CardFile }
import ./order { Order }
import ./site { Site }

fn count_missing(order: Order, other: Order) -> Int {
  var count = 0
  for later in 0..order.earlier.size { count += order.missing_from(other, later).count() }
  count
}

fn summary(cards: Str, recovered: Order, implied: Order) -> Text {
  card_count = cards.count("\n").with_noun("card", "cards")
  pairs = recovered.pair_count().with_noun("pair", "pairs")
  lost = count_missing(implied, recovered).with_commas()
  invented = count_missing(recovered, implied).with_commas()
  "{card_count}, {pairs} recovered, {lost} lost, {invented} invented"
}

// Lists the pairs of `order` that `other` lacks, with a line for each later layer.
fn list_missing<E>(heading: Str, order: Order, other: Order, site: Site, add: fn([u8]) fails E) {
  if count_missing(order, other) == 0 { return }
  add("\n{heading}:\n")
  for later, name in site.names {
    earlier = order.missing_from(other, later).list().map(layer => site.names[layer][..])
    if not earlier.is_empty() { add("  {name} is later than {earlier.join(", ")}\n") }
  }
}

// The report is passed on in pieces, since a large site can lose millions of pairs.
pub fn report<E>(
  site: Site,
  old_cards: Str,
  old_order: Order,
  new: CardFile,
  add: fn([u8]) fails E,
) {
  pairs = new.implied.pair_count().with_noun("earlier-and-later pair", "earlier-and-later pairs")
  add("The observations imply {pairs}.\n")
  add("Old writer: {summary(old_cards, old_order, new.implied)}\n")
  add("New writer: {summary(new.text, new.recovered, new.implied)}\n")
  list_missing("Recovered only from the new cards", new.recovered, old_order, site, add)
  list_missing("Recovered only from the old cards", old_order, new.recovered, site, add)
}
