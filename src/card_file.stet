// The new writer, from a site to the text of its cards. Nothing can be proved about the old reader,
// so every file is read back by it before anyone gets to see the file.
import ./cards { Deck }
import ./groups
import ./links
import ./order { Order, Unreadable }
import ./site { Site }

// `recovered` is what the old reader made of `text`.
pub type CardFile {
  pub readonly text: Text,
  pub readonly implied: Order,
  pub readonly recovered: Order,
}
  // **The old reader recovers exactly the pairs that the observations imply.**
  claim @recovered.is_same_as(@implied)

pub fn CardFile.of(site: Site) -> CardFile {
  layer_groups = groups.group_layers(site)
  needed = links.without_implied(links.observed_links(site, layer_groups), layer_groups.size)
  text = Deck.of(layer_groups, needed).text(site.names)

  recovered = Order.recovered_from(text, site)
  implied = Order.implied_by(site)
  if not recovered.is_same_as(implied) {
    fail Unreadable { reason: "it finds another order than the observations imply" }
  }

  CardFile { text, implied, recovered }
}
