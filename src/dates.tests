import random
import ./digs
import ./evidence { Fact, Span }
import ./groups { group_layers }

fn windows_of(observations: Str, file: Str) -> List<Window> {
  site = Site.parse(observations)
  date_layers(site, group_layers(site), evidence.parse(file, site))
}

test "earliest years pass up and across, and latest ones down and across" {
  (earliest, latest) = (Limit { year: 5, source: 0 }, Limit { year: 9, source: 1 })
  expect windows_of("3 above 4\n2 same as 3\n2 below 1\n5", "2 not before 5\n3 not after 9") == [
    Window { earliest, latest: none },
    Window { earliest, latest },
    Window { earliest, latest },
    Window { earliest: none, latest },
    Window { earliest: none, latest: none },
  ]
}

test "of several lines that set a year, the first counts, whether it's near or far" {
  (first, second) = each((1, 2), (2, 1))
  expect windows_of("1 above 2", "{first} not before 5\nfind a in {second} made 5")[0].earliest
    == Limit { year: 5, source: 0 }
  expect windows_of("1 above 2", "{first} not after 5\n{second} not after 5")[1].latest
    == Limit { year: 5, source: 0 }
}

test "a clash is at the first line that's too early, and not the earliest" {
  file = "2 not before 8\n1 not after 9\n1 not after 7\n1 not after 2\n2 not before 9"
  expect windows_of("1 above 2", file) fails Clash { not_after: 2, not_before: 4 }
}

test "an intrusive find may have been made after its layer's latest year" {
  window = Window {
    earliest: Limit { year: 330, source: 0 },
    latest: Limit { year: 410, source: 1 },
  }

  (first, last, least_age) = each((1912, 1912, 0), (400, 450, 0), (300, 320, 10))
  expect date_find(Find { name: "", made: Span { first, last }, is_intrusive: true }, window)
    == FindDates { first, last, least_age }
  expect date_find(Find { name: "", made: none, is_intrusive: true }, window)
    == FindDates { first: none, last: none, least_age: 0 }
}

// A few clues about three layers, with years from -1 to 2.
fn draw_clues(edit rng: random.Rng) -> List<Clue> {
  List.filled_by(rng.below(6), index => {
    first = rng.between(-1, 2)
    is_intrusive = rng.below(3) == 0
    facts: List<Fact> = [
      :not_before(first),
      :not_after(first),
      :find(Find { name: "", made: none, is_intrusive }),
      :find(Find { name: "", made: Span { first, last: rng.between(first, 2) }, is_intrusive }),
    ]
    Clue { line: index + 1, text: "", layer: rng.below(3), fact: facts[rng.below(4)] }
  })
}

// All the ways to date three layers from -2 to 3 that fit. No clue has either of those years, so
// they stand for there being no limit.
fn all_datings(notes: [digs.Note], clues: [Clue]) -> List<List<Int>> {
  datings: List<List<Int>> = List.filled_by(216, n => [n / 36 - 2, n / 6 % 6 - 2, n % 6 - 2])
  datings.filter(laid => {
    is_in_order = notes.all(note => match note.kind {
      :above => laid[note.subject] >= laid[note.other]
      :below => laid[note.subject] <= laid[note.other]
      :same => laid[note.subject] == laid[note.other]
    })

    is_in_order and clues.all(clue => match clue.fact {
      :not_before(year) => laid[clue.layer] >= year
      :not_after(year) => laid[clue.layer] <= year
      :find(find) => not histories(find, laid[clue.layer]).is_empty()
    })
  })
}

// Each (made, buried) pair of years that a find can have, if its layer was laid in this one.
fn histories(find: Find, laid: Int) -> List<(Int, Int)> {
  span = find.made else Span { first: -2, last: 3 }
  last_burial = if find.is_intrusive { 3 } else { laid }
  var pairs = List<(Int, Int)>()
  for buried in laid..=last_burial {
    for made in span.first..=min(span.last, buried) { pairs.push((made, buried)) }
  }

  pairs
}

test "the years are the extremes of all the datings that fit, and clash if none does" (seed: u32) {
  var rng = random.new(seed)
  dig = digs.Dig { names: ["0", "1", "2"], notes: digs.draw_notes(edit rng, 3) }
  site = Site.parse(dig.file())
  clues = draw_clues(edit rng)
  datings = all_datings(dig.notes, clues)
  if datings.is_empty() {
    expect date_layers(site, group_layers(site), clues) fails Clash { .. }
    return
  }

  windows = date_layers(site, group_layers(site), clues)
  for layer, window in windows {
    possible = datings.map(laid => laid[layer])
    expect possible.min() == (window.earliest?.year else -2)
    expect possible.max() == (window.latest?.year else 3)
  }

  for clue in clues {
    :find(find) = clue.fact else continue
    var made = List<Int>(), ages = List<Int>()
    for laid in datings {
      for (year, buried) in histories(find, laid[clue.layer]) {
        made.push(year)
        ages.push(buried - year)
      }
    }

    found = date_find(find, windows[clue.layer])
    expect made.min() == (found.first else -2) and made.max() == (found.last else 3)
    expect ages.min() == found.least_age
  }
}
