// Generated sites of up to 140 layers, and a plain account of what they imply. Unlike those of
// model.tests, they fill cards, have names of every width, and need several words of bits. This
// calls none of the real code either.
import random

pub type Kind = above | below | same
pub data Note { subject: Size, kind: Kind, other: Size }

// A layer is a position in `names`, which are in filing order.
pub data Dig { names: List<Text>, notes: List<Note> }

// A site with no circle. Few phases make it wide and crowded, and many make it deep.
pub fn Dig.draw(seed: u32) -> Dig {
  var rng = random.new(seed)
  count = 1 + rng.below([12, 64, 140, 140][rng.below(4)])
  prefixes = ["0-", "", "A", "Tr_1/", "pit.a"]
  names = List.filled_by(count, i => "{prefixes[i * prefixes.size / count]}{i * 7}")
  Dig { names, notes: draw_notes(edit rng, count) }
}

pub fn draw_notes(edit rng: random.Rng, count: Size) -> List<Note> {
  phase_count = [2, 3, 5, 12, 40][rng.below(5)]
  phases = List.filled_by(count, _ => rng.below(phase_count))
  same_percent = [3, 15, 100][rng.below(3)]
  var notes = List<Note>()
  for _ in 0..count * (1 + rng.below(8)) {
    (subject, other) = (rng.below(count), rng.below(count))
    if phases[subject] != phases[other] {
      kind = if phases[subject] > phases[other] { Kind.above } else { :below }
      notes.push(Note { subject, kind, other })
    } else if rng.below(100) < same_percent {
      notes.push(Note { subject, kind: :same, other })
    }
  }

  notes
}

pub fn Dig.line(self, note: Note) -> Text {
  words = if note.kind is :same { "same as" } else { note.kind.name }
  "{@names[note.subject]} {words} {@names[note.other]}"
}

// An observations file with a line for each note, and then one for each layer.
pub fn Dig.file(self) -> Text {
  (@notes.map(note => @line(note)) + @names.reversed()).map(line => "{line}\n").join("")
}

// The same observation, made from the other layer.
pub fn Note.turned(self) -> Note {
  kind = match @kind {
    :above => Kind.below
    :below => :above
    :same => :same
  }

  Note { subject: @other, kind, other: @subject }
}

// `same[a][b]` says that a is the same as b, and `later[a][b]` that it's later.
pub data Known { same: List<List<Bool>>, later: List<List<Bool>> }

// Walks down and across from each layer in turn.
pub fn Dig.deduce(self) -> Known {
  count = @names.size
  var moves = List.filled(count, List<Note>())
  for note in @notes + @notes.map(each => each.turned()) {
    if note.kind != :below { moves[note.subject].push(note) }
  }

  nothing = List.filled(count, List.filled(count, false))
  var known = Known { same: nothing, later: nothing }
  for start in 0..count {
    var to_visit: List<(Int, Bool)> = [(start, false)]
    while to_visit.pop() is some((layer, went_down)) {
      edit seen = if went_down { known.later[start][layer] } else { known.same[start][layer] }
      if seen { continue }
      seen = true
      for move in moves[layer] {
        to_visit.push((move.other, went_down or move.kind is :above))
      }
    }
  }

  known
}

// How many notes it takes to go down or across from one layer to the other.
pub fn Dig.distance(self, from: Size, to: Size) -> Int {
  moves = (@notes + @notes.map(note => note.turned())).filter(note => note.kind != :below)
  var reached = Set.of([from]), count = 0
  while not reached.has(to) {
    reached.extend(moves.filter(move => reached.has(move.subject)).map(move => move.other))
    count += 1
  }

  count
}

pub fn layers_up_to(count: Size) -> List<Size> { List.filled_by(count, layer => Size(layer)) }

// The layers that are earlier than this one.
pub fn Known.earlier_than(self, layer: Size) -> List<Size> {
  layers_up_to(@later.size).filter(other => @later[layer][other])
}

// The (upper, lower) pairs that need a slot, in filing order. Those are the observed ones with no
// layer in between, and no earlier one between equivalent layers.
fn Dig.needed_links(self, known: Known) -> List<(Size, Size)> {
  downward = (@notes + @notes.map(note => note.turned())).filter(note => note.kind is :above)
  var needed = List<(Size, Size)>()
  for (upper, lower) in downward.map(note => (note.subject, note.other)).sorted() {
    if any layer in 0..@names.size { known.later[upper][layer] and known.later[layer][lower] } {
      continue
    }

    if needed.any(((a, b)) => known.same[a][upper] and known.same[b][lower]) { continue }
    needed.push((upper, lower))
  }

  needed
}

// The cards that README.md and NOTES.md ask for.
pub fn Dig.cards(self) -> List<Text> {
  known = @deduce()
  needed = @needed_links(known)
  var cards = List<Text>()
  for layer, name in @names {
    above = needed.filter(link => link.0 == layer).map(link => link.1)
    below = needed.filter(link => link.1 == layer).map(link => link.0)
    equals = layers_up_to(@names.size).filter(other => known.same[layer][other])
    before = equals.filter(other => other < layer)
    after = equals.filter(other => other > layer)
    same = before.last_items(1) + after.first_items(1)
    var done = 0
    while done == 0 or done * 3 < max(above.size, below.size) {
      var fields = [name, "{done + 1}"].map(text => "{text}")
      for (layers, slots) in [(above, 3), (below, 3), (same, 2)] {
        for slot in 0..slots {
          fields.push(layers.get(done * slots + slot).map(other => @names[other]) else "")
        }
      }

      cards.push(fields.map(field => field.pad_end(8)).join(""))
      done += 1
    }
  }

  cards
}

test "drawn sites often need continuation cards of each kind, with full-width names" {
  var continued = List<Text>()
  for seed in 0..10 {
    continued += Dig.draw(u32(seed)).cards().filter(card => card[8..16].trim() != "1")
  }

  for last_column in [23, 39, 47, 63] {
    expect continued.count(card => card[last_column] != ' ') >= 5
  }
}

// What's left after the old writer, which loses a note if there's no slot for it on either card.
pub fn Dig.on_old_cards(self) -> Dig {
  var written = List<Note>()
  for note in @notes {
    for side in [note, note.turned()] {
      used = written.count(each => each.subject == side.subject and each.kind == side.kind)
      if used < (if side.kind is :same { 2 } else { 3 }) { written.push_unique(side) }
    }
  }

  Dig { names: @names, notes: written }
}
