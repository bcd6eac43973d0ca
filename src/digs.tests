// Generated sites of up to 140 layers, and a plain account of what they imply. Unlike those of
// model.tests, they fill cards, have names of every width, and need several words of bits. This
// calls none of the real code either.
import random

pub type Kind = above | below | same
pub data Note { subject: Size, kind: Kind, other: Size }

// A layer is a position in `names`, which are in filing order.
pub data Dig { names: List<Text>, notes: List<Note> }

// A site with no circle. Few phases make it wide and crowded, and many make it deep.
pub fn Dig.draw(seed: u32) -> Dig {
  var rng = random.new(seed)
  count = 1 + rng.below([12, 64, 140, 140][rng.below(4)])
  prefixes = ["-", "", "A", "Tr_1/", "pit.a"]
  names = List.filled_by(count, i => "{prefixes[i * prefixes.size / count]}{i * 7}")
  Dig { names, notes: draw_notes(edit rng, count) }
}

pub fn draw_notes(edit rng: random.Rng, count: Size) -> List<Note> {
  phase_count = [2, 3, 5, 12, 40][rng.below(5)]
  phases = List.filled_by(count, _ => rng.below(phase_count))
  same_percent = [3, 15, 100][rng.below(3)]
  var notes = List<Note>()
  for _ in 0..count * (1 + rng.below(8)) {
    (subject, other) = (rng.below(count), rng.below(count))
    if phases[subject] != phases[other] {
      kind = if phases[subject] > phases[other] { Kind.above } else { :below }
      notes.push(Note { subject, kind, other })
    } else if rng.below(100) < same_percent {
      notes.push(Note { subject, kind: :same, other })
    }
  }

  notes
}

pub fn Dig.line(self, note: Note) -> Text {
  words = if note.kind is :same { "same as" } else { note.kind.name }
  "{@names[note.subject]} {words} {@names[note.other]}"
}

// An observations file with a line for each note, and then one for each layer.
pub fn Dig.file(self) -> Text {
  (@notes.map(note => @line(note)) + @names.reversed()).map(line => "{line}\n").join("")
}

// The same observation, made from the other layer.
pub fn Note.turned(self) -> Note {
  kind = match @kind {
    :above => Kind.below
    :below => :above
    :same => :same
  }

  Note { subject: @other, kind, other: @subject }
}

// `same[a][b]` says that a is the same as b, and `later[a][b]` that it's later.
pub data Known { same: List<List<Bool>>, later: List<List<Bool>> }

// Walks down and across from each layer in turn.
pub fn Dig.deduce(self) -> Known {
  count = @names.size
  var moves = List.filled(count, List<Note>())
  for note in @notes + @notes.map(each => each.turned()) {
    if note.kind != :below { moves[note.subject].push(note) }
  }

  nothing = List.filled(count, List.filled(count, false))
  var known = Known { same: nothing, later: nothing }
  for start in 0..count {
    var to_visit: List<(Int, Bool)> = [(start, false)]
    while to_visit.pop() is some((layer, went_down)) {
      edit seen = if went_down { known.later[start][layer] } else { known.same[start][layer] }
      if seen { continue }
      seen = true
      for move in moves[layer] {
        to_visit.push((move.other, went_down or move.kind is :above))
      }
    }
  }

  known
}

// The layers that are earlier than this one.
pub fn Known.earlier_than(self, layer: Size) -> List<Size> {
  List.filled_by(@later.size, other => Size(other)).filter(other => @later[layer][other])
}
