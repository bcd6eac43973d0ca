// Generated sites of ten layers, and a slow, plain account of what they imply. It calls none of the
// real code. digs.tests has larger sites, with an account of its own.

pub const layer_count = 10

pub type Number = Int where 0 <= it < layer_count

// An observation that a test can take as a parameter, so that a failing list of them is shrunk.
pub type SmallNote = above(Number, Number) | below(Number, Number) | same(Number, Number)

// An observations file with a line for each note. Every layer is listed, and named by its number.
pub fn file_of(notes: [SmallNote]) -> Text {
  var text = ""
  for note in notes {
    text.add(match note {
      :above(a, b) => "{a} above {b}\n"
      :below(a, b) => "{a} below {b}\n"
      :same(a, b) => "{a} same as {b}\n"
    })
  }

  for layer in 0..layer_count { text.add("{layer}\n") }
  text
}

// What's known of one layer, compared with another.
pub type Standing = nothing | same | later

// `result[a][b]` is what follows about a from the notes, compared with b.
pub fn deduce(notes: [SmallNote]) -> List<List<Standing>> {
  var known = List.filled(layer_count, List.filled(layer_count, Standing.nothing))
  for a in 0..layer_count { known[a][a] = :same }
  for note in notes {
    if note is :same(a, b) {
      known[a][b] = :same
      known[b][a] = :same
    }
  }

  for note in notes {
    if note is :above(a, b) | :below(b, a) { known[a][b] = :later }
  }

  for via in 0..layer_count {
    for a in 0..layer_count {
      for b in 0..layer_count {
        if known[a][via] is :nothing or known[via][b] is :nothing { continue }
        is_later = [known[a][b], known[a][via], known[via][b]].has(:later)
        known[a][b] = if is_later { :later } else { :same }
      }
    }
  }

  known
}

pub fn is_circular(notes: [SmallNote]) -> Bool {
  known = deduce(notes)
  any a in 0..layer_count { known[a][a] is :later }
}

// Leaves out each note that contradicts those before it, since most long lists are circular.
pub fn without_circles(notes: [SmallNote]) -> List<SmallNote> {
  var kept = List<SmallNote>()
  for note in notes {
    if not is_circular(kept + [note]) { kept.push(note) }
  }

  kept
}
