// The older writer and reader, which are in legacy/. old_programs.py answers the port.
import glue
import tasks

// A bit for each layer, in little-endian words of 64. A large site has far too many pairs to pass
// one by one.
pub type LayerBits = List<u8> where it.size % 8 == 0

// `earlier[i]` has the positions in `layers` of those that are earlier than `layers[i]`.
pub data Recovered { layers: List<Text>, earlier: List<LayerBits> }
  where earlier.size == layers.size

pub port OldPrograms {
  write_cards(observations: Str) readonly -> Text fails glue.LibraryError
  read_sequence(cards: Str) readonly -> Recovered fails glue.LibraryError
}

// A call panics if Python's process dies, as when the system kills it for want of memory.
fn surviving_a_crash<R: Copy + Owned>(call: concurrent fn() -> R fails glue.LibraryError) -> R {
  tasks.isolated(() => call()) catch tasks.StopReport(_) {
    fail glue.LibraryError { message: "Python stopped without an answer" }
  }
}

pub fn write_cards(observations: Str) -> Text {
  surviving_a_crash(() => OldPrograms.write_cards(observations))
}

pub fn read_sequence(cards: Str) -> Recovered {
  surviving_a_crash(() => OldPrograms.read_sequence(cards))
}
