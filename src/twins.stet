// Twins are two names that may be spellings of one, such as 7 and 007. Layers and finds both have
// to be free of them.

// The name without its capitals and leading zeros, which is the same for twins. A run of digits
// keeps its last one, so A0 isn't a twin of A.
pub fn twin_key(name: Str) -> Text {
  var key = "", is_in_number = false
  for at, c in name.bytes {
    is_before_digit = name.get(at + 1) is some(next) and next.is_digit()
    if c == '0' and is_before_digit and not is_in_number { continue }
    is_in_number = c.is_digit()
    key.push_char(Char(c.lower_ascii()))
  }

  key
}

pub spec fn has_no_twins(names: [Text]) -> Bool {
  every j, name in names {
    every i in 0..j { twin_key(names[i]) != twin_key(name) }
  }
}

// A name, and the line where it first appears.
pub data Spelling { name: Text, line: Int }

// How a name stands to those that came before it.
pub type Appearance = first | again(first_line: Int) | twin_of(Spelling)

// The first spelling of each name that has appeared so far.
pub type Spellings { by_key: Map<Text, Spelling> }
  claim every key, spelling in @by_key { key == twin_key(spelling.name) }

pub fn Spellings.new() -> Spellings { Spellings { by_key: Map() } }

pub spec fn Spellings.has_name_or_twin(self, name: Str) -> Bool { @by_key.has(twin_key(name)) }

pub fn Spellings.add(edit self, name: Str, line: Int) -> Appearance {
  key = twin_key(name)
  if @by_key.get(key) is some(first) {
    return if first.name == name { :again(first.line) } else { :twin_of(first) }
  }

  @by_key[key] = Spelling { name, line }
  :first
}
