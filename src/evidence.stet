// A site's finds, and what else is known of its layers' years, as read from an evidence file.
import ./lines { Line }
import ./site { Layer, Name, Site, layers_by_name }
import ./twins { Spelling, Spellings, twin_key }
import ./years { Year }

pub data Span { first: Year, last: Year } where first <= last

fn is_control(c: Char) -> Bool { c is '\0'..='\x1f' | '\x7f'..='\u{9f}' }

// The dates give it just as it was written, so it has nothing that a terminal would act on.
pub type FindName = Text where it.chars.all(c => not is_control(c))

// An intrusive find got in after its layer was laid, in the same year or in any later one.
pub data Find { name: FindName, made: Span?, is_intrusive: Bool = false }

pub type Fact = find(Find) | not_before(Year) | not_after(Year)

// One line of the evidence. `text` has its words, for quoting.
pub data Clue { line: Int, text: Text, layer: Layer, fact: Fact }

type Mistake =
  | no_form
  | unknown_layer(Text, twin: Name?)
  | backwards
  | control_character(name: Text, Char)
  | name_used(Text, first_line: Int)
  | twin(Text, Spelling)

// `content` is the line without its comment.
fn Mistake.reason(self, content: Str) -> Text {
  match self {
    :no_form => "expected find NAME in LAYER [made YEAR [to YEAR]] [intrusive]"
      + ", LAYER not before YEAR, or LAYER not after YEAR"
      + ". A year is one to six digits, the first not 0"
      + ", and then BC if it's BC{code_note("line", content)}"
    :unknown_layer(word, some(twin)) =>
      "the observations have no layer \"{word}\". It may be another spelling of \"{twin}\""
    :unknown_layer(word, none) =>
      "the observations have no layer \"{word}\"{code_note("name", word)}"
    :backwards => "the range of years runs backwards"
    :control_character(name, c) =>
      "the find's name \"{name}\" has the control character {lines.code_of(c)} in it"
    :name_used(name, first_line) => "there's already a find \"{name}\", on line {first_line}"
    :twin(name, first) =>
      "the find \"{name}\" may be another spelling of \"{first.name}\", on line {first.line}"
  }
}

fn code_note(noun: Str, text: Str) -> Text {
  code = lines.odd_code(text) else return ""
  ". The {noun} has {code} in it"
}

fn parse_name(word: Str) -> FindName {
  if word.chars.first_where(is_control) is some(c) { fail Mistake.control_character(word, c) }
  word
}

fn parse_year(words: [Str]) -> Year { years.parse(words) else fail Mistake.no_form }

// Reads the words after a find's layer, and returns its first and last years if it has any.
fn parse_made(words: [Str]) -> (Year, Year)? {
  if words.is_empty() { return none }
  if words[0] != "made" { fail Mistake.no_form }
  range = words[1..]
  to = range.find("to") else return (parse_year(range), parse_year(range))
  (parse_year(range[..to]), parse_year(range[to + 1..]))
}

// `layers` has the site's layers by name.
fn parse_layer(word: Str, site: Site, layers: Map<Text, Layer>) -> Layer {
  // That's too long for a layer's name, so it's a mark in the wrong place.
  if word == "intrusive" { fail Mistake.no_form }
  layers.get(word) else fail Mistake.unknown_layer(word, site.twin_of(word))
}

fn parse_fact(words: [Str], layer_named: fn(Str) -> Layer fails Mistake) -> (Fact, Layer) {
  match words {
    [layer, "not", "before", ..] => (:not_before(parse_year(words[3..])), layer_named(layer))
    [layer, "not", "after", ..] => (:not_after(parse_year(words[3..])), layer_named(layer))
    ["find", name, "in", layer_name, ..] => {
      is_intrusive = words[4..].last() == "intrusive"
      range = parse_made(if is_intrusive { words[4..words.size - 1] } else { words[4..] })
      layer = layer_named(layer_name)
      if range is some((first, last)) and first > last { fail Mistake.backwards }
      made = range.map(((first, last)) => Span { first, last })
      (:find(Find { name: parse_name(name), made, is_intrusive }), layer)
    }
    else => fail Mistake.no_form
  }
}

// Returns none for a line that's blank or only a comment.
fn parse_clue(line: Line, site: Site, layers: Map<Text, Layer>) -> Clue? {
  words = line.content.words().list()
  if words.is_empty() { return none }
  (fact, layer) = parse_fact(words, word => parse_layer(word, site, layers))
  Clue { line: line.number, text: words.join(" "), layer, fact }
}

pub spec fn has_no_twin_finds(clues: [Clue]) -> Bool {
  every j, clue in clues {
    every i in 0..j {
      if clues[i].fact is :find(first) and clue.fact is :find(second) {
        twin_key(first.name) != twin_key(second.name)
      }
    }
  }
}

// What's been read so far.
type Draft { clues: List<Clue> = [], spellings: Spellings = Spellings() }
  claim has_no_twin_finds(@clues)
  claim every clue in @clues {
    if clue.fact is :find(find) { @spellings.has_name_or_twin(find.name) }
  }

fn Draft.read(edit self, line: Line, site: Site, layers: Map<Text, Layer>) {
  clue = parse_clue(line, site, layers) else return
  if clue.fact is :find(find) {
    match @spellings.add(find.name, line.number) {
      :first => {}
      :again(first_line) => fail Mistake.name_used(find.name, first_line)
      :twin_of(first) => fail Mistake.twin(find.name, first)
    }
  }

  @clues.push(clue)
}

// Returns the clues in the file's order.
pub fn parse(file: Str, site: Site) -> List<Clue> {
  claim if succeeds { has_no_twin_finds(result) }

  layers = layers_by_name(site.names)
  var draft = Draft {}
  lines.each_line(file, line => {
    draft.read(line, site, layers) catch mistake { fail line.refusal(mistake.reason(line.content)) }
    line.refuse_hidden_line(line.comment)
  })

  draft.clues
}
