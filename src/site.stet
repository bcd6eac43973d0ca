// A site's layers, and what was observed about them, as read from an observations file.
import ./card_layout
import ./lines { Line }
import ./twins { Spelling, Spellings, has_no_twins, twin_key }

const max_name_size = card_layout.field_width

const name_characters =
  ascii_set_where(c => c is 'a'..='z' | 'A'..='Z' | '0'..='9' | '.' | '-' | '_' | '/')

const letters_and_digits = ascii_set_where(c => c is 'a'..='z' | 'A'..='Z' | '0'..='9')

pub type Name = Text
  where 1 <= it.size <= max_name_size,
    it.bytes.all(c => name_characters.has(c)),
    letters_and_digits.has(it[0]) and letters_and_digits.has(it[it.size - 1])

// A position in its site's `names`.
pub type Layer = Size

pub table Relation | words: Str {
  above            | "above"
  below            | "below"
  same_as          | "same as"
}

pub data Observation { line: Int, subject: Layer, relation: Relation, other: Layer }

// The two layers, with the upper one first if they aren't the same.
pub fn Observation.upper_and_lower(self) -> (Layer, Layer) {
  if @relation is :below { (@other, @subject) } else { (@subject, @other) }
}

// The names are in the order that their cards are filed in, and the observations in the file's.
pub data Site { names: List<Name>, observations: List<Observation> }
  where observations.all(each => each.subject < names.size and each.other < names.size)

type Mistake =
  | not_an_observation
  | odd_character(code: Text)  // The line isn't an observation, and this may be why.
  | bad_name(Text)
  | twin(Name, Spelling)

fn Mistake.reason(self) -> Text {
  expected = "expected A above B, A below B, A same as B, or a layer by itself"
  match self {
    :not_an_observation => expected
    :odd_character(code) => "{expected}. The line has {code} in it"
    :bad_name(word) => {
      rule = "a name has at most {max_name_size} of A-Z a-z 0-9 . - _ /"
        + ", and must begin and end with a letter or a digit"

      cause = match lines.odd_code(word) {
        some(code) => "has {code} in it, and "
        none => ""
      }

      "\"{word}\" {cause}can't go on a card: {rule}"
    }
    :twin(name, first) => "\"{name}\" may be another spelling of \"{first.name}\""
      + ", which first appears on line {first.line}"
  }
}

type Entry = layer(Name) | observation(Name, Relation, Name)

// The relation that stands between the first word and the last.
fn relation_in(words: [Str]) -> Relation? {
  if words.size < 2 { return none }
  between = words[1..words.size - 1].join(" ")
  Relation.all.first_where(each => each.words == between)
}

// Returns none for a line that's blank or only a comment.
fn parse_entry(line: Line) -> Entry? {
  words = line.content.words().list()
  found = relation_in(words)
  if words.size > 1 and found is none and lines.odd_code(line.content) is some(code) {
    fail Mistake.odd_character(code)
  }

  // This searches more than `line.comment`. No layer's name has a #, so one inside a word, as in
  // `2#pit`, was probably meant to start a comment. Such a line is refused either way.
  if line.text.cut('#') is (_, some(rest)) { line.refuse_hidden_line(rest) }

  if words.is_empty() { return none }
  if words.size == 1 { return :layer(parse_name(words[0])) }

  relation = found else fail Mistake.not_an_observation
  :observation(parse_name(words[0]), relation, parse_name(words[words.size - 1]))
}

fn parse_name(word: Str) -> Name { Name.of(word) else fail Mistake.bad_name(word) }

// Pads each run of digits with zeros, so that 9 is filed before 10, and A9 before A10.
fn filing_key(name: Name) -> Text {
  var key = ""
  for run in name.bytes.chunks_by(c => c.is_digit()) {
    if run[0].is_digit() { key.add("0".repeat(max_name_size - run.size)) }
    key.add(run.utf8_lossy())
  }

  key
}

fn in_filing_order(names: [Name]) -> List<Name> {
  claim if has_no_twins(names) { has_no_twins(result) }

  names.map(name => (filing_key(name), name)).sorted().map(((_, name)) => name)
}

pub fn layers_by_name(names: [Name]) -> Map<Text, Layer> {
  var layers = Map<Text, Layer>()
  for layer, name in names { layers[name] = layer }
  layers
}

// What's been read so far. Each entry has its line, and each layer is in `names` once.
type Draft {
  entries: List<(Int, Entry)> = [],
  names: List<Name> = [],
  spellings: Spellings = Spellings(),
}
  claim has_no_twins(@names), every name in @names { @spellings.has_name_or_twin(name) }

fn Draft.add_name(edit self, name: Name, line: Int) {
  match @spellings.add(name, line) {
    :first => @names.push(name)
    :again(_) => {}
    :twin_of(first) => fail Mistake.twin(name, first)
  }
}

fn Draft.read(edit self, line: Line) {
  entry = parse_entry(line) else return
  match entry {
    :layer(name) => @add_name(name, line.number)
    :observation(subject, _, other) => {
      @add_name(subject, line.number)
      @add_name(other, line.number)
    }
  }

  @entries.push((line.number, entry))
}

pub fn Site.parse(text: Str) -> Site {
  // A name on a card stands for just one layer, and is only spelled one way.
  claim if succeeds { has_no_twins(result.names) }

  var draft = Draft {}
  lines.each_line(text, line => {
    draft.read(line) catch Mistake(mistake) { fail line.refusal(mistake.reason()) }
  })

  Draft { entries, names: unsorted, .. } = take draft
  names = in_filing_order(unsorted)
  layers = layers_by_name(names)
  var observations = List<Observation>()
  for (line, entry) in entries {
    if entry is :observation(subject, relation, other) {
      observations.push(Observation {
        line,
        subject: layers[subject],
        relation,
        other: layers[other],
      })
    }
  }

  Site { names, observations }
}

// The site's own spelling of a name.
pub fn Site.twin_of(self, word: Str) -> Name? {
  key = twin_key(word)
  @names.first_where(name => twin_key(name) == key)
}

// An observation as it was written.
pub fn Site.quote(self, observation: Observation) -> Text {
  Observation { line, subject, relation, other } = observation
  "line {line}: {@names[subject]} {relation.words} {@names[other]}"
}
