// Reads either kind of file for a test, and has the messages that several test files expect.
// They're typed out here, and not taken from the real code.
import ./evidence { Clue }
import ./site { Site }

pub type Reader = observations | evidence

// Reads evidence about the layers 1, 007, A1, find and not.
pub fn read_clues(text: Str) -> List<Clue> {
  evidence.parse(text, Site.parse("1 above 007\nA1\nfind\nnot"))
}

pub type Contents = site(Site) | clues(List<Clue>)

pub fn contents(reader: Reader, text: Str) -> Contents {
  match reader {
    :observations => :site(Site.parse(text))
    :evidence => :clues(read_clues(text))
  }
}

// What's said of the first bad line, or none if the text is read.
pub fn complaint(reader: Reader, text: Str) -> Text? {
  _ = contents(reader, text) catch e { return e.message() }
  none
}

pub fn no_form_message(reader: Reader, line: Int) -> Text {
  match reader {
    :observations => "line {line}: expected A above B, A below B, A same as B, or a layer by itself"
    :evidence => "line {line}: expected find NAME in LAYER [made YEAR [to YEAR]] [intrusive]"
      + ", LAYER not before YEAR, or LAYER not after YEAR"
      + ". A year is one to six digits, the first not 0, and then BC if it's BC"
  }
}

pub fn number_message(line: Int, word: Str) -> Text {
  "line {line}: \"{word}\" could be a number or a comment."
    + " Drop the #, or put a space after it for a comment"
}

pub fn hidden_line_message(line: Int) -> Text {
  "line {line}: the comment goes on past a line break that isn't LF or CR"
}
