// The line ends, spacing and comments of the files that the registrar writes.
import printf

const spaces = ascii_set(" \t\x0c")  // These are what `words` splits a line at.

// A lone CR ends a line too, or a comment would hide the lines after it.
pub fn with_plain_ends(text: Str) -> Text { text.replace("\r\n", "\n").replace("\r", "\n") }

// Splits a line before its first word that begins with #.
pub fn cut_comment(line: Str) -> (Str, Str) {
  for at, c in line.bytes {
    if c == '#' and (at == 0 or spaces.has(line[at - 1])) { return (line[..at], line[at..]) }
  }

  (line, "")
}

// The comment's first word, if that's like #12. There's no telling whether it was meant as a
// number.
pub fn number_at_start(comment: Str) -> Str? {
  if comment.get(1) is some(c) and c.is_digit() { comment.words().first() } else { none }
}

pub fn number_message(word: Str) -> Text {
  "\"{printf.replace_control_chars(word)}\" could be a number or a comment."
    + " Drop the #, or put a space after it for a comment"
}

// Editors may show Unicode's other line breaks as the end of a line, but the old writer doesn't
// stop at them. So there's no telling whether what follows one was meant as part of the comment.
pub fn hides_a_line(comment: Str) -> Bool {
  var is_in_comment = true
  for c in comment.chars {
    match c {
      '\x0b' | '\x0c' | '\u{85}' | '\u{2028}' | '\u{2029}' => is_in_comment = false
      '#' => is_in_comment = true
      else => if not is_in_comment and not c.is_space() { return true }
    }
  }

  false
}

pub fn code_of(c: Char) -> Text { "U+{Int(c).hex(4).upper_ascii()}" }

// The code of the first character outside ASCII, which may be invisible or look just like a letter.
pub fn odd_code(text: Str) -> Text? { code_of(try text.chars.first_where(each => Int(each) > 127)) }
