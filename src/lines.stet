// The line ends, spacing and comments of the files that the registrar writes.
import printf

const spaces = ascii_set(" \t\x0c")  // These are what `words` splits a line at.

// `content` is the part of `text` before `comment`. Lines are numbered from 1.
pub data Line { number: Int, text: Str, content: Str, comment: Str }

pub data BadLine { line: Int, reason: Text }

pub fn BadLine.message(self) -> Text { "line {@line}: {printf.replace_control_chars(@reason)}" }

pub fn Line.refusal(self, take reason: Text) -> BadLine { BadLine { line: @number, reason } }

// Passes on every line, even a blank one, up to the first that's bad. A number written with # is
// refused here, since it comes before any other mistake in both files. A hidden line has another
// place in each file's order, so it's for `read` to call `refuse_hidden_line`.
pub fn each_line(file: Str, read: fn(Line) fails BadLine) {
  for index, text in with_plain_ends(file).lines() {
    (content, comment) = cut_comment(text)
    line = Line { number: index + 1, text, content, comment }
    line.refuse_number_as_comment()
    read(line)
  }
}

// A lone CR ends a line too, or a comment would hide the lines after it.
fn with_plain_ends(text: Str) -> Text { text.replace("\r\n", "\n").replace("\r", "\n") }

// Splits a line before its first word that begins with #.
fn cut_comment(line: Str) -> (Str, Str) {
  for at, c in line.bytes {
    if c == '#' and (at == 0 or spaces.has(line[at - 1])) { return (line[..at], line[at..]) }
  }

  (line, "")
}

// There's no telling whether a word like #12 was meant as a number.
fn Line.refuse_number_as_comment(self) {
  if @comment.get(1) is some(c) and c.is_digit() and @comment.words().first() is some(word) {
    fail @refusal(
      "\"{word}\" could be a number or a comment. Drop the #, or put a space after it for a comment"
    )
  }
}

// `comment` is the part of the line to search, from where a comment may have been meant to start.
pub fn Line.refuse_hidden_line(self, comment: Str) {
  if hides_a_line(comment) {
    fail @refusal("the comment goes on past a line break that isn't LF or CR")
  }
}

// Editors may show Unicode's other line breaks as the end of a line, but the old writer doesn't
// stop at them. So there's no telling whether what follows one was meant as part of the comment.
fn hides_a_line(comment: Str) -> Bool {
  var is_in_comment = true
  for c in comment.chars {
    match c {
      '\x0b' | '\x0c' | '\u{85}' | '\u{2028}' | '\u{2029}' => is_in_comment = false
      '#' => is_in_comment = true
      else => if not is_in_comment and not c.is_space() { return true }
    }
  }

  false
}

pub fn code_of(c: Char) -> Text { "U+{Int(c).hex(4).upper_ascii()}" }

// The code of the first character outside ASCII, which may be invisible or look just like a letter.
pub fn odd_code(text: Str) -> Text? { code_of(try text.chars.first_where(each => Int(each) > 127)) }
