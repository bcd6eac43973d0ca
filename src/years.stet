// Years as the evidence writes them, with up to six digits and no year 0.

// 1 BC is kept as 0, 2 BC as -1 and so on, so that years can simply be subtracted.
pub const first_year = -999_998
pub const last_year = 999_999

pub type Year = Int where first_year <= it <= last_year

fn parse_number(word: Str) -> Int? {
  if word.size > 6 or word.starts_with("0") { return none }
  Int(try word.parse_digits(10))
}

pub fn parse(words: [Str]) -> Year? {
  match words {
    [number] => Year(try parse_number(number))
    [number, "BC"] => Year(1 - try parse_number(number))
    else => none
  }
}

pub fn format(year: Year) -> Text {
  if year > 0 { "{year}" } else { "{1 - year} BC" }
}
