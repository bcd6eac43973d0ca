fn read(text: Str) -> Year? { parse(text.words().list()) }

test read {
  "1"         => 1
  "1 BC"      => 0
  "55 BC"     => -54
  "999999"    => last_year
  "999999 BC" => first_year
}

test "nothing else is a year" {
  number = each("", "0", "01", "1000000", "-5", "+5", "1_0", "1,000", "1.5", "5BC", "５", "1 2")
  expect read(number) is none and read("{number} BC") is none
}

expect read(each("5 bc", "5 AD", "BC 5", "5 BC BC")) is none

test "a year is read back as it's written" (year: Year) { expect read(format(year)) == year }
