// The price that's printed on a stamp, in the island's dollars and cents.

pub type Cents = Int where 1 <= it <= 99_999

pub fn label(cents: Cents) -> Text {
  if cents < 100 { return "{cents}c" }
  if cents % 100 == 0 { "${cents / 100}" } else { "${cents / 100}.{(cents % 100).zero_pad(2)}" }
}

// Reads a value such as 5c or $2.50. It needs its unit, since a bare 5 could be either.
pub fn parse(typed: Str) -> Cents? {
  var text = ""
  for word in typed.replace("¢", "c").lower_ascii().split(' ') {
    if word.is_empty() { continue }

    // "$2 50" isn't $250.
    if text.bytes.last()?.is_digit() == true and word[0].is_digit() { return none }
    text.add(word)
  }

  if text.strip_suffix("c") is some(digits) { return Cents.of(try digits.parse_digits(10)) }
  (whole, fraction) = (try text.strip_prefix("$")).cut('.')
  hundredths = fraction else "00"
  if hundredths.size != 2 { return none }
  Cents.of(try "{whole}{hundredths}".parse_digits(10))
}
