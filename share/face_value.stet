// The price that's printed on a stamp, in the island's dollars and cents.

pub type Cents = Int where 1 <= it <= 99_999

pub fn label(cents: Cents) -> Text {
  if cents < 100 { return "{cents}c" }
  if cents % 100 == 0 { "${cents / 100}" } else { "${cents / 100}.{(cents % 100).zero_pad(2)}" }
}

expect label(99) == "99c" and label(100) == "$1" and label(205) == "$2.05"
