expect label(99) == "99c" and label(100) == "$1" and label(205) == "$2.05"

test "a value's label reads back as that value" (cents: Cents) {
  expect parse(label(cents)) == cents
}

test "a value is the same however it's written" {
  expect parse(each("50c", " 50 C", "50¢", "$0.50", "$.50")) == 50
  expect parse(each("100c", "$1", "$1.00")) == 100
}

test "a value that's unclear or out of range is refused" {
  expect parse(each("", "5", "c", "$", "0c", "-5c", "$1.5", "$1.505", "$5c", "1.5c", "$1000"))
    is none
}

test "a space doesn't join two numbers into one" { expect parse(each("$2 50", "1 5c")) is none }

test "spaces leave a value as it is, unless they split its digits" (cents: Cents, place: u8) {
  written = label(cents)
  at = Int(place) % (written.size + 1)
  splits_digits = 0 < at < written.size and written[at - 1].is_digit() and written[at].is_digit()
  expected: Cents? = if splits_digits { none } else { cents }
  expect parse("{written[..at]}{each(" ", "  ")}{written[at..]}") == expected
}
