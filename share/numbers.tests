test "letters run from a to z, and then from aa" {
  labels = [0, 1, 2, 26, 27, 52, 53, 702, 703].map(variety => Number { main: 12, variety }.label())
  expect labels == ["12", "12a", "12b", "12z", "12aa", "12az", "12ba", "12zz", "12aaa"]
}

test "a label leads back to its own number, so no two numbers share one" (number: Number) {
  expect Number.parse(number.label()) == number
}

test "a typed number may have capitals and spaces round it" {
  expect Number.parse(" 7B ") == Number { main: 7, variety: 2 }
}

test "only a main number, with or without letters, is read as a number" {
  expect Number.parse(each("", "0", "a", "a1", "1a1", "-1", "1 a", "1é", "99999999999999999999"))
    is none
}
