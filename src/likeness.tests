expect edit_distance("kitten", "sitting") == 3 and edit_distance("", "abc") == 3

test "a slip or an added word leaves a design similar" {
  expect are_similar(
    "frigatebird",
    each("frigatebrid", "frigatbird", "greatfrigatebird", "frigate"),
  )
}

test "short or unrelated names aren't similar" {
  (a, b) = each(("frigatebird", "tropicbird"), ("ark", "shark"), ("map", "cod"))
  expect not are_similar(a, b)
}
