import ./helpers/specimens { all_chars }

expect edit_distance("kitten", "sitting") == 3 and edit_distance("", "abc") == 3

test "a slip or an added word leaves a design similar" {
  expect are_similar(
    "frigatebird",
    each("frigatebrid", "frigatbird", "greatfrigatebird", "frigate"),
  )
}

test "short or unrelated names aren't similar" {
  (a, b) = each(("frigatebird", "tropicbird"), ("ark", "shark"), ("map", "cod"))
  expect not are_similar(a, b)
}

// This is the definition, tried every way. Keep it apart from edit_distance.
fn plain_distance(a: [Char], b: [Char]) -> Int {
  if a.is_empty() or b.is_empty() { return a.size + b.size }
  if a[0] == b[0] { return plain_distance(a[1..], b[1..]) }
  1 + min(plain_distance(a[1..], b[1..]), min(plain_distance(a[1..], b), plain_distance(a, b[1..])))
}

type Word = List<Letter> where it.size <= 6

table Letter | char: Char {
  a          | 'a'
  b          | 'b'
  zhe        | 'ж'
}

test "the distance between two names is the fewest edits" (a: Word, b: Word) {
  (ours, theirs) = (a.map(it => it.char), b.map(it => it.char))
  expect edit_distance(ours.map(it => "{it}").join(""), theirs.map(it => "{it}").join(""))
    == plain_distance(ours, theirs)
}

test "a name of three characters may have one slip, and one of six or more may have two" {
  (a, b, expected) = each(
    ("ox", "ax", false),
    ("cod", "cot", true),
    ("conch", "couch", true),
    ("conch", "cough", false),
    ("turtle", "tirtke", true),
    ("turtle", "tirtko", false),
    ("frigatebird", "frogatebard", true),
    ("frigatebird", "frogotebard", false),
    ("tern", "arctictern", true),
    ("灯台", "灯火", false),
  )
  expect are_similar(a, b) == expected and are_similar(b, a) == expected
}

test key_without_and {
  "Sea & Sky"                => "seasky"
  "Sea AND Sky"              => "seasky"
  "Sea-aNd-Sky"              => "seasky"
  "Sea\u{a0}ａｎｄ_Sky"      => "seasky"
  "And Sea and and Sky, and" => "seasky"
  "Sea &and& Sky"            => "seasky"
  "Sea and\u{200b} Sky"      => "seasky"
  "SeaandSky"                => "seaandsky"
  "Sea an d Sky"             => "seaandsky"
  "Island Sky"               => "islandsky"
  "Isl\u{ad}and Sky"         => "islandsky"
  "Andes Sand"               => "andessand"
  "Ölând Çand"               => "olandcand"
  "1and 2"                   => "1and2"
}

test "a name with no \"and\" in it keeps its key" (name: Text) {
  if not design_key(name).contains("and") { expect key_without_and(name) == design_key(name) }
}

test "leaving out \"and\" keeps the key of every single character" {
  set_time_limit(2m)
  for char in all_chars() { expect key_without_and("{char}") == design_key("{char}") }
}
