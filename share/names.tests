test shown {
  "Pokémon 💩"                         => "Pokémon 💩"
  "\u{202e}dribetagirF"                => "dribetagirF"
  "Bo\u{2069}\u{202e}"                 => "Bo"
  "Bo\nTan"                            => "Bo Tan"
  "\u{202e}"                           => ""
  "שרה!"                               => "\u{2068}שרה!\u{2069}"
  "\u{2069}שרה\u{2029}לוי"             => "\u{2068}שרה לוי\u{2069}"
  "\u{200f}n\u{200f}r\u{61c}e\u{61c}T" => "nreT"
  "١٩٥٣"                               => "\u{2068}١٩٥٣\u{2069}"
  "علی\u{200c}رضا"                     => "\u{2068}علی\u{200c}رضا\u{2069}"
}

test "direction controls are dropped, breaks become spaces, and the rest of Unicode is kept" {
  var dropped = List<Text>(), spaced = List<Text>()
  for code in 0..=0x10ffff {
    char = Char.of(code) else continue
    written = plain("a{char}b")
    if written == "a{char}b" { continue }
    expect written == "ab" or written == "a b"
    if written == "ab" { dropped.push(code.hex(4)) } else { spaced.push(code.hex(4)) }
  }

  expect dropped.join(" ") == "061c 200e 200f 202a 202b 202c 202d 202e 2066 2067 2068 2069"
  expect spaced.join(" ") == "0009 000a 000b 000c 000d 001c 001d 001e 001f 0085 2028 2029"
}
