import ./specimens { specimen }

test "a design is the same however it's capitalized, accented, spaced or punctuated" {
  typed = each(
    "St. Brendan's Light",
    " st brendans  LIGHT ",
    "St Bréndan’s-Light",
    "St Bre\u{301}ndan's_Light",
    "St\u{a0}Bren\u{200d}dan's\u{200b} Ｌight",
  )
  expect design_key(typed) == "stbrendanslight"
}

test "letters and digits tell designs apart, in any script" {
  expect design_key("George V") != design_key("George VI")
  expect design_key("Regatta 1935") != design_key("Regatta 1953")
  expect design_key("灯台") != design_key("海鳥")
}

test "rare capitals and accents make no difference either" {
  (a, b) =
    each(("Ɫa", "ɫa"), ("ᏣᎳᎩ", "ꮳꮃꭹ"), ("Ba\u{1dc4}ta", "Bata"), ("T\u{fe20}s\u{fe21}ar", "Tsar"))
  expect design_key(a) == design_key(b)
}

test "a mark that makes another letter is part of the spelling" {
  (a, b) = each(("Йод", "Иод"), ("がき", "かき"), ("कि", "का"))
  expect design_key(a) != design_key(b)
}

fn all_chars() -> List<Char> {
  List.filled_by(0x110000, code => Char.of(code)).filter_map(it => it)
}

test "every letter has the key of its capital, and no space or punctuation has a key" {
  set_time_limit(2m)
  for char in all_chars() {
    kind = unicode.category(char).label[0]
    if kind is 'P' | 'Z' { expect design_key("a{char}b") == "ab" }
    if kind is 'L' | 'N' | 'S' {
      expect design_key("{char}") == design_key("{unicode.upper_char(char)}")
      expect design_key("{char}") == design_key("{unicode.lower_char(char)}")
    }
  }
}

test "a name needs a letter or a digit, and a mark by itself is neither" {
  expect checked_fingerprint(specimen(design: each("7", "灯", "कि"))) succeeds
  expect checked_fingerprint(specimen(design: each("?!", "\u{20dd}", "\u{93f}"))) fails _
}

test "a fingerprint loses nothing but the design's spelling" (features: Features) {
  expect Fingerprint(features).named(features.design) == features
}
