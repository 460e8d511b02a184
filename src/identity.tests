import codec
import sha256
import ./helpers/specimens { all_chars, specimen }

test "a design is the same however it's capitalized, accented, spaced or punctuated" {
  typed = each(
    "St. Brendan's Light",
    " st brendans  LIGHT ",
    "St Bréndan’s-Light",
    "St Bre\u{301}ndan's_Light",
    "St\u{a0}Bren\u{200d}dan's\u{200b} Ｌight",
  )
  expect design_key(typed) == "stbrendanslight"
}

test "letters and digits tell designs apart, in any script" {
  expect design_key("George V") != design_key("George VI")
  expect design_key("Regatta 1935") != design_key("Regatta 1953")
  expect design_key("灯台") != design_key("海鳥")
}

test "rare capitals and accents don't tell designs apart" {
  (a, b) =
    each(("Ɫa", "ɫa"), ("ᏣᎳᎩ", "ꮳꮃꭹ"), ("Ba\u{1dc4}ta", "Bata"), ("T\u{fe20}s\u{fe21}ar", "Tsar"))
  expect design_key(a) == design_key(b)
}

test "a mark that makes another letter is part of the spelling" {
  (a, b) = each(("Йод", "Иод"), ("がき", "かき"), ("कि", "का"))
  expect design_key(a) != design_key(b)
}

test "every letter has the key of its capital, and no space or punctuation has a key" {
  set_time_limit(2m)
  for char in all_chars() {
    kind = unicode.category(char).label[0]
    if kind is 'P' | 'Z' { expect design_key("a{char}b") == "ab" }
    if kind is 'L' | 'N' | 'S' {
      expect design_key("{char}") == design_key("{unicode.upper_char(char)}")
      expect design_key("{char}") == design_key("{unicode.lower_char(char)}")
    }
  }
}

test "a name needs a letter or a digit, and a mark by itself is neither" {
  expect checked_fingerprint(specimen(design: each("7", "灯", "कि"))) succeeds
  expect checked_fingerprint(specimen(design: each("?!", "\u{20dd}", "\u{93f}"))) fails _
}

test "a fingerprint loses nothing but the design's spelling" (features: Features) {
  expect Fingerprint(features).named(features.design) == features
}

// ## Keys are saved
// If a change to the code or a newer Stet makes one of these fail, don't just bring it up to date.
// A name would get another key than the one that's saved for it, so its rows need migrating.

// This is written apart from design_key, and has to stay so.
fn plain_key(ascii: Str) -> Text {
  var key = ""
  for char in ascii.lower_ascii().chars {
    if char is 'a'..='z' | '0'..='9' { key.push_char(char) }
  }

  key
}

type Ascii = u8 where it < 128

test "an ASCII name's key is its letters and digits, in lower case" (codes: [Ascii; 60]) {
  name = codes.map(code => "{Char(code)}").join("")
  expect design_key(name) == plain_key(name)
}

test "no word is dropped, shortened, spelled out or moved" {
  name = each(
    "Sea & Sky",
    "Sea and Sky",
    "The Harbour of St. Orrin",
    "A Harbor at Saint Orrin",
    "An Island's Boobies (2nd issue)",
    "Mt. Mercy + Ft. Orrin, No. 007",
    "George VI, 1937-1952",
    "Twenty-one Terns, 50% off @ $1",
    "Llanfairpwllgwyngyllgogerychwyrndrobwllllantysiliogogogoch 2",
  )
  expect design_key(name) == plain_key(name)
}

test "a character adds the same to a key, whatever is beside it" (name: Text) {
  pieces = unicode.nfkc(name).chars.list().map(char => design_key("{char}"))
  expect design_key(name) == pieces.join("")
}

test design_key {
  "Sea & Sky"        => "seasky"
  "Straße"           => "strasse"
  "Œuvre d’Ørsted"   => "oeuvredorsted"
  "Łódź"             => "lodz"
  "İzmir Işığı"      => "izmirisigi"
  "Hawaiʻi"          => "hawaii"
  "Việt Nam"         => "vietnam"
  "Οδός"             => "οδοσ"
  "№ ½"              => "no12"
  "Henry Ⅷ"          => "henryviii"
  "Ɫa"               => "ɫa"
  "か\u{3099}き"     => "がき"
  "\u{1112}\u{1161}" => "하"
  "Tern 🐦"          => "tern"
}

test "every character has the key that it has always had" {
  set_time_limit(2m)
  var digest = sha256.Sha256()
  for char in all_chars() { digest.add("{design_key("{char}")}\n") }

  expect codec.hex(digest.digest())
    == "049e469d85748892cc035f8cd4153032a8375c5f47faa849e8d819482359adf6"
}
