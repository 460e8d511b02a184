// Catalog numbers, such as 12 and 12a.

pub type Main = Int where it >= 1

// This counts letters, so a is 1, z is 26 and aa is 27. The first stamp under a main number is 0.
pub type Variety = Int where it >= 0

pub data Number { main: Main, variety: Variety = 0 }

// Numbers sort by this, and the server's tables are keyed by it.
pub fn Number.position(self) -> (Int, Int) { (@main, @variety) }

pub fn Number.label(self) -> Text { "{@main}{letters(@variety)}" }

fn letters(variety: Variety) -> Text {
  var written = "", left: Int = variety
  while left > 0 {
    written = "{Char('a' + u8((left - 1) % 26))}{written}"
    left = (left - 1) / 26
  }

  written
}

// Reads a number as someone would type it, in either case.
pub fn Number.parse(typed: Str) -> Number? {
  var main = 0, variety = 0
  for byte in typed.trim().lower_ascii().bytes {
    match byte {
      '0'..='9' if variety == 0 => main = try main.checked_mul(10)?.checked_add(Int(byte - '0'))
      'a'..='z' => variety = try variety.checked_mul(26)?.checked_add(Int(byte - 'a') + 1)
      else => return none
    }
  }

  Number { main: try Main.of(main), variety: try Variety.of(variety) }
}
