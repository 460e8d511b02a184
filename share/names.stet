// How a design's or a person's name is put on a page. It's saved as it was typed, so it may have
// invisible characters that would turn it round, or reorder the words beside it.

// For a name among other text. One that reads from right to left is set apart, as in a <bdi>.
pub fn shown(name: Str) -> Text {
  text = plain(name)
  if text.chars.any(may_run_leftward) { "\u{2068}{text}\u{2069}" } else { text }
}

// For a name that's alone in a field or a <bdi>.
pub fn plain(name: Str) -> Text {
  var kept = ""
  for char in name.chars {
    if is_direction_control(char) { continue }
    kept.push_char(if is_break(char) { ' ' } else { char })
  }

  kept
}

// The three marks are here too, since a name with one before each letter can also read backward.
fn is_direction_control(char: Char) -> Bool {
  Int(char) is 0x61c | 0x200e | 0x200f | 0x202a..=0x202e | 0x2066..=0x2069
}

// The end of a line or a paragraph would also end whatever sets a name apart.
fn is_break(char: Char) -> Bool {
  Int(char) is 0x9..=0xd | 0x1c..=0x1f | 0x85 | 0x2028 | 0x2029
}

// The blocks that Unicode keeps for such scripts, and for their digits.
fn may_run_leftward(char: Char) -> Bool {
  Int(char) is 0x590..=0x8ff | 0xfb1d..=0xfdff | 0xfe70..=0xfeff | 0x10800..=0x10fff
    | 0x1e800..=0x1efff
}
