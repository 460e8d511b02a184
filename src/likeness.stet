// How close one stamp is to another. This only orders what people are shown, and never decides a
// number.
import unicode
import ../share/features { Feature }
import ./identity { design_key, Fingerprint }

pub fn differences(a: Fingerprint, b: Fingerprint) -> List<Feature> {
  // Nobody is shown "no differences" for another stamp, or a difference for the same one.
  claim result.is_empty() == (a == b)

  // A feature is named exactly when it differs.
  claim result.has(:design) == (a.design_key != b.design_key)
  claim result.has(:value) == (a.value != b.value)
  claim result.has(:paper) == (a.paper != b.paper)
  claim result.has(:watermark) == (a.watermark != b.watermark)
  claim result.has(:perforation) == (a.perforation != b.perforation)

  var found = List<Feature>()
  if a.design_key != b.design_key { found.push(:design) }
  if a.value != b.value { found.push(:value) }
  if a.paper != b.paper { found.push(:paper) }
  if a.watermark != b.watermark { found.push(:watermark) }
  if a.perforation != b.perforation { found.push(:perforation) }
  found
}

// Whether one design's key may be a misspelling of another's, or a longer way of saying it.
pub fn are_similar(a: Str, b: Str) -> Bool {
  shorter = min(a.char_count(), b.char_count())
  (shorter >= 4 and (a.contains(b) or b.contains(a))) or edit_distance(a, b) <= min(shorter / 3, 2)
}

// A name's key with the word "and" left out, so that "Sea and Sky" has that of "Sea & Sky". It
// takes the name, since a key doesn't say where its words end.
pub fn key_without_and(name: Str) -> Text {
  var kept = "", word = ""

  // The added space ends the last word.
  for char in "{unicode.nfkc(name)} ".chars {
    // A character that can't be seen, such as a soft hyphen in "Island", doesn't end one.
    if unicode.is_default_ignorable(char) { continue }
    if unicode.is_word_char(char) {
      word.push_char(char)
    } else {
      if not word.equals_no_case_ascii("and") { kept.add(word) }
      kept.push_char(char)
      word.clear()
    }
  }

  design_key(kept)
}

// The fewest characters to add, remove or replace to turn `a` into `b`.
fn edit_distance(a: Str, b: Str) -> Int {
  // `previous[n]` is the distance from what has been read of `a` to the first n characters of `b`.
  var previous = List.filled_by(b.char_count() + 1, n => Int(n))
  for from in a.chars {
    var current: List<Int> = [previous[0] + 1]
    for to in b.chars {
      n = current.size
      replacing = previous[n - 1] + (if from == to { 0 } else { 1 })
      current.push(min(replacing, min(previous[n], current[n - 1]) + 1))
    }

    previous = current
  }

  previous[previous.size - 1]
}

// A key that sorts the closest stamp first. The design matters most, then the value, then how many
// features differ, and last how far apart the holes and the values are.
pub fn distance(
  find: Fingerprint,
  other: Fingerprint,
  has_similar_design: Bool,
) -> (Int, Bool, Int, Int, Int) {
  design_gap = if find.design_key == other.design_key {
    0
  } else if has_similar_design {
    1
  } else {
    2
  }

  (ours, theirs) = (find.perforation.gauges(), other.perforation.gauges())
  hole_gap = gap(ours.0, theirs.0) + gap(ours.1, theirs.1)
  value_gap = gap(find.value, other.value)
  (design_gap, value_gap > 0, differences(find, other).size, hole_gap, value_gap)
}

fn gap(a: Int, b: Int) -> Int { (a - b).abs() }
