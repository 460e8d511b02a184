// When two descriptions are of the same design, the same issue or the very same stamp.
import calls
import text_search
import unicode
import ../share/face_value { Cents }
import ../share/features { DesignName, Features, Paper, Watermark }
import ../share/perforation { Perforation }

// A design's name without its capitals, accents, spaces and punctuation. Without this, "Frigate
// bird" would earn a permanent number of its own beside "Frigatebird".
//
// Keys are saved, so no name's key may change. identity.tests pins them down.
pub fn design_key(name: Str) -> Text {
  var key = ""
  for char in text_search.fold(unicode.nfkc(name)).chars {
    // `fold` leaves the capitals of rarer letters, such as Ɫ.
    if is_significant(char) { key.push_char(unicode.fold_char(char)) }
  }

  key
}

fn is_significant(char: Char) -> Bool {
  unicode.is_word_char(char) and not unicode.is_default_ignorable(char) and not is_rare_accent(char)
}

// `fold` removes only the usual ones. Other marks, such as Hindi's vowel signs, are spelling.
fn is_rare_accent(char: Char) -> Bool {
  Int(char) is 0x483..=0x489 | 0x1ab0..=0x1aff | 0x1dc0..=0x1dff | 0x20d0..=0x20ff | 0xfe20..=0xfe2f
}

pub fn has_letter_or_digit(key: Str) -> Bool {
  key.chars.any(char => unicode.mark_category(char) is none)
}

// A stamp's features, with its design's key in place of anyone's spelling. Two descriptions are of
// the same stamp if their fingerprints are equal.
pub data Fingerprint {
  design_key: Text,
  value: Cents,
  paper: Paper,
  watermark: Watermark,
  perforation: Perforation,
}

pub fn Fingerprint.new(features: Features) -> Fingerprint {
  Features { design, value, paper, watermark, perforation } = features
  Fingerprint { design_key: design_key(design), value, paper, watermark, perforation }
}

// For a description that a caller has sent. A name such as "?" would have nothing left in its key.
pub fn checked_fingerprint(features: Features) -> Fingerprint {
  claim if succeeds { result.named(features.design) == features }
  claim if succeeds {
    result.design_key == design_key(features.design) and has_letter_or_digit(result.design_key)
  }

  fingerprint = Fingerprint(features)
  if not has_letter_or_digit(fingerprint.design_key) {
    fail calls.invalid("Name the design in words.")
  }

  fingerprint
}

pub fn Fingerprint.named(self, design: DesignName) -> Features {
  Features {
    design,
    value: @value,
    paper: @paper,
    watermark: @watermark,
    perforation: @perforation,
  }
}

// A design at one face value. Each issue has a main number.
pub type Issue = (Text, Int)

pub fn Fingerprint.issue(self) -> Issue { (@design_key, @value) }

// A fingerprint in a form that an index can hold.
pub type IndexKey = (Text, Int, Int, Int, Int, Int)

pub fn Fingerprint.index_key(self) -> IndexKey {
  (across, down) = @perforation.gauges()
  (@design_key, @value, Int(@paper), Int(@watermark), across, down)
}

// The code and the rules both go by these keys, so only this would notice a feature left out of
// one.
pub proof fn every_feature_counts(a: Fingerprint, b: Fingerprint) {
  claim (a.issue() == b.issue()) == (a.design_key == b.design_key and a.value == b.value)
  claim (a.index_key() == b.index_key()) == (a == b)
}
