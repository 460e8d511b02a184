// The five features by which a stamp is described, and how each one is written.
import ./face_value
import ./face_value { Cents }
import ./names
import ./perforation { Perforation }

pub type DesignName = Text
  where not it.is_blank() and it.char_count() <= 60, "Name the design, in up to 60 characters."

pub table Paper | label: Str | hint: Str {
  wove          | "Wove"     | "Even all over when it's held to the light"
  laid          | "Laid"     | "Shows fine parallel lines against the light"
  chalky        | "Chalky"   | "Coated, with a smooth, bright face"
  granite       | "Granite"  | "Has tiny colored fibers in it"
  pelure        | "Pelure"   | "So thin that the design shows on the back"
  toned         | "Toned"    | "Buff or cream all the way through"
}

pub table Watermark | label: Str {
  unmarked          | "None"
  crown             | "Crown"
  crown_inverted    | "Crown inverted"
  crown_sideways    | "Crown sideways"
  anchor            | "Anchor"
  anchor_inverted   | "Anchor inverted"
  star              | "Star"
  shell             | "Shell"
}

pub data Features {
  design: DesignName,
  value: Cents,
  paper: Paper,
  watermark: Watermark,
  perforation: Perforation,
}

// What collectors call the stamp, as in "5c Frigatebird".
pub fn Features.title(self) -> Text { "{face_value.label(@value)} {names.shown(@design)}" }

// What tells it from its varieties, as in "Laid paper, crown, perf 14".
pub fn Features.particulars(self) -> Text {
  mark: Text = if @watermark is :unmarked { "no watermark" } else { @watermark.label.lower_ascii() }
  prefix = if @perforation.across is none { "" } else { "perf " }
  "{@paper.label} paper, {mark}, {prefix}{@perforation.label().lower_ascii()}"
}

pub table Feature | label: Str {
  design          | "Design"
  value           | "Face value"
  paper           | "Paper"
  watermark       | "Watermark"
  perforation     | "Perforation"
}

pub fn Features.describe(self, feature: Feature) -> Text {
  match feature {
    :design => names.shown(@design)
    :value => face_value.label(@value)
    :paper => @paper.label
    :watermark => @watermark.label
    :perforation => @perforation.label()
  }
}
