// Stamps, numbers and characters for the tests to use.
import ../../share/face_value { Cents }
import ../../share/features { DesignName, Features, Paper, Watermark }
import ../../share/numbers { Number }
import ../../share/perforation { Gauge, Perforation }

// The 5c Frigatebird on wove paper, with a crown, perforated 14, but for what's passed.
pub fn specimen(
  design: DesignName = "Frigatebird",
  value: Cents = 5,
  paper: Paper = :wove,
  watermark: Watermark = :crown,
  across: Gauge? = 28,
  down: Gauge? = 28,
) -> Features {
  Features { design, value, paper, watermark, perforation: Perforation { across, down } }
}

pub const laid = specimen(paper: :laid)
pub const toned = specimen(paper: :toned)
pub const misspelled = specimen(design: "Frigatbird", paper: :toned)

pub fn numbered(label: Str) -> Number { Number.parse(label) else panic("not a number") }

pub fn all_chars() -> List<Char> {
  List.filled_by(0x110000, code => Char.of(code)).filter_map(it => it)
}
