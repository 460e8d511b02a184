// A stamp as it's held in the controls, and in the address of Identify.
import ../../share/face_value
import ../../share/features { DesignName, Features, Paper, Watermark }
import ../../share/perforation { Gauge, Perforation }

// `design` and `face` are as they were typed, so this may be incomplete.
pub data Description {
  design: Text,
  face: Text,
  paper: Paper,
  watermark: Watermark,
  across: Int,
  down: Int,
}

pub fn Description.new(features: Features) -> Description {
  Features { design, value, paper, watermark, perforation } = features
  (across, down) = perforation.gauges()
  Description { design, face: face_value.label(value), paper, watermark, across, down }
}

// This is none while it's incomplete.
pub fn Description.features(self) -> Features? {
  Features {
    design: try DesignName.of(@design.trim()),
    value: try face_value.parse(@face),
    paper: @paper,
    watermark: @watermark,
    perforation: Perforation { across: Gauge.of(@across), down: Gauge.of(@down) },
  }
}

// The address of Identify, with this stamp filled in.
pub fn identify_link(features: Features) -> Href {
  Description { design, face, paper, watermark, across, down } = Description(features)
  "/identify?design={design}&face={face}&paper={paper.name}&watermark={watermark.name}&across={across}&down={down}"
}
