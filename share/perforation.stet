// The spacing of the holes along a stamp's edges.

// Collectors count the holes in 2 cm, to the nearest half. This counts those halves, so 29 is 14½.
pub type Gauge = Int where min_gauge <= it <= max_gauge
pub const min_gauge = 14
pub const max_gauge = 36

// An edge that has no holes is none.
pub data Perforation { across: Gauge?, down: Gauge? }

// For sorting and comparing, an edge with no holes counts as 0.
pub fn Perforation.gauges(self) -> (Int, Int) { (@across else 0, @down else 0) }

pub fn gauge_label(gauge: Gauge?) -> Text {
  halves = gauge else return "imperf"
  if halves % 2 == 0 { "{halves / 2}" } else { "{halves / 2}½" }
}

// As in a printed catalog, the top comes first, and one figure stands for both if they agree.
pub fn Perforation.label(self) -> Text {
  if @across != @down { return "{gauge_label(@across)} × {gauge_label(@down)}" }
  if @across is none { "Imperforate" } else { gauge_label(@across) }
}

expect Perforation { across: 28, down: 28 }.label() == "14"
expect Perforation { across: 25, down: 28 }.label() == "12½ × 14"
expect Perforation { across: none, down: 28 }.label() == "imperf × 14"
expect Perforation { across: none, down: none }.label() == "Imperforate"
