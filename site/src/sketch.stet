// Draws a stamp from its features, as it would lie on a collector's black card.
import icons { Icon }
import ../../share/face_value
import ../../share/features { Features, Watermark }
import ../../share/names
import ../../share/perforation { Gauge, Perforation }
import ./motifs { picture_for }

pub view Front(features: Features) {
  <div
    class="stamp paper-{features.paper.name}"
    role="img"
    aria-label="A sketch of the {features.title()}"
  >
    <div class="print" style.color="oklch(0.44 0.11 {ink_hue(features.value)})">
      <span class="country">"Saint Orrin"</span>
      <span class="vignette"><Icon name={picture_for(features.design)} class="motif"/></span>
      <span class="caption">{names.shown(features.design)}</span>
      <span class="value">{face_value.label(features.value)}</span>
    </div>
    <Holes perforation={features.perforation}/>
  </div>
}

pub view Back(features: Features) {
  <div
    class="stamp paper-{features.paper.name}"
    role="img"
    aria-label="Its back. Watermark: {features.watermark.label}"
  >
    <WatermarkIcon watermark={features.watermark} class="in-paper"/>
    <Holes perforation={features.perforation}/>
  </div>
}

pub view BothSides(features: Features) {
  <div class="mount both-sides"><Front features={features}/><Back features={features}/></div>
}

pub view Thumbnail(features: Features) {
  <div class="mount thumbnail"><Front features={features}/></div>
}

pub view WatermarkIcon(watermark: Watermark, ...span) {
  <span class="watermark mark-{watermark.name}" ...>
    if emblem(watermark) is some(drawing) { <Icon name={drawing} class="emblem"/> }
  </span>
}

table emblem(watermark: Watermark) -> icons.Drawing? {
  :unmarked                                    => none
  :crown or :crown_inverted or :crown_sideways => icons.crown
  :anchor or :anchor_inverted                  => icons.anchor
  :star                                        => icons.star
  :shell                                       => icons.shell
}

// As in a real series, each value has its own ink.
fn ink_hue(cents: Int) -> Int { cents * 149 % 359 }

// Each edge is a dotted line in the card's color. The stamp is 22 mm by 27, at five units to the
// mm.
view Holes(perforation: Perforation) {
  <svg class="holes" viewBox="0 0 110 135" aria-hidden="true">
    if perforation.across is some(gauge) {
      <path class="across" d="M0 0H110M0 135H110" stroke-dasharray="0 {pitch(gauge)}"/>
    }
    if perforation.down is some(gauge) {
      <path class="down" d="M0 0V135M110 0V135" stroke-dasharray="0 {pitch(gauge)}"/>
    }
  </svg>
}

// There are 100 units in 2 cm, and a gauge counts half holes.
fn pitch(gauge: Gauge) -> F64 { 200.0 / F64(gauge) }
