// The ways in which several screens show an entry.
import ../../share/features { Feature, Features }
import ../../share/numbers { Number }
import ../../src/catalog { Stamp }
import ./sketch

pub view NumberLink(number: Number) { <a href="/no/{number.label()}">"No. {number.label()}"</a> }

pub view Album(stamps: List<Stamp>, current: Number? = none) {
  <ul class="album">
    for stamp in stamps key stamp.number.label() {
      <li class.is-withdrawn={stamp.withdrawal is not none}>
        <a href="/no/{stamp.number.label()}" aria-current={if stamp.number == current { "page" }}>
          <div class="mount" aria-hidden="true"><sketch.Front features={stamp.features}/></div>
          <h3><b class="catalog-number">{stamp.number.label()}</b>" {stamp.features.title()}"</h3>
          <small>{stamp.features.particulars()}</small>
          if stamp.withdrawal is not none { <span class="overprint">"Withdrawn"</span> }
        </a>
      </li>
    }
  </ul>
}

pub view FeatureList(features: Features) {
  <dl class="features">
    for feature in Feature.all {
      <div><dt>{feature.label}</dt><dd>{features.describe(feature)}</dd></div>
    }
  </dl>
}

// A stamp as the first cell of a table's row, all of which then leads to `href`.
pub view StampLine(features: Features, href: Href) {
  <div class="stamp-line">
    <sketch.Thumbnail features={features}/>
    <div>
      <a class="row-link" href={href}>{features.title()}</a>
      <small>{features.particulars()}</small>
    </div>
  </div>
}
