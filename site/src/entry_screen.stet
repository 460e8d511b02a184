// One number's permanent page.
import locale
import ../../share/names
import ../../src/account
import ../../src/catalog { PastEvent }
import ../../src/others { Others }
import ../../src/state { Withdrawal }
import ./description { identify_link }
import ./entry_tools { EntryTools }
import ./event_words { past_tense, reason_for }
import ./layout { Layout }
import ./sketch
import ./stamp_parts { Album, FeatureList, NumberLink }

view EntryScreen(label: Text) at "/no/{label}" in Layout {
  live details = await Server.catalog.details(label)
  live profile = await Server.account.profile_if_signed_in()
  live stamp = @details.stamp
  live number = @stamp.number

  <title>"No. {@number.label()}, {@stamp.features.title()}"</title>
  <header>
    <hgroup>
      <h1><b class="catalog-number">"No. {@number.label()}"</b>" {@stamp.features.title()}"</h1>
      <p>"First reported by {names.shown(@stamp.finder)}"</p>
      if not @details.others.names.is_empty() { <AlsoReported others={@details.others}/> }
    </hgroup>
    if @profile?.is_cataloger == true { <EntryTools details={@details}/> }
    <a class="button" href={identify_link(@stamp.features)}>"Compare yours"</a>
  </header>
  if @stamp.withdrawal is some(withdrawal) { <Explanation withdrawal={withdrawal}/> }
  <div class="specimen">
    <figure>
      <sketch.BothSides features={@stamp.features}/>
      <figcaption>"The front and the back, sketched from the listed features"</figcaption>
    </figure>
    <div class="columns">
      <div><h2>"Features"</h2><FeatureList features={@stamp.features}/></div>
      <div><h2>"History"</h2><History events={@details.history}/></div>
    </div>
  </div>
  if @details.family.size > 1 {
    <section>
      <h2>"No. {@number.main} and its varieties"</h2>
      <Album stamps={@details.family} current={@number}/>
    </section>
  }
}

// Names that read from right to left would swap places unless each is set apart. `names.shown`
// would do that too, but a <bdi> gives each an element, so that names.tests can measure where it's
// drawn.
view AlsoReported(others: Others) {
  <p>
    "Also reported by "
    for i, name in others.names key i {
      is_last = i == others.names.size - 1 and others.more == 0
      if i > 0 {
        if is_last { " and " } else { ", " }
      }
      <bdi>{names.plain(name)}</bdi>
    }
    if others.more > 0 { " and {others.more.with_commas()} more" }
  </p>
}

view Explanation(withdrawal: Withdrawal) {
  <div class="callout is-withdrawn">
    <h2>"This entry has been withdrawn"</h2>
    <p class="written">{withdrawal.reason}</p>
    if withdrawal.see is some(other) { <p>"See " <NumberLink number={other}/> " instead."</p> }
    <p class="muted">"Its number will never be given to another stamp."</p>
  </div>
}

view History(events: List<PastEvent>) {
  <ol class="list history">
    for i, past in events key i {
      <li>
        <div>
          "{past_tense(past.event)} on {locale.moment_date(past.at)}"
          if reason_for(past.event) is some(reason) { <small class="written">{reason}</small> }
        </div>
      </li>
    }
  </ol>
}
