// Where anyone describes a stamp and sees how it compares with the catalog.
import calls
import icons { Icon }
import ../../share/features { Features, Paper, Watermark }
import ../../share/names
import ../../src/account
import ../../src/comparing
import ./comparison { ClosestEntries, VerdictCallout }
import ./description { Description }
import ./feature_fields { FeatureFields }
import ./layout { Layout }
import ./report_form { ReportForm }
import ./sketch

// The description is kept in the address, so it can be shared, and lasts through signing in.
view IdentifyScreen(
  edit design: Text = "",
  edit face: Text = "",
  edit paper: Paper = :wove,
  edit watermark: Watermark = :unmarked,
  edit across: Int = 28,
  edit down: Int = 28,
) at "/identify" in Layout {
  live designs = await Server.comparing.design_names()
  live profile = await Server.account.profile_if_signed_in()
  live typed = Description {
    design: @design,
    face: @face,
    paper: @paper,
    watermark: @watermark,
    across: @across,
    down: @down,
  }

  live find = @typed.features()

  <title>"Identify a stamp"</title>
  <header>
    <hgroup>
      <h1>"Identify a stamp"</h1>
      <p>"Describe your find, and see whether it's listed, a new variety or a new stamp."</p>
    </hgroup>
  </header>
  <div class="specimen">
    <div class="card stack">
      <FeatureFields
        design={edit @design}
        face={edit @face}
        paper={edit @paper}
        watermark={edit @watermark}
        across={edit @across}
        down={edit @down}
        listed={@designs}
      />
    </div>
    <Results find={@find} is_signed_in={@profile is not none} on.pick_design={@design = value}/>
  </div>
}

// `find` is none while the description is incomplete.
view Results(find: Features?, is_signed_in: Bool, on.pick_design: Text) {
  live latest = Server.comparing.compare_if_described(find)
  live kept = calls.keep_previous(@latest)
  live is_news = @latest.failure is none
    and @kept.value is some(some(shown))
    and shown.verdict.standing is not :listed

  <div class="stack roomy">
    if find is none {
      <div class="empty">
        <Icon name={icons.scan_search}/>
        <p>"Give the design and the face value, and the closest entries will appear here."</p>
        <p>"A new design or value earns a new number. Any other difference earns a letter."</p>
      </div>
    } else if @latest.failure is some(failure) {
      <p class="alert danger">{failure.message}</p>
    } else if @kept.value is some(some(comparison)) {
      <div class="stack roomy results" aria-busy={@kept.is_stale}>
        <div class="verdict">
          <sketch.BothSides features={comparison.find}/>
          <VerdictCallout verdict={comparison.verdict}/>
        </div>
        if not comparison.similar_designs.is_empty() {
          <div class="row">
            "That design isn't in the catalog. Did you mean:"
            for name in comparison.similar_designs {
              <button class="small" on.click={on.pick_design(name)}>{names.shown(name)}</button>
            }
          </div>
        }
        <ClosestEntries comparison={comparison}/>
      </div>
    }
    <ReportForm find={if @is_news { find } else { none }} is_signed_in={is_signed_in}/>
  </div>
}
