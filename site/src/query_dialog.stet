// Where a cataloger writes a query about one report, and may propose a correction.
import calls
import widgets/dialog
import ../../share/names
import ../../src/comparing
import ../../src/queries
import ../../src/records { RecordVersion }
import ../../src/reports { ShownReport }
import ../../src/state { Correction, Message }
import ./description { Description }
import ./feature_fields { FeatureFields }
import ./record_view { Changes }

pub view QueryDialog(report: ShownReport, version: RecordVersion, on.close) {
  live decision = calls.deciding_on(version)
  live designs = Server.comparing.design_names()
  var is_correcting = false
  var typed = Description(report.features)
  live corrected = if @is_correcting { @typed.features() } else { none }

  fn send(message: Message) {
    if @is_correcting and @corrected is none {
      fail calls.invalid("Give the corrected stamp's design and face value.")
    }

    await Server.queries.ask(@decision.seen, @corrected, message)
    await on.close()
  }

  <dialog.Dialog aria-label="A query about report {report.id}" on.close={on.close()}>
    // allow(unchecked-edit): a query replaces nothing, and is refused if the record has changed.
    <form on.submit={await send(form)}>
      <h2>"Query {names.shown(report.collector)}'s report"</h2>
      <p class="muted">
        "They'll be mailed a link to it. Only they and the catalogers can read this."
      </p>
      <div><label>"Message" <textarea name="message" rows="3" autofocus></textarea></label></div>
      <label><input type="checkbox" checked={edit @is_correcting}/> "Propose a correction"</label>
      if @is_correcting {
        <FeatureFields
          design={edit @typed.design}
          face={edit @typed.face}
          paper={edit @typed.paper}
          watermark={edit @typed.watermark}
          across={edit @typed.across}
          down={edit @typed.down}
          listed={@designs else []}
        />
      }
      if @corrected is some(after) {
        <div><Changes correction={Correction { before: report.features, after }}/></div>
      }
      <footer>
        <button type="button" on.click={on.close()}>"Cancel"</button>
        <button class="primary">"Send query"</button>
      </footer>
    </form>
  </dialog.Dialog>
}
