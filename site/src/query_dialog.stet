// Where a cataloger writes a query about one report, and may propose a correction.
import calls
import widgets/dialog
import ../../share/face_value
import ../../share/names
import ../../src/comparing
import ../../src/queries
import ../../src/records { RecordVersion }
import ../../src/reports { ShownReport }
import ../../src/state { Correction, Message }
import ./feature_fields {
  DesignField, PaperField, PerforationField, ValueField, WatermarkField, described,
}
import ./record_view { Changes }

pub view QueryDialog(report: ShownReport, version: RecordVersion, on.close) {
  live decision = calls.deciding_on(version)
  live designs = Server.comparing.design_names()
  var is_correcting = false
  var design: Text = report.features.design
  var face = face_value.label(report.features.value)
  var paper = report.features.paper
  var watermark = report.features.watermark
  var across = report.features.perforation.gauges().0
  var down = report.features.perforation.gauges().1
  live corrected = if @is_correcting {
    described(@design, @face, @paper, @watermark, @across, @down)
  } else {
    none
  }

  fn send(message: Message) {
    if @is_correcting and @corrected is none {
      fail calls.invalid("Give the corrected stamp's design and face value.")
    }

    await Server.queries.ask(@decision.seen, @corrected, message)
    await on.close()
  }

  <dialog.Dialog aria-label="A query about report {report.id}" on.close={on.close()}>
    // allow(unchecked-edit): a query replaces nothing, and is refused if the record has changed.
    <form on.submit={await send(form)}>
      <h2>"Query {names.shown(report.collector)}'s report"</h2>
      <p class="muted">
        "They'll be mailed a link to it. Only they and the catalogers can read this."
      </p>
      <div><label>"Message" <textarea name="message" rows="3" autofocus></textarea></label></div>
      <label><input type="checkbox" checked={edit @is_correcting}/> "Propose a correction"</label>
      if @is_correcting {
        <DesignField design={edit @design} listed={@designs else []}/>
        <ValueField typed={edit @face}/>
        <PaperField paper={edit @paper}/>
        <WatermarkField watermark={edit @watermark}/>
        <PerforationField across={edit @across} down={edit @down}/>
      }
      if @corrected is some(after) {
        <div><Changes correction={Correction { before: report.features, after }}/></div>
      }
      <footer>
        <button type="button" on.click={on.close()}>"Cancel"</button>
        <button class="primary">"Send query"</button>
      </footer>
    </form>
  </dialog.Dialog>
}
