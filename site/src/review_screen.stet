// Where a cataloger looks at one find, and accepts it, or queries or declines its reports.
import calls
import locale
import router
import widgets/dialog
import widgets/toasts
import ../../share/names
import ../../src/desk
import ../../src/inbox { Dossier, OpenCase }
import ../../src/queries
import ../../src/records { Record }
import ../../src/reports { ShownReport }
import ./comparison { ClosestEntries, VerdictCallout }
import ./layout { Layout }
import ./outcome { Outcome }
import ./query_dialog { QueryDialog }
import ./reason_dialog { ReasonDialog }
import ./record_view { RecordView }
import ./scan_views { ScanViewer }
import ./sketch
import ./stamp_parts { FeatureList }

view ReviewScreen(id: Int) at "/desk/{id}" in Layout {
  live review = await Server.inbox.review(id)
  live features = @review.open_case?.preview.features else @review.report.features

  // The dialog isn't drawn in a row, since a correction can take that out of the line.
  var to_decline: Dossier? = none

  // AcceptButton's `deciding_on` notices if the find changes on the screen, and stops the next
  // press with a warning. After a refused decline, the cataloger has just been told of that change.
  // This is the button's key, so adding to it draws a new button, which has nothing to warn of.
  var refused_declines = 0

  fn explain_refusal(report_id: Int, why: Str) {
    toasts.show(why, kind: :warning, duration: 15s)
    @refused_declines += 1
    router.push("/desk/{report_id}")
  }

  <title>"Review report {id}"</title>
  <header>
    <hgroup>
      <h1>{@features.title()}</h1>
      <p>"Report {id}, from {names.shown(@review.report.collector)}"</p>
    </hgroup>
    <a class="button ghost" href="/desk">"Back to the desk"</a>
    if @review.open_case is some(open_case) {
      <AcceptButton
        key={@refused_declines}
        preview={open_case.preview}
        is_held={not open_case.holding_ids.is_empty()}
      />
    }
  </header>
  <div class="specimen">
    <div class="stack">
      <sketch.BothSides features={@features}/>
      <FeatureList features={@features}/>
    </div>
    if @review.open_case is some(open_case) {
      <Evidence open_case={open_case} on.decline={@to_decline = value}/>
    } else {
      <div class="stack roomy">
        <Outcome report={@review.report}/>
        if not @review.report.note.is_blank() {
          <div><h2>"The collector's note"</h2><p class="written">{@review.report.note}</p></div>
        }
        <div><h2>"The record"</h2><RecordView record={@review.record}/></div>
      </div>
    }
  </div>
  if @to_decline is some(dossier) {
    <DeclineDialog
      dossier={dossier}
      on.close={@to_decline = none}
      on.corrected={explain_refusal(dossier.report.id, value)}
    />
  }
}

view AcceptButton(preview: desk.Preview, is_held: Bool) {
  live decision = calls.deciding_on(preview)
  live label = preview.verdict.number.label()

  fn accept() {
    detail = "A published number can be withdrawn, but never changed or reused."
    if not await dialog.confirm("Publish No. {@label}?", detail: detail, accept: "Publish") {
      return
    }

    number = await Server.desk.accept(@decision.seen)
    toasts.show("No. {number.label()} is in the catalog.", kind: :success)
    router.push("/desk")
  }

  <button class="primary" disabled={is_held} on.click={await accept()}>
    "Accept as No. {@label}"
  </button>
}

view Evidence(open_case: OpenCase, on.decline: Dossier) {
  live similar = open_case.comparison.similar_designs.map(name => names.shown(name))

  <div class="stack roomy">
    for id in open_case.holding_ids {
      <div class="alert warning hold">
        <span>
          "This find can't be accepted until the correction of "
          <a href="/desk/{id}">"report {id}"</a>
          " is answered or canceled."
        </span>
      </div>
    }
    <VerdictCallout verdict={open_case.preview.verdict}/>
    if not @similar.is_empty() {
      <p class="alert warning">
        "Check the design's name. The catalog already has {locale.list(@similar)}."
      </p>
    }
    <div>
      <h2>{open_case.line.size.with_noun("report", "identical reports")}</h2>
      <ol class="list line">
        for dossier in open_case.line key dossier.report.id {
          <ReportInLine
            report={dossier.report}
            record={dossier.record}
            has_credit={dossier.report.id == open_case.preview.credited_report_id}
            on.decline={on.decline(dossier)}
          />
        }
      </ol>
    </div>
    <ClosestEntries comparison={open_case.comparison}/>
  </div>
}

view ReportInLine(report: ShownReport, record: Record, has_credit: Bool, on.decline) {
  live decision = calls.deciding_on(record.version)
  var is_querying = false

  <li>
    <div>
      <strong>{names.shown(report.collector)}</strong>
      if has_credit { " " <span class="badge success">"Gets the credit"</span> }
      <small>"Report {report.id}, sent {locale.date_time(report.sent)}"</small>
      if not report.note.is_blank() { <p class="written">{report.note}</p> }
      <ScanViewer report={report}/>
      <RecordView record={record}/>
      <div class="row tools">
        if record.may_query and record.progress is :needs_answer {
          <button
            class="small"
            aria-label="Cancel the query on report {report.id}"
            on.click={await Server.queries.cancel(@decision.seen)}
          >
            "Cancel query"
          </button>
        } else if record.may_query {
          <button
            class="small"
            aria-label="Query report {report.id}"
            on.click={@is_querying = true}
          >
            "Query"
          </button>
        }
        <button class="small" aria-label="Decline report {report.id}" on.click={on.decline()}>
          "Decline"
        </button>
      </div>
    </div>
    if @is_querying {
      <QueryDialog report={report} version={record.version} on.close={@is_querying = false}/>
    }
  </li>
}

// `dossier` doesn't change while this is open. If the report has been corrected since, the server
// refuses it, and `on.corrected` gets the explanation.
view DeclineDialog(dossier: Dossier, on.close, on.corrected: Text) {
  <ReasonDialog
    title="Decline {names.shown(dossier.report.collector)}'s report?"
    hint="They'll see your reason. The report won't get the credit, even if the stamp is listed later."
    verb="Decline it"
    on.close={on.close()}
    on.submit={
      // allow(unchecked-edit): no refresh changes `dossier`, and the reason replaces nothing.
      await Server.desk.decline(calls.Seen.of(dossier.record.version), form) catch error {
        if error.code != "corrected" { fail error }
        await on.corrected(error.message)
      }

      await on.close()
    }
  />
}
