// A collector's list of their reports, and one report in full.
import locale
import extra/data_table
import widgets/dialog
import ../../src/account
import ../../src/comparing
import ../../src/records
import ../../src/reports { ShownReport }
import ./answer_form { AnswerForm }
import ./comparison { ClosestEntries, VerdictCallout }
import ./description { identify_link }
import ./layout { Layout }
import ./outcome { Outcome }
import ./record_view { RecordView }
import ./scan_views { OwnScan }
import ./sketch
import ./stamp_parts { FeatureList, StampLine }

view MyReports() at "/reports" in Layout {
  live mine = await Server.reports.mine()
  live columns = [
    data_table.column("stamp", "Stamp", has_data: false),
    data_table.column("sent", "Sent"),
    data_table.column("outcome", "Outcome", has_data: false),
  ]
  live table = data_table.table(@mine, report => "{report.id}", @columns)

  <title>"My reports"</title>
  <header>
    <h1>"My reports"</h1>
    <a class="button primary" href="/identify">"Report a find"</a>
  </header>
  <data_table.Table table={@table} label="Reports" empty="You haven't reported a stamp yet.">
    view cell(report, field) {
      match field {
        "stamp" => <StampLine features={report.features} href="/reports/{report.id}"/>
        "sent" => "{locale.date_time(report.sent)}"
        else => <StatusBadge report={report}/>
      }
    }
  </data_table.Table>
  <data_table.Footer table={@table}/>
}

view StatusBadge(report: ShownReport) {
  match report.status {
    :waiting if report.progress is :needs_answer => <span class="badge primary">
      "Needs your answer"
    </span>
    :waiting => <span class="badge warning">"Waiting"</span>
    :accepted(number) => <span class="badge success">"Accepted as No. {number.label()}"</span>
    :declined => <span class="badge danger">"Declined"</span>
    :taken_back => <span class="badge">"Taken back"</span>
  }
}

view ReportScreen(id: Int) at "/reports/{id}" in Layout {
  live report = await Server.reports.one(id)
  live record = await Server.records.of(id)
  live profile = await Server.account.profile()

  <title>"Report {id}"</title>
  <header>
    <hgroup>
      <h1>{@report.features.title()}</h1>
      <p>"Report {id}, sent {locale.date_time(@report.sent)}"</p>
    </hgroup>
    if @report.status is :waiting {
      <button on.click={await take_back(id)}>"Take it back"</button>
      if @profile.is_cataloger {
        <a class="button primary" href="/desk/{id}">"Review it now"</a>
      }
    } else {
      <a class="button" href={identify_link(@report.features)}>"Start another from this"</a>
    }
  </header>
  <div class="specimen">
    <div class="stack">
      <sketch.BothSides features={@report.features}/>
      <FeatureList features={@report.features}/>
    </div>
    <div class="stack roomy">
      <Outcome report={@report}/>
      <div><h2>"The record"</h2><RecordView record={@record}/></div>
      <AnswerForm record={@record}/>
      if not @report.note.is_blank() {
        <div><h2>"Your note"</h2><p class="written">{@report.note}</p></div>
      }
      <OwnScan report={@report}/>
      if @record.if_agreed is not none { <h2>"As it stands"</h2> }
      if @report.status is :waiting { <Prospects report={@report}/> }
    </div>
  </div>
}

fn take_back(id: Int) {
  detail = "You'll lose your place in line for the credit."
  if await dialog.confirm(
    "Take back this report?",
    detail: detail,
    accept: "Take back",
    is_destructive: true,
  ) {
    await Server.reports.take_back(id)
  }
}

// How a waiting report compares with the catalog as it is today.
view Prospects(report: ShownReport) {
  live latest = Server.comparing.compare(report.features)

  if @latest is some(comparison) {
    <VerdictCallout verdict={comparison.verdict}/>
    <ClosestEntries comparison={comparison}/>
  }
}
