// What has become of a report, which its collector and the catalogers both read.
import ../../share/names
import ../../src/reports { ShownReport }
import ./stamp_parts { NumberLink }

pub view Outcome(report: ShownReport) {
  <div
    class="callout outcome"
    class.is-declined={report.status is :declined}
    class.is-accepted={report.status is :accepted(_)}
  >
    match report.status {
      :waiting if report.progress is :needs_answer => <h2>"Waiting for your answer"</h2>
      :waiting => <h2>"Waiting for the cataloger"</h2>
      :accepted(number) => <h2>"Accepted as " <NumberLink number={number}/></h2>
      :declined => <h2>"Declined"</h2>
      :taken_back => <h2>"Taken back"</h2>
    }
    if not report.reply.is_empty() { <p class="written">{report.reply}</p> }
    if report.credit is some(credit) {
      <p>
        if credit.is_for_this_report {
          "This was the first report, so it has the credit."
        } else if credit.is_for_later_report {
          "The entry already credited {names.shown(credit.finder)}, and credit never moves."
        } else {
          "The credit goes to an earlier report, by {names.shown(credit.finder)}."
        }
      </p>
      if credit.is_withdrawn {
        <p>"The entry has since been withdrawn, and its page says why."</p>
      }
    }
  </div>
}
