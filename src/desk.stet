// The cataloger's desk, where reports are accepted or declined.
import calls
import calls { Seen }
import server/backend { Staff, Tx, User }
import server/private_rows { Private }
import ../share/features { Features }
import ../share/numbers { Number }
import ./access
import ./history
import ./identity { Fingerprint }
import ./numbering
import ./numbering { Verdict }
import ./open_corrections
import ./records
import ./records { RecordVersion }
import ./reports
import ./state { Entry, Reason, Remarks, Report, State }
import ./vocabulary { is_corrected_since, saved_remarks }
import ./waiting_line

// What accepting a report would do. A number is forever, so the page sends back what it showed, and
// nothing is published if the features, the number or the credit have changed since. `features` is
// spelled as it would be published.
pub data Preview { report_id: Int, features: Features, verdict: Verdict, credited_report_id: Int }

pub fn preview(db: State, report_id: Int, report: Report) -> Preview {
  verdict = numbering.judge(db, report.fingerprint)
  credited_report_id = db.entries.get(verdict.number.position())?.report_id
    else waiting_line.first_id(db, report.fingerprint)
  credited = db.reports.get(credited_report_id) else panic("reports are never removed")
  design = db.designs.get(report.fingerprint.design_key) else credited.design
  Preview { report_id, features: report.fingerprint.named(design), verdict, credited_report_id }
}

// Accepts this report and every identical one that's waiting, and returns their entry's number. If
// another cataloger has just done so, it only returns the number.
export mutation accept(staff: Staff, edit db: State, edit tx: Tx, seen: Seen<Preview>) -> Number {
  id = seen.value.report_id
  report = access.report(db, User.of_staff(staff), id)
  if report.status is :accepted(given) and report.fingerprint == Fingerprint(seen.value.features) {
    return given
  }

  reports.check_is_waiting(report)
  if open_corrections.holding_ids(db, staff, report.fingerprint).first() is some(other) {
    fail calls.invalid("That find is waiting for an answer to the correction of report {other}.")
  }

  current = preview(db, id, report)
  seen.check_unchanged(
    current,
    message: "The stamp, its number or the credit has changed since you saw it. Look again.",
  )

  Verdict { standing, number } = current.verdict
  match standing {
    :new_stamp | :new_variety => publish(edit db, tx, number, current.credited_report_id)
    :withdrawn => history.announce(edit db, tx, number, :restored("A new report has confirmed it."))
    :listed => {}
  }

  settle(edit db, report.fingerprint, number)
  number
}

fn publish(edit db: State, tx: Tx, number: Number, report_id: Int) {
  Report { design, fingerprint, .. } = db.reports.get(report_id) else panic("it's first in line")
  if not db.designs.has(fingerprint.design_key) {
    db.designs.insert(fingerprint.design_key, design)
  }

  db.entries.insert(number.position(), Entry { number, fingerprint, report_id })
  history.announce(edit db, tx, number, :listed)
}

// Accepts every report of this stamp that's waiting.
pub fn settle(edit db: State, find: Fingerprint, number: Number) {
  claim identical(db, State { ..old db, reports: db.reports })
  claim every id: Int {
    db.reports.row(id) == settled((old db).reports.row(id), find, number)
  }

  claim db.reports.count_by(it => it.waiting, find.index_key()) == 0

  ids = waiting_line.ids(db, find)
  for done, id in ids {
    invariant every other: Int {
      db.reports.row(other)
        == if ids[..done].has(other) {
          settled((old db).reports.row(other), find, number)
        } else {
          (old db).reports.row(other)
        }
    }

    report = db.reports.get(id) else panic("it's waiting")
    db.reports.put(id, Report { ..report, status: :accepted(number) })
  }
}

spec fn settled(row: Report?, find: Fingerprint, number: Number) -> Report? {
  report = try row
  if report.status is :waiting and report.fingerprint == find {
    Report { ..report, status: :accepted(number) }
  } else {
    report
  }
}

// Declines just this report. The next identical one, if there is one, is then first in line.
// `seen` is its record as the cataloger opened Decline.
export mutation decline(staff: Staff, edit db: State, seen: Seen<RecordVersion>, reason: Reason) {
  spec meant = seen.value
  claim if succeeds {
    saved_remarks(old db, meant.report_id) is some(sent)
      and saved_remarks(db, meant.report_id) == Remarks { ..sent, reply: reason }
  }

  claim if succeeds {
    not is_corrected_since(old db, meant.report_id, meant.turn_count)
  }

  (user, id) = (User.of_staff(staff), seen.value.report_id)
  (report, remarks) = (access.report(db, user, id), access.remarks(db, user, id))
  reports.check_is_waiting(report)
  records.check_uncorrected(db, user, seen)
  db.reports.put(id, Report { ..report, status: :declined })
  db.remarks.put(id, Private(report.collector_id, Remarks { ..remarks, reply: reason }))
}
