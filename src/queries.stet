// How a cataloger asks a collector to look at a report again. answers.stet has the other side.
import calls
import calls { Seen }
import server/backend { Staff, Tx, User }
import ../share/features { Features }
import ./access
import ./identity
import ./query_mail
import ./records
import ./records { RecordVersion }
import ./reports
import ./state { Act, Correction, Message, Report, State }

// `corrected` is what the report would become, or none for a plain question.
export mutation ask(
  staff: Staff,
  edit db: State,
  edit tx: Tx,
  seen: Seen<RecordVersion>,
  corrected: Features?,
  message: Message,
) {
  (user, id) = (User.of_staff(staff), seen.value.report_id)
  report = access.report_to_query(db, tx, user, id)
  reports.check_is_waiting(report)
  if records.progress(db, user, id) is :needs_answer {
    fail calls.invalid("That report already has an open query.")
  }

  records.check_seen(db, seen)
  act: Act = if corrected is some(features) {
    :proposed(message, checked_correction(db, user, report, features))
  } else {
    :asked(message)
  }

  records.add(edit db, tx, id, report, act)
  query_mail.add(edit tx, report.collector_id, id)
}

fn checked_correction(db: State, user: User, report: Report, features: Features) -> Correction {
  fingerprint = identity.checked_fingerprint(features)
  if fingerprint == report.fingerprint {
    fail calls.invalid("That correction would leave it the same stamp.")
  }

  reports.check_is_news(db, user, report.collector_id, fingerprint)
  Correction { before: report.features(), after: features }
}

export mutation cancel(staff: Staff, edit db: State, edit tx: Tx, seen: Seen<RecordVersion>) {
  (user, id) = (User.of_staff(staff), seen.value.report_id)
  report = access.report_to_query(db, tx, user, id)
  reports.check_is_waiting(report)
  _ = records.open_query(db, user, seen)
  records.add(edit db, tx, id, report, :canceled)
}
