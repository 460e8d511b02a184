// How a collector answers a query about their report.
import calls
import calls { Seen }
import server/backend { Tx, User }
import ./access
import ./identity
import ./records
import ./records { RecordVersion }
import ./reports
import ./state { Act, Message, Report, State }

// For a plain question.
export mutation answer(
  user: User,
  edit db: State,
  edit tx: Tx,
  seen: Seen<RecordVersion>,
  message: Message,
) {
  (report, act) = to_answer(db, user, seen)
  if act is not :asked(_) { fail calls.invalid("Agree to that correction, or say no.") }
  records.add(edit db, tx, seen.value.report_id, report, :answered(message))
}

// The report keeps its id, which is its place in line for the corrected stamp too.
export mutation agree(
  user: User,
  edit db: State,
  edit tx: Tx,
  seen: Seen<RecordVersion>,
  message: Message?,
) {
  id = seen.value.report_id
  (report, act) = to_answer(db, user, seen)
  :proposed(_, correction) = act else fail calls.invalid(no_correction)
  fingerprint = identity.checked_fingerprint(correction.after)
  reports.check_is_news(db, user, user.id, fingerprint)
  db.reports.put(id, Report { ..report, design: correction.after.design, fingerprint })
  records.add(edit db, tx, id, report, :agreed(message))
}

export mutation say_no(
  user: User,
  edit db: State,
  edit tx: Tx,
  seen: Seen<RecordVersion>,
  message: Message?,
) {
  (report, act) = to_answer(db, user, seen)
  if act is not :proposed(_, _) { fail calls.invalid(no_correction) }
  records.add(edit db, tx, seen.value.report_id, report, :said_no(message))
}

const no_correction = "That query is a question, and proposes no correction."

// The user's own report, and the open query that their screen showed.
fn to_answer(db: State, user: User, seen: Seen<RecordVersion>) -> (Report, Act) {
  report = access.own_report(db, user, seen.value.report_id)
  reports.check_is_waiting(report)
  (report, records.open_query(db, user, seen))
}
