// How a collector answers a query about their report.
import calls { Seen }
import server/backend { Tx, User }
import ./access
import ./records
import ./records { Revision }
import ./reports
import ./state { Act, Message, Report, State }

// For a plain question.
export mutation answer(
  user: User,
  edit db: State,
  edit tx: Tx,
  seen: Seen<Revision>,
  message: Message,
) {
  (report, _) = to_answer(db, user, seen)
  records.add(edit db, tx, seen.value.report_id, report, :answered(message))
}

// The user's own report, and the open query that their screen showed.
fn to_answer(db: State, user: User, seen: Seen<Revision>) -> (Report, Act) {
  report = access.own_report(db, user, seen.value.report_id)
  reports.check_is_waiting(report)
  (report, records.open_query(db, user, seen))
}
