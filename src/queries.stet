// How a cataloger asks a collector to look at a report again. answers.stet has the other side.
import calls
import calls { Seen }
import server/backend { Staff, Tx, User }
import ./access
import ./records
import ./records { Revision }
import ./reports
import ./state { Message, State }

export mutation ask(
  staff: Staff,
  edit db: State,
  edit tx: Tx,
  seen: Seen<Revision>,
  message: Message,
) {
  (user, id) = (User.of_staff(staff), seen.value.report_id)
  report = access.report_to_query(db, user, id)
  reports.check_is_waiting(report)
  if records.progress(db, user, id) is :asked {
    fail calls.invalid("That report already has an open query.")
  }

  records.check_seen(db, seen)
  records.add(edit db, tx, id, report, :asked(message))
}

export mutation cancel(staff: Staff, edit db: State, edit tx: Tx, seen: Seen<Revision>) {
  (user, id) = (User.of_staff(staff), seen.value.report_id)
  report = access.report_to_query(db, user, id)
  reports.check_is_waiting(report)
  _ = records.open_query(db, user, seen)
  records.add(edit db, tx, id, report, :canceled)
}
