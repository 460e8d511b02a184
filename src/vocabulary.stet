// Words that the claims of several files use, to speak of the saved reports. They never run, so
// they can look inside private rows. Keep them apart from the code that those claims check.
import server/private_rows
import ./identity { Fingerprint }
import ./state { Act, Remarks, State }

// Whether this collector has had a report of this stamp accepted.
pub spec fn has_reported(db: State, collector_id: Text, stamp: Fingerprint) -> Bool {
  any _, report in db.reports.contents() {
    report.collector_id == collector_id
      and report.fingerprint == stamp
      and report.status is :accepted(_)
  }
}

// What's inside a report's private row.
pub spec fn saved_remarks(db: State, id: Int) -> Remarks? {
  stored = try db.remarks.row(id)
  stored.read(private_rows.read_as(stored.owner))
}

// The same for a turn in its record.
spec fn saved_act(db: State, id: Int, place: Int) -> Act? {
  stored = try db.turns.row((id, place))
  stored.read(private_rows.read_as(stored.owner))?.act
}

pub spec fn last_saved_act(db: State, id: Int) -> Act? {
  saved_act(db, id, db.turns.count_under(id))
}

// Whether its collector has agreed to a correction since the record had this many turns. The rules
// let a report's features change in no other way.
pub spec fn is_corrected_since(db: State, id: Int, turn_count: Int) -> Bool {
  any place in 1..=db.turns.count_under(id) {
    place > turn_count and saved_act(db, id, place) is some(:agreed(_))
  }
}
