// What's true of all the saved rows together. A rule only looks at the rows that a change edits, so
// state.stet proves that the rules are enough to keep this true. Other proofs may then rely on it.
import server/private_rows
import ../share/features { Features }
import ./identity { Fingerprint, design_key }
import ./state { Act, Remarks, Report, State }

pub spec fn is_sound(db: State) -> Bool {
  entries_are_in_place(db)
    and notices_are_in_order(db)
    and notices_have_entries(db)
    and reports_are_keyed_by_name(db)
}

pub proof fn a_new_catalog_is_sound() { claim is_sound(State {}) }

// Each entry is saved under its own number, and its main number has been published.
pub spec fn entries_are_in_place(db: State) -> Bool {
  every position, entry in db.entries.contents() {
    position == entry.number.position() and db.entries.row((position.0, 0)) is not none
  }
}

// So the next id comes after all of the others.
pub spec fn notices_are_in_order(db: State) -> Bool {
  every id, _ in db.notices.contents() { 1 <= id <= db.notices.size() }
}

pub spec fn notices_have_entries(db: State) -> Bool {
  every _, notice in db.notices.contents() { db.entries.row(notice.number.position()) is not none }
}

pub spec fn reports_are_keyed_by_name(db: State) -> Bool {
  every _, report in db.reports.contents() { is_keyed_by_name(report) }
}

pub spec fn is_keyed_by_name(report: Report) -> Bool {
  if report.status is :waiting and design_key(report.design) returns key {
    report.fingerprint.design_key == key
  }
}

// Whether this collector has had a report of this stamp accepted.
pub spec fn has_reported(db: State, collector_id: Text, stamp: Fingerprint) -> Bool {
  any _, report in db.reports.contents() {
    report.collector_id == collector_id
      and report.fingerprint == stamp
      and report.status is :accepted(_)
  }
}

// What's inside a report's private row. Only claims can call this.
pub spec fn saved_remarks(db: State, id: Int) -> Remarks? {
  stored = try db.remarks.row(id)
  stored.read(private_rows.read_as(stored.owner))
}

// The same for a turn in its record.
spec fn saved_act(db: State, id: Int, place: Int) -> Act? {
  stored = try db.turns.row((id, place))
  stored.read(private_rows.read_as(stored.owner))?.act
}

pub spec fn last_saved_act(db: State, id: Int) -> Act? {
  saved_act(db, id, db.turns.count_under(id))
}

// Whether its collector has agreed to a correction since the record had this many turns. The rules
// let a report's features change in no other way.
pub spec fn is_corrected_since(db: State, id: Int, turn_count: Int) -> Bool {
  any place in 1..=db.turns.count_under(id) {
    place > turn_count and saved_act(db, id, place) is some(:agreed(_))
  }
}

// What a report would become, if it has an open correction.
pub spec fn on_offer(db: State, id: Int) -> Features? {
  if db.reports.row(id)?.status is not some(:waiting) { return none }
  some(:proposed(_, correction)) = last_saved_act(db, id) else return none
  correction.after
}

pub spec fn is_offered(db: State, id: Int, find: Fingerprint) -> Bool {
  opaque

  on_offer(db, id) is some(corrected) and Fingerprint(corrected) == find
}
