// What's true of all the saved rows together. A rule only looks at the rows that a change edits, so
// state.stet proves that the rules are enough to keep this true. Other proofs may then rely on it.
import ./identity { design_key }
import ./state { Report, State }

pub spec fn is_sound(db: State) -> Bool {
  entries_are_in_place(db)
    and notices_are_in_order(db)
    and notices_have_entries(db)
    and reports_are_keyed_by_name(db)
}

pub proof fn a_new_catalog_is_sound() { claim is_sound(State {}) }

// Each entry is saved under its own number, and its main number has been published.
pub spec fn entries_are_in_place(db: State) -> Bool {
  every position, entry in db.entries.contents() {
    position == entry.number.position() and db.entries.row((position.0, 0)) is not none
  }
}

// So the next id comes after all of the others.
pub spec fn notices_are_in_order(db: State) -> Bool {
  every id, _ in db.notices.contents() { 1 <= id <= db.notices.size() }
}

pub spec fn notices_have_entries(db: State) -> Bool {
  every _, notice in db.notices.contents() { db.entries.row(notice.number.position()) is not none }
}

pub spec fn reports_are_keyed_by_name(db: State) -> Bool {
  every _, report in db.reports.contents() { is_keyed_by_name(report) }
}

pub spec fn is_keyed_by_name(report: Report) -> Bool {
  if report.status is :waiting and design_key(report.design) returns key {
    report.fingerprint.design_key == key
  }
}
