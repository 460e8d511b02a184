// What's true of all the saved rows together. A rule only looks at the rows that a change edits, so
// state.stet proves that the rules are enough to keep this true. Other proofs may then rely on it.
import ./state { State }

pub spec fn is_sound(db: State) -> Bool { entries_are_in_place(db) }

pub proof fn a_new_catalog_is_sound() { claim is_sound(State {}) }

// Each entry is saved under its own number, and its main number has been published.
spec fn entries_are_in_place(db: State) -> Bool {
  every position, entry in db.entries.contents() {
    position == entry.number.position() and db.entries.row((position.0, 0)) is not none
  }
}
