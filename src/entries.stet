// What a cataloger can do to a published entry: withdraw it, restore it or respell its design.
import calls { Edit, Seen }
import server/backend { Staff, Tx }
import ../share/features { DesignName }
import ../share/numbers { Number }
import ./catalog
import ./catalog { HistoryVersion }
import ./desk
import ./history
import ./identity
import ./state { Reason, State, Withdrawal }

// `see` is the number that readers should look at instead, as it was typed.
export mutation withdraw(
  _: Staff,
  edit db: State,
  edit tx: Tx,
  seen: Seen<HistoryVersion>,
  reason: Reason,
  see: Text?,
) {
  number = catalog.entry(db, seen.value.number).number
  if not history.stands(db, number) {
    fail calls.invalid("No. {number.label()} has already been withdrawn.")
  }

  seen.check_unchanged(HistoryVersion(db, number))
  instead: Number? = if see is some(typed) { replacement(db, number, typed) } else { none }
  history.announce(edit db, tx, number, :withdrawn(Withdrawal { reason, see: instead }))
}

fn replacement(db: State, withdrawn: Number, typed: Str) -> Number {
  number =
    Number.parse(typed) else fail calls.invalid("Enter a number such as 12 or 12a.", field: "see")
  if not db.entries.has(number.position()) {
    fail calls.invalid("There's no No. {number.label()} in the catalog.", field: "see")
  }

  if number == withdrawn or not history.stands(db, number) {
    fail calls.invalid("Choose another entry, which isn't withdrawn.", field: "see")
  }

  number
}

export mutation restore(
  _: Staff,
  edit db: State,
  edit tx: Tx,
  seen: Seen<HistoryVersion>,
  reason: Reason,
) {
  entry = catalog.entry(db, seen.value.number)
  number = seen.value.number
  if history.stands(db, number) {
    fail calls.invalid("No. {number.label()} is already listed.")
  }

  seen.check_unchanged(HistoryVersion(db, number))
  history.announce(edit db, tx, number, :restored(reason))

  // Anyone who has reported it since it was withdrawn now has their answer.
  desk.settle(edit db, entry.fingerprint, number)
}

// A design is first spelled as its finder typed it. This changes that for all of its entries.
export mutation respell(
  _: Staff,
  edit db: State,
  number: Number,
  change: Edit<DesignName>,
) -> DesignName {
  entry = catalog.entry(db, number)
  name = change.over(catalog.Stamp(db, entry).features.design)
  if identity.design_key(name) != entry.fingerprint.design_key {
    fail calls.invalid(
      "That would be another design. Withdraw this entry, and list the stamp afresh."
    )
  }

  db.designs.put(entry.fingerprint.design_key, name)
  name
}
