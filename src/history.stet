// What has been announced about each number. An entry is never edited, so its latest notice is what
// says whether it stands.
import server/backend { Tx }
import ../share/numbers { Number }
import ./state { Event, Notice, State, Withdrawal }

// The oldest comes first.
pub fn of(db: State, number: Number) -> List<Notice> {
  db.notices.all_with_key(it => it.number, number.position()).values()
}

// This is none if the entry stands.
pub fn withdrawal(db: State, number: Number) -> Withdrawal? {
  :withdrawn(explanation) = (try of(db, number).last()).event else return none
  explanation
}

pub fn announce(edit db: State, tx: Tx, number: Number, event: Event) {
  notice = Notice { number, event, cataloger_id: tx.user_id, at: tx.now }
  db.notices.insert(db.notices.size() + 1, notice)
}
