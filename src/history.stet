// What has been announced about each number. An entry is never edited, so its latest notice is what
// says whether it stands.
import server/backend { Tx }
import ../share/numbers { Number }
import ./state { Event, Notice, State, Withdrawal }

// The oldest comes first.
pub fn of(db: State, number: Number) -> List<Notice> {
  db.notices.all_with_key(it => it.number, number.position()).values()
}

// Whether `id` is the last notice about this number.
pub spec fn is_latest(db: State, number: Number, id: Int) -> Bool {
  db.notices.row(id)?.number == number
    and every other_id, other in db.notices.contents() { other.number != number or other_id <= id }
}

pub spec fn is_withdrawn(db: State, number: Number) -> Bool {
  any id, notice in db.notices.contents() {
    is_latest(db, number, id) and notice.event is :withdrawn(_)
  }
}

// This is none if the entry stands.
pub fn withdrawal(db: State, number: Number) -> Withdrawal? {
  claim (result is not none) == is_withdrawn(db, number)
  claim if result is some(explanation) {
    any id, notice in db.notices.contents() {
      is_latest(db, number, id) and notice.event == :withdrawn(explanation)
    }
  }

  notices = db.notices.all_with_key(it => it.number, number.position())
  latest = try notices.reversed().limit(1).keys().first()
  prove is_latest(db, number, latest)
  :withdrawn(explanation) = (try db.notices.get(latest)).event else return none
  explanation
}

pub fn announce(edit db: State, tx: Tx, number: Number, event: Event) {
  notice = Notice { number, event, cataloger_id: tx.user_id, at: tx.now }
  db.notices.insert(db.notices.size() + 1, notice)
}
