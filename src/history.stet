// What has been announced about each number. An entry is never edited, so its latest notice is what
// says whether it stands.
import server/backend { Tx }
import ../share/numbers { Number }
import ./state { Event, Notice, State, Withdrawal }

// The oldest comes first.
pub fn of(db: State, number: Number) -> List<Notice> {
  db.notices.all_with_key(it => it.number, number.position()).values()
}

// Whether `id` is the last notice about this number.
spec fn is_latest(db: State, number: Number, id: Int) -> Bool {
  db.notices.row(id)?.number == number
    and every other_id, other in db.notices.contents() { other.number != number or other_id <= id }
}

pub spec fn is_withdrawn(db: State, number: Number) -> Bool {
  any id, notice in db.notices.contents() {
    is_latest(db, number, id) and notice.event is :withdrawn(_)
  }
}

// Whether `shown` is what a withdrawn number's latest notice says, or none if it isn't withdrawn.
pub spec fn explains(db: State, number: Number, shown: Withdrawal?) -> Bool {
  explanation = shown else return not is_withdrawn(db, number)
  any id, notice in db.notices.contents() {
    is_latest(db, number, id) and notice.event == :withdrawn(explanation)
  }
}

// Why it's withdrawn, or none if it stands. Code that needs no reason asks `stands`.
pub fn withdrawal(db: State, number: Number) -> Withdrawal? {
  claim explains(db, number, result)

  :withdrawn(explanation) = try last_event(db, number) else return none
  explanation
}

// For a number that has been published.
pub fn stands(db: State, number: Number) -> Bool {
  claim result == not is_withdrawn(db, number)

  latest = last_event(db, number) else panic("every entry has a notice")
  latest is :listed | :restored(_)
}

// The last thing that was said about a number, or the last before the notice with this id.
pub fn last_event(db: State, number: Number, before: Int? = none) -> Event? {
  db.notices.get(try last_id(db, number, before))?.event
}

fn last_id(db: State, number: Number, before: Int?) -> Int? {
  claim if result is some(id) {
    db.notices.row(id)?.number == number and is_before(id, before)
  }

  claim every other_id, other in db.notices.contents() {
    if other.number == number and is_before(other_id, before) {
      result is some(id) and other_id <= id
    }
  }

  ids = db.notices.all_with_key(it => it.number, number.position()).keys()
  ids.filter(id => is_before(id, before)).max()
}

fn is_before(id: Int, end: Int?) -> Bool { id < (end else return true) }

pub fn announce(edit db: State, tx: Tx, number: Number, event: Event) {
  notice = Notice { number, event, cataloger_id: tx.user_id, at: tx.now }
  db.notices.insert(db.notices.size() + 1, notice)
}
