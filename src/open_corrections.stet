// What an open correction is, and which finds it keeps from being accepted. The spec functions
// say that, and the code below them is proved against them.
import server/backend { Staff, User }
import ./access
import ./identity { Fingerprint }
import ./state { Correction, State }
import ./vocabulary { last_saved_act }
import ./waiting_line

// A correction is open while it's the last turn in the record of a waiting report.
spec fn saved_open_correction(db: State, id: Int) -> Correction? {
  if db.reports.row(id)?.status is not some(:waiting) { return none }
  some(:proposed(_, correction)) = last_saved_act(db, id) else return none
  correction
}

spec fn has_open_correction_to(db: State, id: Int, find: Fingerprint) -> Bool {
  opaque  // so that the proofs below needn't look into a design's key

  saved_open_correction(db, id) is some(correction) and Fingerprint(correction.after) == find
}

// Credit never moves, so a find has to wait while agreeing to a correction would take this report
// out of its line, or put it at the head.
spec fn holds_up(db: State, id: Int, find: Fingerprint) -> Bool {
  opaque  // or it slows down the proofs about `desk.accept`

  would_leave =
    saved_open_correction(db, id) is not none and db.reports.row(id)?.fingerprint == find
  would_lead = has_open_correction_to(db, id, find)
    and every other_id, other in db.reports.contents() {
      if other.status is :waiting and other.fingerprint == find { id < other_id }
    }

  would_leave or would_lead
}

pub fn of(db: State, user: User, id: Int) -> Correction? {
  claim if succeeds { result == saved_open_correction(db, id) }

  if access.report(db, user, id).status is not :waiting { return none }
  last = try access.turn(db, user, id, db.turns.count_under(id))
  :proposed(_, correction) = last.act else return none
  correction
}

// The reports that hold up this find, with the earliest first.
pub fn holding_ids(db: State, staff: Staff, find: Fingerprint) -> List<Int> {
  claim if succeeds {
    every id: Int {
      if holds_up(db, id, find) { result.has(id) }
    }
  }

  first = waiting_line.first_id(db, find)
  ahead = ids_last_proposed_as(db, staff, find).filter(id => id < first)
  line = waiting_line.ids(db, find)
  prove every id: Int {
    if has_open_correction_to(db, id, find) and id < first { ahead.has(id) }
  }

  prove every id: Int {
    if saved_open_correction(db, id) is not none and db.reports.row(id)?.fingerprint == find {
      line.has(id)
    }
  }

  prove every id: Int {
    if holds_up(db, id, find) {
      saved_open_correction(db, id) is not none and (ahead.has(id) or line.has(id))
    }
  } by {
    unfold has_open_correction_to(db, id, find) 1
    unfold holds_up(db, id, find) 1
  }

  var holding = List<Int>()
  candidates = ahead + line
  for done, id in candidates {
    invariant every other in candidates[..done] {
      if saved_open_correction(db, other) is not none { holding.has(other) }
    }

    if of(db, User.of_staff(staff), id) is not none { holding.push(id) }
  }

  holding
}

// The reports whose last turn proposed this stamp, whether or not they're still waiting.
fn ids_last_proposed_as(db: State, staff: Staff, find: Fingerprint) -> List<Int> {
  claim every id: Int {
    if has_open_correction_to(db, id, find) { result.has(id) }
  }

  proposals = access.proposals_of(db, staff, find)
  prove every id: Int {
    if has_open_correction_to(db, id, find) {
      db.turns.rows_with(it => it.proposed, find.index_key()).get((id, db.turns.count_under(id)))
        is not none
    }
  } by {
    unfold has_open_correction_to(db, id, find) 1
  }

  prove every id: Int {
    if has_open_correction_to(db, id, find) { proposals.has((id, db.turns.count_under(id))) }
  }

  latest = proposals.filter(((id, place)) => place == db.turns.count_under(id))
  prove every id: Int {
    if has_open_correction_to(db, id, find) { latest.has((id, db.turns.count_under(id))) }
  }

  ids = latest.map(((id, _)) => id)
  prove every position in latest { ids.has(position.0) }
  ids
}
