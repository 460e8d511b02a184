// The reports that are waiting with one stamp. The first of them is due the credit.
import ./identity { Fingerprint }
import ./state { State }

// The earliest comes first.
pub fn ids(db: State, find: Fingerprint) -> List<Int> {
  db.reports.all_with_key(it => it.waiting, find.index_key()).keys()
}

pub fn first_id(db: State, find: Fingerprint) -> Int {
  claim db.reports.row(result) is some(first)
    and first.status is :waiting
    and first.fingerprint == find

  // Nobody who is waiting with the same stamp was there sooner.
  claim every id, other in db.reports.contents() {
    if other.status is :waiting and other.fingerprint == find { result <= id }
  }

  ids(db, find).min() else panic("this is only asked of a waiting find")
}
