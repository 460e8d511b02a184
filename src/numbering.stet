// Decides whether a stamp is listed already, a new variety or a new stamp, and what its number is.
import ../share/numbers { Number }
import ./history
import ./identity { Fingerprint }
import ./state { State }

pub type Standing = listed | withdrawn | new_variety | new_stamp

// `number` is the one that the stamp has, or else the one that it would get if it were accepted
// now.
pub data Verdict { standing: Standing, number: Number }

pub fn judge(db: State, find: Fingerprint) -> Verdict {
  spec published = db.entries.contents()
  spec has_number = any _, entry in published { entry.fingerprint == find }
  spec has_main_number = any position, entry in published {
    position.1 == 0 and entry.fingerprint.issue() == find.issue()
  }

  claim (result.standing is :listed | :withdrawn) == has_number
  claim (result.standing is :new_variety) == (has_main_number and not has_number)

  if db.entries.find(it => it.fingerprint, find.index_key()) is some(((main, variety), _)) {
    number = Number { main, variety }
    stands = history.withdrawal(db, number) is none
    return Verdict { standing: if stands { :listed } else { :withdrawn }, number }
  }

  if db.entries.find(it => it.issue, find.issue()) is some(((main, _), _)) {
    variety = db.entries.count_under(main)
    return Verdict { standing: :new_variety, number: Number { main, variety } }
  }

  last_main = db.entries.all().reversed().limit(1).keys().first()?.0 else 0
  Verdict { standing: :new_stamp, number: Number { main: last_main + 1 } }
}
