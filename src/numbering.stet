// Decides whether a stamp is listed already, a new variety or a new stamp, and what its number is.
import ../share/numbers { Number }
import ./identity { Fingerprint }
import ./state { State }

pub type Standing = listed | new_variety | new_stamp

// `number` is the one that the stamp has, or else the one that it would get if it were accepted
// now.
pub data Verdict { standing: Standing, number: Number }

pub fn judge(db: State, find: Fingerprint) -> Verdict {
  spec published = db.entries.contents()
  spec is_listed = any _, entry in published { entry.fingerprint == find }
  spec has_main_number = any position, entry in published {
    position.1 == 0 and entry.fingerprint.issue() == find.issue()
  }

  claim (result.standing is :listed) == is_listed
  claim (result.standing is :new_variety) == (has_main_number and not is_listed)

  if db.entries.find(it => it.fingerprint, find.index_key()) is some(((main, variety), _)) {
    return Verdict { standing: :listed, number: Number { main, variety } }
  }

  if db.entries.find(it => it.issue, find.issue()) is some(((main, _), _)) {
    variety = db.entries.count_under(main)
    return Verdict { standing: :new_variety, number: Number { main, variety } }
  }

  last_main = db.entries.all().reversed().limit(1).keys().first()?.0 else 0
  Verdict { standing: :new_stamp, number: Number { main: last_main + 1 } }
}
