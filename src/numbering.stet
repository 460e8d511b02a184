// Decides whether a stamp is listed already, a new variety or a new stamp, and what its number is.
import ../share/numbers { Number }
import ./history
import ./identity { Fingerprint }
import ./state { State }

pub type Standing = listed | withdrawn | new_variety | new_stamp

// `number` is the one that the stamp has, or else the one that it would get if it were accepted
// now.
pub data Verdict { standing: Standing, number: Number }

pub fn judge(db: State, find: Fingerprint) -> Verdict {
  spec published = db.entries.contents()
  spec has_number = any _, entry in published { entry.fingerprint == find }
  spec has_main_number = any position, entry in published {
    position.1 == 0 and entry.fingerprint.issue() == find.issue()
  }

  claim (result.standing is :listed | :withdrawn) == has_number
  claim (result.standing is :new_variety) == (has_main_number and not has_number)

  // A stamp that has a number is given that one, and is withdrawn if that's the latest word on it.
  claim if has_number { published.get(result.number.position())?.fingerprint == find }
  claim (result.standing is :withdrawn) == (has_number and history.is_withdrawn(db, result.number))

  // Any other is never offered a number that has been published, even one that's withdrawn.
  claim has_number or published.get(result.number.position()) is none

  // A variety gets the letter after the last one under the main number of its design and value.
  claim if result.standing is :new_variety {
    Number { main, variety } = result.number
    published.get((main, 0)) is some(first)
      and first.fingerprint.issue() == find.issue()
      and published.get((main, variety - 1)) is not none
      and every position, _ in published { position.0 != main or position.1 < variety }
  }

  // A new stamp gets the main number after the highest, and no letter.
  claim if result.standing is :new_stamp {
    Number { main, variety } = result.number
    variety == 0
      and (main == 1 or any position, _ in published { position.0 == main - 1 })
      and every position, _ in published { position.0 < main }
  }

  if db.entries.find(it => it.fingerprint, find.index_key()) is some(((main, variety), _)) {
    number = Number { main, variety }
    return Verdict {
      standing: if history.stands(db, number) { :listed } else { :withdrawn },
      number,
    }
  }

  if db.entries.find(it => it.issue, find.issue()) is some(((main, _), _)) {
    last = db.entries.all().under(main).reversed().limit(1).keys().first()
      else panic("it was just found")
    variety = last.1 + 1
    return Verdict { standing: :new_variety, number: Number { main, variety } }
  }

  last_main = db.entries.all().reversed().limit(1).keys().first()?.0 else 0
  Verdict { standing: :new_stamp, number: Number { main: last_main + 1 } }
}
