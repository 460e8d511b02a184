// The published list, which anyone may read.
import ../share/features { Features }
import ../share/numbers { Number }
import ./access
import ./state { Entry, State }

pub data Stamp { number: Number, features: Features, finder: Text }

pub fn stamp(db: State, entry: Entry) -> Stamp {
  design = db.designs.get(entry.fingerprint.design_key)
    else panic("a design is saved with its first entry")
  Stamp {
    number: entry.number,
    features: entry.fingerprint.named(design),
    finder: access.finder_name(db, entry),
  }
}

export query list(db: State) -> List<Stamp> by anyone {
  db.entries.all().values().map(entry => stamp(db, entry))
}
