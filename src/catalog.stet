// The published list, which anyone may read.
import ../share/features { Features }
import ../share/numbers { Number }
import ./state { State }

pub data Stamp { number: Number, features: Features }

export query list(db: State) -> List<Stamp> by anyone {
  db.entries.all().values().map(entry => Stamp { number: entry.number, features: entry.features })
}
