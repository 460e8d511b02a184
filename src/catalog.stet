// The published entries, which anyone may read.
import calls
import fields
import ../share/features { Features }
import ../share/numbers { Number }
import ./access
import ./history
import ./others { Others }
import ./sound { is_sound }
import ./state { Entry, Event, State, Withdrawal }

pub data Stamp { number: Number, features: Features, finder: Text, withdrawal: Withdrawal? }

pub Stamp is fields.Fields

pub fn Stamp.new(db: State, saved: Entry) -> Stamp {
  // An entry shows the name that its own finder has now.
  claim db.reports.row(saved.report_id) is some(credited)
    and result.finder == (db.names.row(credited.collector_id) else "")

  design = db.designs.get(saved.fingerprint.design_key)
    else panic("a design is saved with its first entry")
  Stamp {
    number: saved.number,
    features: saved.fingerprint.named(design),
    finder: access.finder_name(db, saved),
    withdrawal: history.withdrawal(db, saved.number),
  }
}

pub fn Stamp.status(self) -> Text {
  if @withdrawal is none { "Listed" } else { "Withdrawn" }
}

pub fn entry(db: State, number: Number) -> Entry {
  db.entries.get(number.position())
    else fail calls.not_found("No. {number.label()} has never been published.")
}

pub fn all_stamps(db: State) -> List<Stamp> {
  db.entries.all().values().map(saved => Stamp(db, saved))
}

// How much of a number's history someone has seen. An entry may be withdrawn and restored while
// their screen is open, so its standing alone wouldn't show that they're behind.
pub data HistoryVersion { number: Number, notice_count: Int }

pub fn HistoryVersion.new(db: State, number: Number) -> HistoryVersion {
  HistoryVersion { number, notice_count: history.of(db, number).size }
}

pub data PastEvent { event: Event, at: Moment }

// `family` is every entry under the same main number, including this one.
pub data Details {
  stamp: Stamp,
  others: Others,
  history: List<PastEvent>,
  family: List<Stamp>,
  version: HistoryVersion,
}

export query details(db: State, label: Text) -> Details by anyone {
  // Every published number has a page, and if it's withdrawn, that gives the latest explanation.
  claim if Number.parse(label) returns some(number)
      and db.entries.row(number.position()) is some(saved)
      and is_sound(db) {
    succeeds
      and result.stamp.number == number
      and result.stamp.features == saved.fingerprint.named(result.stamp.features.design)
      and history.explains(db, number, result.stamp.withdrawal)
      and result.others == Others(db, saved)
  }

  number = Number.parse(label) else fail calls.not_found("That isn't a catalog number.")
  published = entry(db, number)
  Details {
    stamp: Stamp(db, published),
    others: Others(db, published),
    history: history.of(db, number).map(notice => PastEvent { event: notice.event, at: notice.at }),
    family: db.entries.all().under(number.main).values().map(saved => Stamp(db, saved)),
    version: HistoryVersion(db, number),
  }
}
