// A collector's own reports.
import calls
import fields
import time
import server/backend { Tx, User }
import server/private_rows { Private }
import ../share/features { Features }
import ./access
import ./account
import ./history
import ./identity
import ./identity { Fingerprint }
import ./numbering
import ./records
import ./records { Progress }
import ./rules { max_unreviewed_per_day }
import ./sound { is_sound }
import ./state { Note, Remarks, Report, State, Status }
import ./vocabulary { saved_remarks }

// Anyone can join, so this keeps one account from burying the cataloger's desk.
const max_waiting = 50

// Who is credited by the entry that a report was accepted as. That can be for a later report,
// if this one was corrected to a withdrawn stamp.
pub data Credit {
  finder: Text,
  is_for_this_report: Bool,
  is_for_later_report: Bool,
  is_withdrawn: Bool,
}

pub data ShownReport {
  key id: Int,
  collector: Text,
  features: Features,
  sent: Moment,
  status: Status,
  progress: Progress,
  note: Text,
  scan_id: Text?,
  reply: Text,
  credit: Credit?,
}

pub ShownReport is fields.Fields

pub fn shown(db: State, user: User, id: Int) -> ShownReport {
  claim if succeeds {
    saved_remarks(db, id) is some(saved)
      and result.note == saved.note
      and result.reply == (saved.reply else "")
  }

  (report, remarks) = (access.report(db, user, id), access.remarks(db, user, id))
  ShownReport {
    id,
    collector: account.name_of(db, report.collector_id),
    features: report.features(),
    sent: report.sent,
    status: report.status,
    progress: records.progress(db, user, id),
    note: remarks.note,
    scan_id: remarks.scan?.id,
    reply: remarks.reply else "",
    credit: credit(db, id, report.status),
  }
}

fn credit(db: State, report_id: Int, status: Status) -> Credit? {
  :accepted(number) = status else return none
  entry = db.entries.get(number.position()) else panic("an accepted report has an entry")
  Credit {
    finder: access.finder_name(db, entry),
    is_for_this_report: entry.report_id == report_id,
    is_for_later_report: entry.report_id > report_id,
    is_withdrawn: not history.stands(db, number),
  }
}

export query one(user: User, db: State, id: Int) -> ShownReport {
  _ = access.own_report(db, user, id)
  shown(db, user, id)
}

// The newest comes first.
export query mine(user: User, db: State) -> List<ShownReport> {
  access.own_report_ids(db, user).reversed().map(id => shown(db, user, id))
}

export query count_to_answer(user: User, db: State) -> Int {
  access.waiting_ids_of(db, user, user.id)
    .count(id => records.progress(db, user, id) is :needs_answer)
}

// Returns the report's id, which is its place in line for the credit.
export mutation send(
  user: User,
  edit db: State,
  edit tx: Tx,
  features: Features,
  note: Note,
) -> Int {
  // What's saved is what the collector described.
  claim if succeeds {
    db.reports.row(result) is some(saved) and saved.fingerprint.named(saved.design) == features
  }

  claim if succeeds { db.remarks.row(result) == Private(user.id, Remarks { note }) }

  fingerprint = identity.checked_fingerprint(features)
  check_is_news(db, user, user.id, fingerprint)
  check_waiting_limit(db, user)
  check_daily_limit(db, tx.user_id, time.date(tx.now))

  id = db.reports.size() + 1
  db.reports.insert(id, Report {
    collector_id: user.id,
    design: features.design,
    fingerprint,
    sent: tx.now,
  })

  db.remarks.insert(id, Private(user.id, Remarks { note }))
  id
}

// Fails unless this collector's report may be of this stamp. `user` is whoever is asking.
pub fn check_is_news(db: State, user: User, collector_id: Text, find: Fingerprint) {
  // A stamp that has an entry can only be reported while that's withdrawn.
  claim if succeeds
      and is_sound(db)
      and db.entries.find(it => it.fingerprint, find.index_key()) returns some((_, entry)) {
    history.is_withdrawn(db, entry.number)
  }

  verdict = numbering.judge(db, find)
  if verdict.standing is :listed {
    fail calls.invalid("That stamp is already listed, as No. {verdict.number.label()}.")
  }

  waiting = access.waiting_ids_of(db, user, collector_id)
  if waiting.any(id => access.report(db, user, id).fingerprint == find) {
    who = if collector_id == user.id { "You've" } else { "This collector has" }
    fail calls.invalid("{who} already reported that stamp, and it's waiting for the cataloger.")
  }
}

fn check_waiting_limit(db: State, user: User) {
  if access.waiting_ids_of(db, user, user.id).size >= max_waiting {
    fail calls.invalid(
      "You have {max_waiting} reports waiting. You can send more once some are decided."
    )
  }
}

fn check_daily_limit(db: State, collector_id: Text, today: time.Date) {
  if db.reports.count_by(it => it.unreviewed, (collector_id, today)) >= max_unreviewed_per_day {
    fail calls.invalid(
      "You've sent {max_unreviewed_per_day} reports in one day. You can send more tomorrow."
    )
  }
}

export mutation take_back(user: User, edit db: State, id: Int) {
  report = access.own_report(db, user, id)
  check_is_waiting(report)
  db.reports.put(id, Report { ..report, status: :taken_back })
}

pub fn check_is_waiting(report: Report) {
  match report.status {
    :waiting => {}
    :accepted(number) =>
      fail calls.invalid("That report has already been accepted, as No. {number.label()}.")
    :declined => fail calls.invalid("That report has already been declined.")
    :taken_back => fail calls.invalid("That report has been taken back by its collector.")
  }
}
