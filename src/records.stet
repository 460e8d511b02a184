// Each report's record of queries, answers and cancellations. A turn is never edited, so a query is
// open while it's the last turn and its report is waiting. Deciding a report then closes its query,
// with nothing more to save.
import calls
import calls { Seen }
import server/backend { Tx, User }
import server/private_rows { Private }
import ../share/features { Features }
import ./access
import ./account
import ./identity { Fingerprint }
import ./numbering
import ./numbering { Verdict }
import ./open_corrections
import ./roles { Role }
import ./state { Act, Correction, Report, State, Turn }
import ./vocabulary { is_corrected_since, last_saved_act }

// What has become of a waiting report's latest query. Any other report is quiet.
pub type Progress = quiet | needs_answer | has_answer

pub fn progress(db: State, user: User, id: Int) -> Progress {
  if access.report(db, user, id).status is not :waiting { return :quiet }
  match last_act(db, user, id) {
    some(:asked(_) | :proposed(_, _)) => :needs_answer
    some(:answered(_) | :agreed(_) | :said_no(_)) => :has_answer
    some(:canceled) | none => :quiet
  }
}

fn last_act(db: State, user: User, id: Int) -> Act? {
  access.turn(db, user, id, db.turns.count_under(id))?.act
}

fn correction_in(act: Act) -> Correction? {
  :proposed(_, correction) = act else return none
  correction
}

// How much of a report's record someone has seen, and so which query they mean.
pub data RecordVersion { report_id: Int, turn_count: Int }

fn RecordVersion.new(db: State, report_id: Int) -> RecordVersion {
  RecordVersion { report_id, turn_count: db.turns.count_under(report_id) }
}

pub fn check_seen(db: State, seen: Seen<RecordVersion>) {
  seen.check_unchanged(
    RecordVersion(db, seen.value.report_id),
    message: "That report's queries have changed since you saw them. Look again.",
  )
}

// Fails if the report has been corrected since its record was seen, even if it has then been
// corrected back. Any other turn is let by.
pub fn check_uncorrected(db: State, user: User, seen: Seen<RecordVersion>) {
  claim if succeeds {
    not is_corrected_since(db, seen.value.report_id, seen.value.turn_count)
  }

  id = seen.value.report_id
  for place in 1..=db.turns.count_under(id) {
    if place > seen.value.turn_count and access.turn(db, user, id, place)?.act is some(:agreed(_)) {
      why = "Report {id} was corrected after you opened Decline, so it's still waiting. Look again."
      fail calls.invalid(why).with_code("corrected")
    }
  }
}

// Fails unless the query that was seen is still open.
pub fn open_query(db: State, user: User, seen: Seen<RecordVersion>) -> Act {
  // It's the last turn, and nothing has been added since the record was seen.
  spec meant = seen.value
  claim if succeeds {
    last_saved_act(db, meant.report_id) == result
      and db.turns.count_under(meant.report_id) == meant.turn_count
      and result is :asked(_) | :proposed(_, _)
  }

  id = seen.value.report_id
  if progress(db, user, id) is not :needs_answer {
    fail calls.invalid("That report has no open query.")
  }

  check_seen(db, seen)
  last_act(db, user, id) else panic("a query is open")
}

pub fn add(edit db: State, tx: Tx, id: Int, report: Report, act: Act) {
  turn = Turn { act, user_id: tx.user_id, at: tx.now }
  db.turns.insert((id, db.turns.count_under(id) + 1), Private(report.collector_id, turn))
}

pub data ShownTurn { act: Act, name: Text, at: Moment }

// `turns` has the oldest first. `may_query` says whether the reader may send and cancel queries.
// While a correction is open, `if_agreed` is the verdict on the corrected stamp.
pub data Record {
  first_sent: Features,
  turns: List<ShownTurn>,
  progress: Progress,
  if_agreed: Verdict?,
  may_query: Bool,
  version: RecordVersion,
}

export query of(user: User, db: State, id: Int) -> Record {
  claim if succeeds {
    db.reports.row(id)?.collector_id == user.id or user.role >= Role.cataloger.rank()
  }

  report = access.report(db, user, id)
  version = RecordVersion(db, id)
  turns = List.filled_by(version.turn_count, i => {
    turn = access.turn(db, user, id, i + 1) else panic("no turn is skipped")
    ShownTurn { act: turn.act, name: account.name_of(db, turn.user_id), at: turn.at }
  })

  Record {
    first_sent: turns.filter_map(turn => correction_in(turn.act)).first()?.before
      else report.features(),
    turns,
    progress: progress(db, user, id),
    if_agreed: open_corrections.of(db, user, id)
      .map(it => numbering.judge(db, Fingerprint(it.after))),
    may_query: access.may_query(user, report),
    version,
  }
}
