// What the server saves, and at the end a list of its rules. rules.stet spells those out, and
// access.stet says who may see what.
import time
import server/attachments
import server/backend_uploads { SavedFile }
import server/members
import server/private_rows { Private }
import server/saved_state
import server/store
import ../share/features { DesignName, Features }
import ../share/numbers { Number }
import ./identity { Fingerprint, IndexKey, Issue }
import ./roles { Role }
import ./rules
import ./sound
import ./sound { is_sound }

// A form shows the message that follows each `where`.
pub type UserName = Text
  where not it.is_blank() and it.char_count() <= 100, "Enter a name of up to 100 characters."

pub type Note = Text where it.char_count() <= 1_000, "Keep the note to 1,000 characters."

pub type Reason = Text
  where not it.is_blank() and it.char_count() <= 1_000, "Say why, in up to 1,000 characters."

pub type Message = Text
  where not it.is_blank() and it.char_count() <= 1_000, "Write a message of up to 1,000 characters."

// A stamp in the catalog, and the report that has the credit for it.
pub data Entry { number: Number, fingerprint: Fingerprint, report_id: Int }

pub data EntryIndexes { fingerprint: store.Index<IndexKey>, issue: store.Index<Issue> }

pub EntryIndexes is store.Indexes<(Int, Int), Entry> {
  fn add_keys(edit self, position: (Int, Int), entry: Entry) {
    @fingerprint.add_unique(entry.fingerprint.index_key())
    if position.1 == 0 { @issue.add_unique(entry.fingerprint.issue()) }
  }
}

// `see` is an entry that readers should look at instead.
pub data Withdrawal { reason: Reason, see: Number? }
pub type Event = listed | withdrawn(Withdrawal) | restored(Reason)

// Something that the bureau has announced about a number.
pub data Notice { number: Number, event: Event, cataloger_id: Text, at: Moment }

pub data NoticeIndexes { number: store.Index<(Int, Int)> }

pub NoticeIndexes is store.Indexes<Int, Notice> {
  fn add_keys(edit self, _id: Int, notice: Notice) { @number.add(notice.number.position()) }
}

pub type Status = waiting | accepted(Number) | declined | taken_back

// `design` is the name as the collector spelled it, or as it was in the last correction that they
// agreed to.
pub data Report {
  collector_id: Text,
  design: DesignName,
  fingerprint: Fingerprint,
  sent: Moment,
  status: Status = :waiting,
}

pub fn Report.features(self) -> Features { @fingerprint.named(@design) }

pub data ReportIndexes {
  collector: store.Index<Text>,
  waiting: store.Index<IndexKey>,
  waiting_collector: store.Index<Text>,
  accepted: store.Index<IndexKey>,
  // Those that no cataloger has accepted or declined, by collector and by day.
  unreviewed: store.Index<(Text, time.Date)>,
}

pub ReportIndexes is store.Indexes<Int, Report> {
  fn add_keys(edit self, _id: Int, report: Report) {
    @collector.add(report.collector_id)
    if report.status is :waiting {
      @waiting.add(report.fingerprint.index_key())
      @waiting_collector.add(report.collector_id)
    }

    if report.status is :accepted(_) { @accepted.add(report.fingerprint.index_key()) }
    if report.status is :waiting | :taken_back {
      @unreviewed.add((report.collector_id, time.date(report.sent)))
    }
  }
}

// What a collector and the cataloger have sent each other about a report. A note may say
// where a valuable stamp is kept, so these are private.
pub data Remarks { note: Note, scan: Scan? = none, reply: Reason? = none }
pub data Scan { id: Text, file: SavedFile }

// `before` is what the report's features were when this was proposed.
pub data Correction { before: Features, after: Features }

// A cataloger does the first three, and the report's collector the rest.
pub type Act =
  | asked(Message)
  | proposed(Message, Correction)
  | canceled
  | answered(Message)
  | agreed(Message?)
  | said_no(Message?)

// One line of a report's record, which is as private as its note.
pub data Turn { act: Act, user_id: Text, at: Moment }

// The stamp that each correction proposes, whether or not it's still open.
pub data TurnIndexes { proposed: store.Index<IndexKey> }

pub TurnIndexes is store.Indexes<(Int, Int), Private<Turn>> {
  fn add_keys(edit self, _position: (Int, Int), stored: Private<Turn>) {
    if stored.read_for_index(@proposed).act is :proposed(_, correction) {
      @proposed.add(Fingerprint(correction.after).index_key())
    }
  }
}

pub type State {
  // By user id. Show these to others, and not email addresses.
  pub names: store.Table<Text, UserName> = store.Table(),

  // The ids of those whose name the bureau has set, and hasn't released.
  pub held_names: store.Table<Text, ()> = store.Table(),

  // How the catalog spells each design, by its key.
  pub designs: store.Table<Text, DesignName> = store.Table(),

  // By their number's position.
  pub entries: store.Table<(Int, Int), Entry, store.InMemory, EntryIndexes> = store.Table(),

  // These ids count up from 1, so they say which row came first even if the clock can't.
  pub notices: store.Table<Int, Notice, store.InMemory, NoticeIndexes> = store.Table(),
  pub reports: store.Table<Int, Report, store.InMemory, ReportIndexes> = store.Table(),
  pub remarks: store.Table<Int, Private<Remarks>> = store.Table(),  // by report id

  // By report id, and then by their place in its record, which counts up from 1.
  pub turns: store.Table<(Int, Int), Private<Turn>, store.InMemory, TurnIndexes> = store.Table(),
}

pub State is store.Tables

pub const database = saved_state.Database<State>.new()

// Users sign in with an email address that they've shown is theirs. Their session is in a cookie.
pub const store_options: saved_state.Options = saved_state.Options {
  members: members.Options {
    token_transport: :cookie,
    names: :confirmed_emails,
    // So that an admin who leaves can be removed by another.
    top_role: Role.admin.rank(),
  },
  // Anyone can join, so scans mustn't be able to fill the disk.
  files: attachments.Options {
    max_bytes_per_owner: 200_000_000,
    max_files_per_owner: 1_000,
    max_bytes_total: 10_000_000_000,
  },
}

pub State is saved_state.Stored {
  keeps_members = true
  keeps_jobs = true
  keeps_files = true
  staff_role = Role.cataloger.rank()  // The lowest rank for an export that takes `Staff`.

  // These two run after every change, whichever mutation made it. If a rule is broken, nothing is
  // saved. A new rule belongs in `invariants` if it could be checked on a backup, with no user, no
  // clock and no earlier rows to go by. Any other is about who may make a change, or how a row may
  // begin or change, and belongs here.
  fn rules(before: State, after: State, edit tx: saved_state.Tx) {
    // A new table won't compile until it's listed here, as a reminder to give it a rule.
    State {
      names: _,
      held_names: _,
      designs: _,
      entries: _,
      notices: _,
      reports: _,
      remarks: _,
      turns: _,
    } = after

    // Names
    rules.only_catalogers_name_others(before, after, edit tx)
    rules.only_the_bureau_changes_held_names(before, after, edit tx)

    // The catalog
    rules.numbers_are_permanent(before, after, edit tx)
    rules.notices_are_permanent(before, after, edit tx)
    rules.only_catalogers_change_the_catalog(before, after, edit tx)
    rules.notices_are_signed(before, after, edit tx)
    rules.credit_goes_to_earliest(before, after, edit tx)

    // Reports
    rules.reports_join_the_line(before, after, edit tx)
    rules.unreviewed_reports_are_limited(before, after, edit tx)
    rules.reports_are_keyed_by_name(before, after, edit tx)
    rules.reports_are_decided_once(before, after, edit tx)
    rules.features_change_by_agreement(before, after, edit tx)
    rules.reports_are_decided_by_the_right_person(before, after, edit tx)

    // A report's note, scan and reason for declining
    rules.notes_are_permanent(before, after, edit tx)
    rules.replies_come_with_declines(before, after, edit tx)
    rules.scans_are_changed_by_the_right_person(before, after, edit tx)

    // A report's record
    rules.records_only_grow(before, after, edit tx)
    rules.turns_are_taken_by_the_right_person(before, after, edit tx)
    rules.turns_follow_on(before, after, edit tx)
    rules.corrections_match_reports(before, after, edit tx)

    // These belong to `invariants`, which checks them. Only their proofs are here, since those rely
    // on the earlier rows being sound, and `invariants` also runs at a start, on rows that could be
    // anything.
    numbers_have_no_gaps = rules.numbers_have_no_gaps(before, after)
    designs_are_named = rules.designs_are_named(before, after)
    notices_have_entries = rules.notices_have_entries(before, after)
    notices_follow_on = rules.notices_follow_on(before, after)
    withdrawals_lead_on = rules.withdrawals_lead_on(before, after)
    no_report_waits_for_a_listed_stamp = rules.no_report_waits_for_a_listed_stamp(before, after)
    if not tx.skips_proof {
      proved require if is_sound(before) { numbers_have_no_gaps }
      proved require if is_sound(before) { designs_are_named }
      proved require if is_sound(before) { notices_have_entries }
      proved require if is_sound(before) { notices_follow_on }
      proved require if is_sound(before) { withdrawals_lead_on }
      proved require if is_sound(before) { no_report_waits_for_a_listed_stamp }
    }
  }

  // A new release also runs this on all the rows, before it starts. Write a new rule like the first
  // one. If its proof turns out to need `is_sound(before)`, have it return a Bool instead, give it
  // a `guard_rule` here, and add its proof to the end of `rules`.
  fn invariants(before: State, after: State, edit checks: saved_state.Checks) {
    // Entries
    rules.entries_are_distinct(before, after, edit checks)
    rules.main_numbers_match_issues(before, after, edit checks)
    checks.guard_rule("no number or letter is skipped", rules.numbers_have_no_gaps(before, after))
    checks.guard_rule(
      "a design's name is only a spelling of it",
      rules.designs_are_named(before, after),
    )

    // Notices
    rules.notices_are_in_order(before, after, edit checks)
    rules.entries_have_notices(before, after, edit checks)
    checks.guard_rule(
      "a notice is about a published number",
      rules.notices_have_entries(before, after),
    )
    checks.guard_rule(
      "a number is listed first, and then withdrawn and restored by turns",
      rules.notices_follow_on(before, after),
    )
    checks.guard_rule(
      "a withdrawal only points to another entry that stood at the time",
      rules.withdrawals_lead_on(before, after),
    )

    // Reports
    rules.accepted_reports_have_entries(before, after, edit checks)
    rules.remarks_follow_reports(before, after, edit checks)
    rules.records_follow_reports(before, after, edit checks)
    checks.guard_rule(
      "no report is left waiting for a stamp that's listed",
      rules.no_report_waits_for_a_listed_stamp(before, after),
    )

    // `before` is empty at a start, so this refuses a release that gives a saved name another key.
    checks.guard_rule(
      "a waiting report has the key of the name that was typed",
      before.reports.size() > 0 or rules.waiting_reports_are_keyed_by_name(after),
    )

    // Rows that pass are sound. That's proved a part at a time, which is much quicker.
    spec has_passed = is_sound(before) and checks.have_passed()
    proved require if has_passed { sound.entries_are_in_place(after) }
    proved require if has_passed { sound.notices_are_in_order(after) }
    proved require if has_passed { sound.notices_have_entries(after) }
    proved require if has_passed { sound.reports_are_keyed_by_name(after) }
    proved require if has_passed { is_sound(after) }
  }
}
