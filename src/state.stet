// What the server saves. rules.stet says how it may change, and access.stet who may see it.
import time
import server/attachments
import server/backend_uploads { SavedFile }
import server/members
import server/private_rows { Private }
import server/saved_state
import server/store
import ../share/features { DesignName, Features }
import ../share/numbers { Number }
import ./identity { Fingerprint, IndexKey, Issue }
import ./roles { Role }
import ./rules
import ./sound
import ./sound { is_sound }

// A form shows the message that follows each `where`.
pub type UserName = Text
  where not it.is_blank() and it.char_count() <= 100, "Enter a name of up to 100 characters."

pub type Note = Text where it.char_count() <= 1_000, "Keep the note to 1,000 characters."

pub type Reason = Text
  where not it.is_blank() and it.char_count() <= 1_000, "Say why, in up to 1,000 characters."

pub type Message = Text
  where not it.is_blank() and it.char_count() <= 1_000, "Write a message of up to 1,000 characters."

// A stamp in the catalog, and the report that has the credit for it.
pub data Entry { number: Number, fingerprint: Fingerprint, report_id: Int }

pub data EntryIndexes { fingerprint: store.Index<IndexKey>, issue: store.Index<Issue> }

pub EntryIndexes is store.Indexes<(Int, Int), Entry> {
  fn add_keys(edit self, position: (Int, Int), entry: Entry) {
    @fingerprint.add_unique(entry.fingerprint.index_key())
    if position.1 == 0 { @issue.add_unique(entry.fingerprint.issue()) }
  }
}

// `see` is an entry that readers should look at instead.
pub data Withdrawal { reason: Reason, see: Number? }
pub type Event = listed | withdrawn(Withdrawal) | restored(Reason)

// Something that the bureau has announced about a number.
pub data Notice { number: Number, event: Event, cataloger_id: Text, at: Moment }

pub data NoticeIndexes { number: store.Index<(Int, Int)> }

pub NoticeIndexes is store.Indexes<Int, Notice> {
  fn add_keys(edit self, _id: Int, notice: Notice) { @number.add(notice.number.position()) }
}

pub type Status = waiting | accepted(Number) | declined | taken_back

// `design` is the name as the collector spelled it, or as it was in the last correction that they
// agreed to.
pub data Report {
  collector_id: Text,
  design: DesignName,
  fingerprint: Fingerprint,
  sent: Moment,
  status: Status = :waiting,
}

pub fn Report.features(self) -> Features { @fingerprint.named(@design) }

pub data ReportIndexes {
  collector: store.Index<Text>,
  waiting: store.Index<IndexKey>,
  waiting_collector: store.Index<Text>,
  accepted: store.Index<IndexKey>,
  // Those that no cataloger has accepted or declined, by collector and by day.
  unreviewed: store.Index<(Text, time.Date)>,
}

pub ReportIndexes is store.Indexes<Int, Report> {
  fn add_keys(edit self, _id: Int, report: Report) {
    @collector.add(report.collector_id)
    if report.status is :waiting {
      @waiting.add(report.fingerprint.index_key())
      @waiting_collector.add(report.collector_id)
    }

    if report.status is :accepted(_) { @accepted.add(report.fingerprint.index_key()) }
    if report.status is :waiting | :taken_back {
      @unreviewed.add((report.collector_id, time.date(report.sent)))
    }
  }
}

// What a collector and the cataloger have sent each other about a report. A note may say
// where a valuable stamp is kept, so these are private.
pub data Remarks { note: Note, scan: Scan? = none, reply: Reason? = none }
pub data Scan { id: Text, file: SavedFile }

// `before` is what the report's features were when this was proposed.
pub data Correction { before: Features, after: Features }

// A cataloger does the first three, and the report's collector the rest.
pub type Act =
  | asked(Message)
  | proposed(Message, Correction)
  | canceled
  | answered(Message)
  | agreed(Message?)
  | said_no(Message?)

// One line of a report's record, which is as private as its note.
pub data Turn { act: Act, user_id: Text, at: Moment }

// The stamp that each correction proposes, whether or not it's still open.
pub data TurnIndexes { proposed: store.Index<IndexKey> }

pub TurnIndexes is store.Indexes<(Int, Int), Private<Turn>> {
  fn add_keys(edit self, _position: (Int, Int), stored: Private<Turn>) {
    if stored.read_for_index(@proposed).act is :proposed(_, correction) {
      @proposed.add(Fingerprint(correction.after).index_key())
    }
  }
}

pub type State {
  // By user id. Show these to others, and not email addresses.
  pub names: store.Table<Text, UserName> = store.Table(),

  // The ids of those whose name the bureau has set, and hasn't released.
  pub held_names: store.Table<Text, ()> = store.Table(),

  // How the catalog spells each design, by its key.
  pub designs: store.Table<Text, DesignName> = store.Table(),

  // By their number's position.
  pub entries: store.Table<(Int, Int), Entry, store.InMemory, EntryIndexes> = store.Table(),

  // These ids count up from 1, so they say which row came first even if the clock can't.
  pub notices: store.Table<Int, Notice, store.InMemory, NoticeIndexes> = store.Table(),
  pub reports: store.Table<Int, Report, store.InMemory, ReportIndexes> = store.Table(),
  pub remarks: store.Table<Int, Private<Remarks>> = store.Table(),  // by report id

  // By report id, and then by their place in its record, which counts up from 1.
  pub turns: store.Table<(Int, Int), Private<Turn>, store.InMemory, TurnIndexes> = store.Table(),
}

pub State is store.Tables

pub const database = saved_state.Database<State>.new()

// Users sign in with an email address that they've shown is theirs. Their session is in a cookie.
pub const store_options: saved_state.Options = saved_state.Options {
  members: members.Options {
    token_transport: :cookie,
    names: :confirmed_emails,
    // So that an admin who leaves can be removed by another.
    top_role: Role.admin.rank(),
  },
  // Anyone can join, so scans mustn't be able to fill the disk.
  files: attachments.Options {
    max_bytes_per_owner: 200_000_000,
    max_files_per_owner: 1_000,
    max_bytes_total: 10_000_000_000,
  },
}

pub State is saved_state.Stored {
  keeps_members = true
  keeps_jobs = true
  keeps_files = true
  staff_role = Role.cataloger.rank()  // The lowest rank for an export that takes `Staff`.

  // These two run after every change, whichever mutation made it. If a rule is broken, nothing is
  // saved. A rule that's followed by `proved require` is also proved for every mutation.
  fn rules(before: State, after: State, edit tx: saved_state.Tx) {
    // A new table won't compile until it's listed here, as a reminder to give it a rule.
    State {
      names: _,
      held_names: _,
      designs: _,
      entries: _,
      notices: _,
      reports: _,
      remarks: _,
      turns: _,
    } = after

    is_cataloger = tx.role >= Role.cataloger.rank()

    own_name = tx.keeps_rule(
      "only a cataloger can set someone else's name",
      is_cataloger or rules.only_own_name_changes(before, after, tx.user_id),
    )
    proved require own_name

    held = tx.keeps_rule(
      "only the bureau changes or releases a name that it has set",
      rules.held_names_are_changed_by(before, after, tx.user_id, is_cataloger),
    )
    proved require held

    permanent = tx.keeps_rule(
      "a published number is never changed or reused",
      rules.numbers_are_permanent(before, after),
    )
    proved require permanent

    on_record = tx.keeps_rule(
      "a notice is never edited or erased",
      rules.notices_are_permanent(before, after),
    )
    proved require on_record

    by_cataloger = tx.keeps_rule(
      "only a cataloger can change the catalog",
      is_cataloger or rules.catalog_is_unchanged(before, after),
    )
    proved require by_cataloger

    signed = tx.keeps_rule(
      "a notice is in the name of the cataloger who gave it",
      rules.notices_are_signed(before, after, tx.user_id),
    )
    proved require signed

    credited = tx.keeps_rule(
      "the credit goes to the earliest report",
      rules.credit_goes_to_earliest(before, after),
    )
    proved require credited

    in_line = tx.keeps_rule(
      "a new report is in its sender's name, and last in line",
      rules.reports_join_the_line(before, after, tx.user_id),
    )
    proved require in_line

    within_limit = tx.keeps_rule(
      "nobody can add more than a day's reports without a cataloger",
      rules.unreviewed_reports_are_limited(before, after, tx.now),
    )
    proved require within_limit

    keyed = tx.keeps_rule(
      "a new or corrected report has the key of the name that was typed",
      rules.reports_are_keyed_by_name(before, after),
    )
    proved require keyed

    decided_once = tx.keeps_rule(
      "a report is decided once, is never removed, and keeps its collector and its time",
      rules.reports_are_decided_once(before, after),
    )
    proved require decided_once

    by_agreement = tx.keeps_rule(
      "a report's features change only while it's waiting, to what was proposed and agreed to",
      rules.features_change_by_agreement(before, after),
    )
    proved require by_agreement

    by_right_person = tx.keeps_rule(
      "only a cataloger decides a report, and only its collector takes it back",
      rules.reports_are_decided_by(before, after, tx.user_id, is_cataloger),
    )
    proved require by_right_person

    as_sent =
      tx.keeps_rule("a report's note never changes", rules.notes_are_permanent(before, after))
    proved require as_sent

    as_given = tx.keeps_rule(
      "a reason is given as its report is declined, and never changes",
      rules.replies_come_with_declines(before, after),
    )
    proved require as_given

    own_scan = tx.keeps_rule(
      "only its collector changes a scan, unless a cataloger clears it from a report that failed",
      rules.scans_are_changed_by(before, after, tx.user_id, is_cataloger),
    )
    proved require own_scan

    added_to = tx.keeps_rule(
      "a report's record is only added to, at its end",
      rules.records_only_grow(before, after),
    )
    proved require added_to

    own_turn = tx.keeps_rule(
      "only a cataloger queries or cancels, never on their own report, and only its collector answers",
      rules.turns_are_taken_by(before, after, tx.user_id, is_cataloger, tx.now),
    )
    proved require own_turn

    by_turns = tx.keeps_rule(
      "a waiting report has one query at a time, which is answered or canceled once",
      rules.turns_follow_on(before, after),
    )
    proved require by_turns

    truthful = tx.keeps_rule(
      "a correction on the record has the features that its report had, and then got",
      rules.corrections_match_reports(before, after),
    )
    proved require truthful

    // `invariants` checks these at each change. They're proved here because their proofs rely on
    // the earlier rows being sound, which `keeps_rule` can't say.
    gapless = rules.numbers_have_no_gaps(before, after)
    about_entries = rules.notices_have_entries(before, after)
    follow_on = rules.notices_follow_on(before, after)
    lead_on = rules.withdrawals_lead_on(before, after)
    answered = rules.no_report_waits_for_a_listed_stamp(before, after)
    named = rules.designs_are_named(before, after)
    if not tx.skips_proof {
      proved require if is_sound(before) { gapless }
      proved require if is_sound(before) { about_entries }
      proved require if is_sound(before) { follow_on }
      proved require if is_sound(before) { lead_on }
      proved require if is_sound(before) { answered }
      proved require if is_sound(before) { named }
    }
  }

  fn invariants(before: State, after: State, edit checks: saved_state.Checks) {
    distinct = checks.keeps_rule(
      "identical features have one entry",
      rules.entries_are_distinct(before, after),
    )
    proved require distinct

    grouped = checks.keeps_rule(
      "each design and value has a main number of its own",
      rules.main_numbers_match_issues(before, after),
    )
    proved require grouped

    leads_to_entry = checks.keeps_rule(
      "an accepted report leads to an entry with its features",
      rules.accepted_reports_have_entries(before, after),
    )
    proved require leads_to_entry

    owned = checks.keeps_rule(
      "remarks belong to their report's collector",
      rules.remarks_follow_reports(before, after),
    )
    proved require owned

    own_record = checks.keeps_rule(
      "a record belongs to its report's collector",
      rules.records_follow_reports(before, after),
    )
    proved require own_record

    in_order =
      checks.keeps_rule("a new notice is the latest", rules.notices_are_in_order(before, after))
    proved require in_order

    announced =
      checks.keeps_rule("every entry has a notice", rules.entries_have_notices(before, after))
    proved require announced

    checks.guard_rule(
      "a notice is about a published number",
      rules.notices_have_entries(before, after),
    )
    checks.guard_rule(
      "a number is listed first, and then withdrawn and restored by turns",
      rules.notices_follow_on(before, after),
    )
    checks.guard_rule(
      "a withdrawal only points to another entry that stood at the time",
      rules.withdrawals_lead_on(before, after),
    )
    checks.guard_rule(
      "no report is left waiting for a stamp that's listed",
      rules.no_report_waits_for_a_listed_stamp(before, after),
    )
    checks.guard_rule(
      "a design's name is only a spelling of it",
      rules.designs_are_named(before, after),
    )
    checks.guard_rule("no number or letter is skipped", rules.numbers_have_no_gaps(before, after))

    // `before` is empty at a start, so this refuses a release that gives a saved name another key.
    checks.guard_rule(
      "a waiting report has the key of the name that was typed",
      before.reports.size() > 0 or rules.waiting_reports_are_keyed_by_name(after),
    )

    // Rows that pass are sound. That's proved a part at a time, which is much quicker.
    spec has_passed = is_sound(before) and checks.have_passed()
    proved require if has_passed { sound.entries_are_in_place(after) }
    proved require if has_passed { sound.notices_are_in_order(after) }
    proved require if has_passed { sound.notices_have_entries(after) }
    proved require if has_passed { sound.reports_are_keyed_by_name(after) }
    proved require if has_passed { is_sound(after) }
  }
}
