// What each rule that state.stet lists means. Each is given the data as it was before a change and
// as it is after. One that takes `tx` is about changes, and any other is about how rows fit
// together.
//
// `keeps_rule` checks a rule as the server saves, and names it in the log if it's broken. The
// `proved require` that follows has it proved of every mutation too.
import time
import server/private_rows { Private }
import server/saved_state { Checks, Tx }
import ./history
import ./identity { design_key, has_letter_or_digit }
import ./roles { Role }
import ./sound
import ./state { Act, Reason, Remarks, Report, Scan, State }

// This doesn't ask access.stet, or a mistake there would change the rules along with the code.
fn is_cataloger(tx: Tx) -> Bool { tx.role >= Role.cataloger.rank() }

// ## Names

pub fn only_catalogers_name_others(before: State, after: State, edit tx: Tx) {
  holds = is_cataloger(tx) or after.names.all_changes(before.names, (id, _, _) => id == tx.user_id)
  kept = tx.keeps_rule("only a cataloger can set someone else's name", holds)
  proved require kept
}

// A cataloger isn't the bureau when it comes to their own name.
pub fn only_the_bureau_changes_held_names(before: State, after: State, edit tx: Tx) {
  holds = after.held_names.all_changes(
    before.held_names,
    (id, _, _) => is_cataloger(tx) and id != tx.user_id,
  )
    and after.names.all_changes(before.names, (id, old_name, _) => {
      old_name is none or not before.held_names.has(id) or (is_cataloger(tx) and id != tx.user_id)
    })

  kept = tx.keeps_rule("only the bureau changes or releases a name that it has set", holds)
  proved require kept
}

// ## Entries

pub fn numbers_are_permanent(before: State, after: State, edit tx: Tx) {
  holds = after.entries.all_old_rows(before.entries, _ => false)
  kept = tx.keeps_rule("a published number is never changed or reused", holds)
  proved require kept
}

pub fn notices_are_permanent(before: State, after: State, edit tx: Tx) {
  holds = after.notices.all_old_rows(before.notices, _ => false)
  kept = tx.keeps_rule("a notice is never edited or erased", holds)
  proved require kept
}

pub fn only_catalogers_change_the_catalog(before: State, after: State, edit tx: Tx) {
  holds = is_cataloger(tx)
    or (after.entries.all_changes(before.entries, (_, _, _) => false)
      and after.notices.all_changes(before.notices, (_, _, _) => false)
      and after.designs.all_changes(before.designs, (_, _, _) => false))
  kept = tx.keeps_rule("only a cataloger can change the catalog", holds)
  proved require kept
}

pub fn entries_are_distinct(before: State, after: State, edit checks: Checks) {
  holds = after.entries.all_new_values(
    before.entries,
    entry => entry.fingerprint.index_key(),
    key => after.entries.count_by(it => it.fingerprint, key) <= 1,
  )
  kept = checks.keeps_rule("identical features have one entry", holds)
  proved require kept
}

pub fn main_numbers_match_issues(before: State, after: State, edit checks: Checks) {
  holds = after.entries.all_changes(before.entries, (position, _, new_entry) => {
    entry = new_entry else return false
    first = after.entries.get((entry.number.main, 0)) else return false
    position == entry.number.position() and first.fingerprint.issue() == entry.fingerprint.issue()
  })
    and after.entries.all_new_values(
      before.entries,
      entry => entry.fingerprint.issue(),
      issue => after.entries.count_by(it => it.issue, issue) <= 1,
    )
  kept = checks.keeps_rule("each design and value has a main number of its own", holds)
  proved require kept
}

pub fn numbers_have_no_gaps(before: State, after: State) -> Bool {
  after.entries.all_changes(before.entries, ((main, variety), _, _) => {
    if variety > 0 { return after.entries.has((main, variety - 1)) }
    main == 1 or after.entries.has((main - 1, 0))
  })
}

// Entries never change, but a design that could be renamed would change what their numbers mean.
pub fn designs_are_named(before: State, after: State) -> Bool {
  after.designs.all_changes(before.designs, (key, _, name) => name.map(it => design_key(it)) == key)
    and after.entries.all_new_values(
      before.entries,
      entry => entry.fingerprint.design_key,
      key => after.designs.has(key),
    )
}

// ## Notices

// With no id to spare, a new notice is always the latest.
pub fn notices_are_in_order(before: State, after: State, edit checks: Checks) {
  holds = after.notices.all_changes(before.notices, (id, _, notice) => {
    notice is not none and 1 <= id <= after.notices.size()
  })

  kept = checks.keeps_rule("a new notice is the latest", holds)
  proved require kept
}

pub fn notices_have_entries(before: State, after: State) -> Bool {
  after.notices.all_new_values(
    before.notices,
    notice => notice.number,
    number => after.entries.has(number.position()),
  )
}

pub fn entries_have_notices(before: State, after: State, edit checks: Checks) {
  holds = after.entries.all_new_values(
    before.entries,
    entry => entry.number,
    number => after.notices.count_by(it => it.number, number.position()) > 0,
  )
  kept = checks.keeps_rule("every entry has a notice", holds)
  proved require kept
}

pub fn notices_follow_on(before: State, after: State) -> Bool {
  after.notices.all_changes(before.notices, (id, _, new_notice) => {
    notice = new_notice else return false
    previous = history.last_event(after, notice.number, before: id)
    match notice.event {
      :listed => previous is none
      :withdrawn(_) => previous is some(:listed | :restored(_))
      :restored(_) => previous is some(:withdrawn(_))
    }
  })
}

pub fn withdrawals_lead_on(before: State, after: State) -> Bool {
  after.notices.all_changes(before.notices, (id, _, new_notice) => {
    notice = new_notice else return false
    :withdrawn(withdrawal) = notice.event else return true
    instead = withdrawal.see else return true
    instead != notice.number
      and history.last_event(after, instead, before: id) is some(:listed | :restored(_))
  })
}

pub fn notices_are_signed(before: State, after: State, edit tx: Tx) {
  holds = after.notices.all_new_values(
    before.notices,
    notice => notice.cataloger_id,
    id => id == tx.user_id,
  )
  kept = tx.keeps_rule("a notice is in the name of the cataloger who gave it", holds)
  proved require kept
}

// ## Reports

pub fn credit_goes_to_earliest(before: State, after: State, edit tx: Tx) {
  holds = after.entries.all_changes(before.entries, (_, _, new_entry) => {
    entry = new_entry else return true
    credited = before.reports.get(entry.report_id) else return false
    rivals = before.reports.all_with_key(it => it.waiting, entry.fingerprint.index_key()).keys()
    credited.status is :waiting
      and credited.fingerprint == entry.fingerprint
      and rivals.all(id => entry.report_id <= id)
  })

  kept = tx.keeps_rule("the credit goes to the earliest report", holds)
  proved require kept
}

pub fn accepted_reports_have_entries(before: State, after: State, edit checks: Checks) {
  holds = after.reports.all_changes(before.reports, (_, _, new_report) => {
    report = new_report else return true
    :accepted(number) = report.status else return true
    after.entries.get(number.position())?.fingerprint == report.fingerprint
  })

  kept = checks.keeps_rule("an accepted report leads to an entry with its features", holds)
  proved require kept
}

// This could be broken by a report of a stamp that stands, or by a notice that makes one stand.
pub fn no_report_waits_for_a_listed_stamp(before: State, after: State) -> Bool {
  after.reports.all_changes(before.reports, (_, _, new_report) => {
    report = new_report else return true
    if report.status is not :waiting { return true }
    (_, entry) =
      after.entries.find(it => it.fingerprint, report.fingerprint.index_key()) else return true
    history.withdrawal(after, entry.number) is not none
  })
    and after.notices.all_changes(before.notices, (_, _, new_notice) => {
      notice = new_notice else return false
      entry = after.entries.get(notice.number.position()) else return false
      after.reports.count_by(it => it.waiting, entry.fingerprint.index_key()) == 0
        or history.withdrawal(after, notice.number) is not none
    })
}

pub fn reports_join_the_line(before: State, after: State, edit tx: Tx) {
  holds = after.reports.all_changes(before.reports, (id, old_report, new_report) => {
    (none, some(added)) = (old_report, new_report) else return true
    added.collector_id == tx.user_id
      and added.status is :waiting
      and id == before.reports.size() + 1
  })

  kept = tx.keeps_rule("a new report is in its sender's name, and last in line", holds)
  proved require kept
}

// Anyone can join and no report is ever removed, so this keeps one account from filling the server.
pub const max_unreviewed_per_day = 200

pub fn unreviewed_reports_are_limited(before: State, after: State, edit tx: Tx) {
  holds = after.reports.all_changes(before.reports, (_, old_report, new_report) => {
    (none, some(added)) = (old_report, new_report) else return true
    today = after.reports.count_by(it => it.unreviewed, (added.collector_id, time.date(tx.now)))
    added.sent == tx.now and today <= max_unreviewed_per_day
  })

  kept = tx.keeps_rule("nobody can add more than a day's reports without a cataloger", holds)
  proved require kept
}

pub fn reports_are_keyed_by_name(before: State, after: State, edit tx: Tx) {
  holds = after.reports.all_changes(before.reports, (_, old_report, new_report) => {
    report = new_report else return true
    (old_report is some(previous) and has_same_features(previous, report))
      or is_keyed_by_name(report)
  })

  kept = tx.keeps_rule("a new or corrected report has the key of the name that was typed", holds)
  proved require kept
}

// For the rows that a release starts with. A decided report isn't tested, since it can't be mended
// and its key no longer matters.
pub fn waiting_reports_are_keyed_by_name(db: State) -> Bool {
  claim if result { sound.reports_are_keyed_by_name(db) }

  for row in db.reports.all() {
    invariant every id, seen in db.reports.contents() {
      if _rest.rows_left().get(id) is none { sound.is_keyed_by_name(seen) }
    }

    report = row.value()
    if report.status is :waiting and not is_keyed_by_name(report) { return false }
  }

  true
}

fn is_keyed_by_name(report: Report) -> Bool {
  key = design_key(report.design)
  report.fingerprint.design_key == key and has_letter_or_digit(key)
}

fn has_same_features(a: Report, b: Report) -> Bool {
  a.design == b.design and a.fingerprint == b.fingerprint
}

pub fn reports_are_decided_once(before: State, after: State, edit tx: Tx) {
  holds = after.reports.all_changes(before.reports, (_, old_report, new_report) => {
    previous = old_report else return true
    current = new_report else return false
    previous == Report {
      ..current,
      design: previous.design,
      fingerprint: previous.fingerprint,
      status: :waiting,
    }
  })

  kept = tx.keeps_rule(
    "a report is decided once, is never removed, and keeps its collector and its time",
    holds,
  )
  proved require kept
}

// `turns_are_taken_by_the_right_person` says who may propose, and who may agree.
pub fn features_change_by_agreement(before: State, after: State, edit tx: Tx) {
  holds = after.reports.all_changes(before.reports, (id, old_report, new_report) => {
    (some(previous), some(current)) = (old_report, new_report) else return true
    if has_same_features(previous, current) { return true }
    last = before.turns.count_under(id)
    previous.status is :waiting
      and current.status is :waiting
      and act_at(before, id, last) is some(:proposed(_, correction))
      and act_at(after, id, last + 1) is some(:agreed(_))
      and current.features() == correction.after
  })

  kept = tx.keeps_rule(
    "a report's features change only while it's waiting, to what was proposed and agreed to",
    holds,
  )
  proved require kept
}

pub fn reports_are_decided_by_the_right_person(before: State, after: State, edit tx: Tx) {
  holds = after.reports.all_changes(before.reports, (_, _, new_report) => {
    report = new_report else return true
    match report.status {
      :waiting => true
      :accepted(_) | :declined => is_cataloger(tx)
      :taken_back => report.collector_id == tx.user_id
    }
  })

  kept =
    tx.keeps_rule("only a cataloger decides a report, and only its collector takes it back", holds)
  proved require kept
}

// ## Remarks

// main.stet lets `State.rules` call this, and stops any query or mutation that would.
fn opened<T: Copy + Owned>(stored: Private<T>) -> T {
  stored.read(private_rows.read_as(stored.owner)) else panic("a row's owner can read it")
}

pub fn notes_are_permanent(before: State, after: State, edit tx: Tx) {
  holds = after.remarks.all_changes(before.remarks, (_, old_row, new_row) => {
    previous = old_row else return true
    current = new_row else return false
    opened(previous).note == opened(current).note
  })

  kept = tx.keeps_rule("a report's note never changes", holds)
  proved require kept
}

// A report is decided once, so its reply can only be written once.
pub fn replies_come_with_declines(before: State, after: State, edit tx: Tx) {
  holds = after.remarks.all_changes(before.remarks, (id, old_row, new_row) => {
    reply_in(old_row) == reply_in(new_row) or is_being_declined(before, after, id)
  })
    and after.reports.all_changes(before.reports, (id, _, _) => {
      not is_being_declined(before, after, id) or reply_in(after.remarks.get(id)) is not none
    })

  kept = tx.keeps_rule("a reason is given as its report is declined, and never changes", holds)
  proved require kept
}

fn is_being_declined(before: State, after: State, id: Int) -> Bool {
  before.reports.get(id)?.status is some(:waiting)
    and after.reports.get(id)?.status is some(:declined)
}

fn reply_in(row: Private<Remarks>?) -> Reason? { opened(try row).reply }
fn scan_in(row: Private<Remarks>?) -> Scan? { opened(try row).scan }

pub fn scans_are_changed_by_the_right_person(before: State, after: State, edit tx: Tx) {
  holds = after.remarks.all_changes(before.remarks, (id, old_row, new_row) => {
    if scan_in(old_row) == scan_in(new_row) or new_row?.owner == tx.user_id { return true }
    is_cataloger(tx)
      and scan_in(new_row) is none
      and after.reports.get(id)?.status is some(:declined | :taken_back)
  })

  kept = tx.keeps_rule(
    "only its collector changes a scan, unless a cataloger clears it from a report that failed",
    holds,
  )
  proved require kept
}

pub fn remarks_follow_reports(before: State, after: State, edit checks: Checks) {
  holds = after.remarks.all_changes(before.remarks, (id, _, remarks) => {
    remarks?.owner == after.reports.get(id)?.collector_id
  })

  kept = checks.keeps_rule("remarks belong to their report's collector", holds)
  proved require kept
}

// ## Records

pub fn records_only_grow(before: State, after: State, edit tx: Tx) {
  holds = after.turns.all_changes(before.turns, ((id, place), old_row, _) => {
    old_row is none and place == before.turns.count_under(id) + 1
  })

  kept = tx.keeps_rule("a report's record is only added to, at its end", holds)
  proved require kept
}

pub fn turns_are_taken_by_the_right_person(before: State, after: State, edit tx: Tx) {
  holds = after.turns.all_changes(before.turns, ((id, _), _, new_row) => {
    turn = opened(new_row else return true)
    is_own = before.reports.get(id)?.collector_id == tx.user_id
    is_allowed = match turn.act {
      :asked(_) | :proposed(_, _) | :canceled => is_cataloger(tx) and not is_own
      :answered(_) | :agreed(_) | :said_no(_) => is_own
    }

    is_allowed and turn.user_id == tx.user_id and turn.at == tx.now
  })

  kept = tx.keeps_rule(
    "only a cataloger queries or cancels, never on their own report, and only its collector answers",
    holds,
  )
  proved require kept
}

pub fn turns_follow_on(before: State, after: State, edit tx: Tx) {
  holds = after.turns.all_changes(before.turns, ((id, place), _, new_row) => {
    turn = opened(new_row else return true)
    previous = act_at(before, id, place - 1)
    is_open = previous is some(:asked(_) | :proposed(_, _))
    follows = match turn.act {
      :asked(_) | :proposed(_, _) => not is_open
      :canceled => is_open
      :answered(_) => previous is some(:asked(_))
      :agreed(_) | :said_no(_) => previous is some(:proposed(_, _))
    }

    follows and before.reports.get(id)?.status is some(:waiting)
  })

  kept = tx.keeps_rule(
    "a waiting report has one query at a time, which is answered or canceled once",
    holds,
  )
  proved require kept
}

// The features as first sent are only kept in the first correction, so that has to be true.
pub fn corrections_match_reports(before: State, after: State, edit tx: Tx) {
  holds = after.turns.all_changes(before.turns, ((id, place), _, new_row) => {
    match opened(new_row else return true).act {
      :proposed(_, correction) => before.reports.get(id)?.features() == correction.before
      :agreed(_) => act_at(before, id, place - 1) is some(:proposed(_, correction))
        and after.reports.get(id)?.features() == correction.after
      else => true
    }
  })

  kept = tx.keeps_rule(
    "a correction on the record has the features that its report had, and then got",
    holds,
  )
  proved require kept
}

fn act_at(db: State, id: Int, place: Int) -> Act? { opened(try db.turns.get((id, place))).act }

pub fn records_follow_reports(before: State, after: State, edit checks: Checks) {
  holds = after.turns.all_changes(before.turns, ((id, _), _, turn) => {
    turn?.owner == after.reports.get(id)?.collector_id
  })

  kept = checks.keeps_rule("a record belongs to its report's collector", holds)
  proved require kept
}
