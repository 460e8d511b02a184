// Who may see and do what. Queries and mutations get their rows from these functions, and don't
// test the user themselves. An export that takes `Staff` is for catalogers and admins alone. Where
// people.stet passes `as_staff` to Stet's sign-in, that compares the two accounts' ranks by itself.
import calls
import server/backend { Staff, Tx, User }
import server/members { Member, Members }
import server/private_rows
import ./account
import ./identity { Fingerprint }
import ./roles { Role }
import ./state { Entry, Remarks, Report, State, Turn }
import ./vocabulary { has_reported }

pub fn is_cataloger(user: User) -> Bool { user.role >= Role.cataloger.rank() }
pub fn is_admin(user: User) -> Bool { user.role >= Role.admin.rank() }

pub fn check_may_give_roles(staff: Staff) {
  if not is_admin(User.of_staff(staff)) { fail calls.forbidden("You aren't allowed to do that.") }
}

pub fn check_may_invite_as(staff: Staff, role: Role) {
  if role is not :collector { check_may_give_roles(staff) }
}

// Whether `staff` may disable this person, and so set their name and clear up after them too.
pub fn may_change(staff: Staff, member: Member) -> Bool {
  member.id != staff.id
    and (member.role < staff.role
      or (member.role == staff.role and staff.role >= Role.admin.rank()))
}

// Nobody acts on their own account or a higher one, and only an admin acts on an equal's. Keep this
// apart from may_change, which it checks.
pub spec fn has_authority(everyone: Members, staff: Staff, id: Str) -> Bool {
  member = everyone.get(id) else return false
  member.id != staff.id
    and member.role <= staff.role
    and (member.role != staff.role or staff.role >= Role.admin.rank())
}

const cant_change = "You can't change that account."

pub fn person_to_change(everyone: Members, staff: Staff, id: Str) -> Member {
  member = everyone.get(id) else fail calls.not_found("There's no such account.")
  if not may_change(staff, member) { fail calls.forbidden(cant_change) }
  member
}

// Nobody sets or releases their own name as the bureau. The tests of rank already refuse that, but
// the rule about held names goes by `tx`, so its proof needs this one.
pub fn check_not_own(tx: Tx, id: Str) {
  if id == tx.user_id { fail calls.forbidden(cant_change) }
}

const no_such_report = "There's no such report."

fn may_read(user: User, collector_id: Str) -> Bool { collector_id == user.id or is_cataloger(user) }

pub fn report(db: State, user: User, id: Int) -> Report {
  if db.reports.get(id) is some(saved) and may_read(user, saved.collector_id) { return saved }
  fail calls.not_found(no_such_report)
}

pub fn remarks(db: State, user: User, id: Int) -> Remarks {
  claim if succeeds {
    db.remarks.row(id)?.owner == user.id or user.role >= Role.cataloger.rank()
  }

  stored = db.remarks.get(id) else fail calls.not_found(no_such_report)
  if not may_read(user, stored.owner) { fail calls.not_found(no_such_report) }
  stored.read(private_rows.read_as(stored.owner)) else panic("a row's owner can read it")
}

// This is none if the report's record has no turn at that place.
pub fn turn(db: State, user: User, id: Int, place: Int) -> Turn? {
  claim if succeeds and result is not none {
    db.turns.row((id, place))?.owner == user.id or user.role >= Role.cataloger.rank()
  }

  stored = try db.turns.get((id, place))
  if not may_read(user, stored.owner) { fail calls.not_found(no_such_report) }
  stored.read(private_rows.read_as(stored.owner)) else panic("a row's owner can read it")
}

// Whether they may send and cancel queries on this report.
pub fn may_query(user: User, saved: Report) -> Bool {
  is_cataloger(user) and saved.collector_id != user.id
}

// `tx` has the same user. The rule about turns goes by that, so its proof needs the second test.
pub fn report_to_query(db: State, tx: Tx, user: User, id: Int) -> Report {
  saved = report(db, user, id)
  if not may_query(user, saved) or saved.collector_id == tx.user_id {
    fail calls.forbidden("Only another cataloger can send or cancel a query on your own report.")
  }

  saved
}

pub fn own_report(db: State, user: User, id: Int) -> Report {
  saved = report(db, user, id)
  if saved.collector_id != user.id { fail calls.forbidden("That isn't your report.") }
  saved
}

pub fn own_report_ids(db: State, user: User) -> List<Int> {
  db.reports.all_with_key(it => it.collector, user.id).keys()
}

pub fn waiting_ids_of(db: State, user: User, collector_id: Text) -> List<Int> {
  if not may_read(user, collector_id) { fail calls.not_found(no_such_report) }
  db.reports.all_with_key(it => it.waiting_collector, collector_id).keys()
}

// Every report that this person has sent.
pub fn report_ids_to_clear(
  db: State,
  everyone: Members,
  staff: Staff,
  person_id: Text,
) -> List<Int> {
  if not person_to_change(everyone, staff, person_id).disabled {
    fail calls.invalid("Disable the account before you clear up after it.")
  }

  db.reports.all_with_key(it => it.collector, person_id).keys()
}

pub fn all_waiting_ids(db: State, _: Staff) -> List<Int> {
  db.reports.all_by(it => it.waiting).keys().sorted()
}

// The report and the place in its record of each correction that has proposed this stamp, in order.
// It's inline so that its caller's proof can see which index it walks.
pub inline fn proposals_of(db: State, _: Staff, find: Fingerprint) -> List<(Int, Int)> {
  db.turns.all_with_key(it => it.proposed, find.index_key()).keys()
}

// Who sent the report that an entry credits is public.
pub fn finder_id(db: State, entry: Entry) -> Text {
  db.reports.get(entry.report_id)?.collector_id else panic("reports are never removed")
}

pub fn finder_name(db: State, entry: Entry) -> Text { account.name_of(db, finder_id(db, entry)) }

// So is who sent each accepted report of its stamp, but no other report is. The earliest comes
// first, and an account that has sent several comes up for each.
pub fn reporter_ids(db: State, entry: Entry) -> List<Text> {
  claim every id: Text { result.has(id) == has_reported(db, id, entry.fingerprint) }

  accepted = db.reports.all_with_key(it => it.accepted, entry.fingerprint.index_key())
  accepted.values().map(saved => saved.collector_id)
}
