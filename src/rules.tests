// These tests break each rule on purpose. The mutations never do, so nothing else would notice if a
// rule were weakened or removed.
import server/attachments
import server/backend_uploads { SavedFile }
import server/saved_state
import ../share/features { Features }
import ./identity { Fingerprint }
import ./roles { Role }
import ./state { Correction, Entry, Event, Notice, Status, Turn, Withdrawal }
import ./helpers/specimens { numbered, specimen, toned }

// Publishes an entry with its listing, and accepts its reports.
fn put_entry(edit db: State, label: Str, features: Features, credit: Int? = none) {
  put_bare_entry(edit db, label, features, credit: credit)
  add_notice(edit db, label, :listed)
  accept_all(edit db, label, features)
}

fn accept_all(edit db: State, label: Str, features: Features) {
  for (id, report) in db.reports.all().to_list() {
    if report.status is :waiting and report.fingerprint == Fingerprint(features) {
      set_status(edit db, id, :accepted(numbered(label)))
    }
  }
}

// Credits the first report that has these features, unless it's given another.
fn put_bare_entry(edit db: State, label: Str, features: Features, credit: Int? = none) {
  (number, fingerprint) = (numbered(label), Fingerprint(features))
  first = db.reports.all().to_list().first_where(row => row.1.fingerprint == fingerprint)?.0
  db.designs.put(fingerprint.design_key, features.design)
  db.entries.put(number.position(), Entry {
    number,
    fingerprint,
    report_id: credit else first else 0,
  })
}

fn put_report(
  edit db: State,
  id: Int,
  collector_id: Str,
  features: Features,
  status: Status = :waiting,
) {
  (design, fingerprint) = (features.design, Fingerprint(features))
  db.reports.put(id, Report { collector_id, design, fingerprint, sent: Moment.epoch(), status })
}

fn set_status(edit db: State, id: Int, status: Status) {
  _ = db.reports.update(id, report => { report.status = status })
}

fn decline(edit db: State, id: Int) {
  set_status(edit db, id, :declined)
  edit_remarks(edit db, id, remarks => { remarks.reply = "A forgery" })
}

fn edit_remarks(edit db: State, id: Int, change: fn(edit Remarks)) {
  owner = db.reports.get(id)?.collector_id else panic("there's no such report")
  var remarks = db.remarks.get(id).map(row => opened(row)) else Remarks { note: "" }
  change(edit remarks)
  db.remarks.put(id, Private(owner, remarks))
}

fn notice(label: Str, event: Event) -> Notice {
  Notice { number: numbered(label), event, cataloger_id: "cat", at: Moment.epoch() }
}

fn add_notice(edit db: State, label: Str, event: Event) {
  db.notices.put(db.notices.size() + 1, notice(label, event))
}

fn withdrawn(see: Str? = none) -> Event {
  :withdrawn(Withdrawal { reason: "A fake.", see: see.map(label => numbered(label)) })
}

const withdrawal = notice("1", withdrawn())
const restored = Event.restored("It's genuine.")

// No. 1 is published, from report 1. Ann and then Bo have reported it on laid paper. Cy has
// reported the 10c, and Di the 20c.
fn starting_state() -> State {
  var db = State {}
  put_entry(edit db, "1", specimen())
  put_report(edit db, 1, "cat", specimen(), :accepted(numbered("1")))
  put_report(edit db, 2, "ann", specimen(paper: :laid))
  put_report(edit db, 3, "bo", specimen(paper: :laid))
  put_report(edit db, 4, "cy", specimen(value: 10))
  put_report(edit db, 5, "di", specimen(value: 20))
  db
}

// No. 1 has since been withdrawn, and Cy has reported it again.
fn reported_again() -> State {
  var db = starting_state()
  add_notice(edit db, "1", withdrawn())
  put_report(edit db, 6, "cy", specimen())
  db
}

// Returns the rule that stops `user_id` from making this edit, or "allowed". Cat is the cataloger.
fn outcome(user_id: Str, make_edit: fn(edit State)) -> Text {
  outcome_from(starting_state(), user_id, make_edit)
}

fn outcome_from(before: State, user_id: Str, make_edit: fn(edit State)) -> Text {
  role = if user_id == "cat" { Role.cataloger } else { Role.collector }
  var after = copy before, tx = saved_state.fake_tx(user_id, Moment.epoch(), role.rank())
  make_edit(edit after)
  saved_state.run_rules(before, after, edit tx)
  if tx.broken_rule is some(rule) { "{rule.text()}" } else { "allowed" }
}

test "only a cataloger can set someone else's name" {
  expect outcome(each("ann", "cat"), db => db.names.put("ann", "Ann")) == "allowed"
  expect outcome("bo", db => db.names.put("ann", "Ann")).contains("someone else's name")
}

test "a name that the bureau has set is changed or released only by a cataloger, who isn't its holder" {
  (holder, user_id, expected) = each(
    ("ann", "cat", "allowed"),
    ("ann", "ann", "only the bureau"),
    ("cat", "cat", "only the bureau"),
  )
  var before = starting_state()
  before.names.put(holder, "Ann Reed")
  expect outcome_from(before, user_id, db => db.held_names.put(holder, ())).contains(expected)
  before.held_names.put(holder, ())
  expect outcome_from(before, user_id, db => db.names.put(holder, "The Bureau")).contains(expected)
  expect outcome_from(before, user_id, db => db.names.remove(holder)).contains(expected)
  expect outcome_from(before, user_id, db => db.held_names.remove(holder)).contains(expected)
  expect outcome_from(before, "bo", db => db.held_names.remove(holder)).contains("only the bureau")
}

test "not even a cataloger can change or remove a published number" {
  expect outcome("cat", db => db.entries.remove((1, 0))).contains("never changed")
  expect outcome("cat", db => put_entry(edit db, "1", specimen(value: 10)))
    .contains("never changed")
}

test "only a cataloger can add a notice, and nobody can edit or erase one" {
  expect outcome("cat", db => db.notices.put(2, withdrawal)) == "allowed"
  expect outcome("ann", db => db.notices.put(2, withdrawal)).contains("only a cataloger")
  expect outcome("cat", db => db.notices.put(1, withdrawal)).contains("never edited")
  expect outcome("cat", db => db.notices.remove(1)).contains("never edited")
}

test "a notice can't be in another's name, or slipped in out of turn" {
  expect outcome("cat", db => db.notices.put(2, Notice { ..withdrawal, cataloger_id: "ann" }))
    .contains("in the name of the cataloger")
  expect outcome("cat", db => db.notices.put(each(0, 3), withdrawal)).contains("is the latest")
}

test "a notice needs an entry, and an entry needs its listing" {
  expect outcome("cat", db => add_notice(edit db, "2", each(:listed, withdrawn())))
    .contains("about a published number")
  expect outcome("cat", db => put_bare_entry(edit db, "2", specimen(value: 10)))
    .contains("every entry has a notice")
}

// What the rules make of publishing No. 2 with these notices.
fn outcome_of_history(events: [Event]) -> Text {
  outcome("cat", db => {
    put_bare_entry(edit db, "2", specimen(value: 10))
    accept_all(edit db, "2", specimen(value: 10))
    for event in events { add_notice(edit db, "2", event) }
  })
}

test "a number is listed once, and is then withdrawn and restored by turns" {
  expect outcome_of_history([:listed, withdrawn(), restored, withdrawn()]) == "allowed"
  histories: List<List<Event>> = [
    [withdrawn()],
    [restored],
    [:listed, :listed],
    [:listed, restored],
    [:listed, withdrawn(), :listed],
    [:listed, withdrawn(), withdrawn()],
    [:listed, withdrawn(), restored, restored],
  ]
  for events in histories { expect outcome_of_history(events).contains("by turns") }
}

test "a withdrawal can't point to itself, or to a number that was never published" {
  expect outcome_of_history([:listed, withdrawn(see: "1")]) == "allowed"
  expect outcome_of_history([:listed, withdrawn(see: each("2", "3", "1a"))])
    .contains("stood at the time")
}

test "what counts is whether the other entry stood at the time, and not whether it does now" {
  (first, second, expected) = each(
    (notice("2", withdrawn(see: "1")), withdrawal, "allowed"),
    (withdrawal, notice("2", withdrawn(see: "1")), "stood at the time"),
  )
  said = outcome("cat", db => {
    put_entry(edit db, "2", specimen(value: 10))
    db.notices.put(3, first)
    db.notices.put(4, second)
  })

  expect said.contains(expected)
}

test "only a cataloger can publish a number" {
  expect outcome("cat", db => put_entry(edit db, "1a", specimen(paper: :laid))) == "allowed"
  expect outcome("ann", db => put_entry(edit db, "1a", specimen(paper: :laid)))
    .contains("only a cataloger")
}

test "a stamp can't be given any number but the right one" {
  (label, features, rule) = each(
    ("1a", specimen(value: 10), "main number of its own"),
    ("2", specimen(paper: :laid), "main number of its own"),
    ("2a", specimen(value: 10), "main number of its own"),
    ("1b", specimen(paper: :laid), "skipped"),
    ("3", specimen(value: 10), "skipped"),
  )
  expect outcome("cat", db => put_entry(edit db, label, features)).contains(rule)
}

test "identical features can't have a second entry" {
  expect outcome_from(
    reported_again(),
    "cat",
    db => put_entry(edit db, "1a", specimen(), credit: 6),
  ).contains("one entry")
}

test "the credit can't go to a later report, or to one of another stamp" {
  id = each(1, 3, 4, 99)
  expect outcome("cat", db => put_entry(edit db, "1a", specimen(paper: :laid), credit: id))
    .contains("the earliest report")
}

test "a report can't be accepted as a number that isn't its stamp's" {
  status = Status.accepted(numbered(each("1", "1a")))
  expect outcome("cat", db => set_status(edit db, 2, status)).contains("leads to an entry")
}

test "an entry can't be published while one of its reports is left waiting" {
  said = outcome("cat", db => {
    put_entry(edit db, "1a", specimen(paper: :laid))
    set_status(edit db, each(2, 3), :waiting)
  })

  expect said.contains("left waiting")
}

test "an entry can't be restored while a report of it is left waiting" {
  before = reported_again()
  expect outcome_from(before, "cat", db => add_notice(edit db, "1", restored))
    .contains("left waiting")
  said = outcome_from(before, "cat", db => {
    add_notice(edit db, "1", restored)
    accept_all(edit db, "1", specimen())
  })

  expect said == "allowed"
}

test "a stamp that has a number can only be reported while it's withdrawn" {
  expect outcome("ann", db => put_report(edit db, 6, "ann", specimen())).contains("left waiting")
  expect outcome_from(reported_again(), "ann", db => put_report(edit db, 7, "ann", specimen()))
    == "allowed"
}

test "a design can be respelled, but not renamed or removed" {
  expect outcome("cat", db => db.designs.put("frigatebird", "Frigate Bird")) == "allowed"
  expect outcome("ann", db => db.designs.put("frigatebird", "Frigate Bird"))
    .contains("only a cataloger")
  expect outcome("cat", db => db.designs.put("frigatebird", "Schooner")).contains("only a spelling")
  expect outcome("cat", db => db.designs.remove("frigatebird")).contains("only a spelling")
}

test "a new report can't use another's name, jump the line or arrive decided" {
  find = specimen(value: 10)
  expect outcome("ann", db => put_report(edit db, 6, "ann", find)) == "allowed"
  expect outcome("cat", db => put_report(edit db, 6, "ann", find)).contains("sender's name")
  expect outcome("ann", db => put_report(edit db, 0, "ann", find)).contains("last in line")
  expect outcome("cat", db => put_report(edit db, 6, "cat", find, :declined))
    .contains("a new report")
}

test "a day's limit counts the reports that are waiting or taken back, and can't be backdated" {
  var db = starting_state()
  status = each(Status.waiting, :taken_back, :declined)
  for id in 6..=205 { put_report(edit db, id, "eve", specimen(value: 50), status) }

  answer = outcome_from(db, "eve", after => put_report(edit after, 206, "eve", specimen(value: 7)))
  expect answer.contains(if status is :declined { "allowed" } else { "a day's reports" })

  backdated = outcome("eve", after => {
    put_report(edit after, 6, "eve", specimen(value: 7))
    _ = after.reports.update(6, report => { report.sent = report.sent - 24h })
  })

  expect backdated.contains("a day's reports")
}

fn misnamed(status: Status = :waiting) -> Report {
  fingerprint = Fingerprint(specimen(value: 50))
  Report { collector_id: "ann", design: "Schooner", fingerprint, sent: Moment.epoch(), status }
}

test "a new report's key is that of its design's name, which has a letter or a digit" {
  expect outcome("ann", db => db.reports.put(6, misnamed())).contains("key of the name")
  expect outcome("ann", db => put_report(edit db, 6, "ann", specimen(design: "?!")))
    .contains("key of the name")
}

test "a release that gives a saved name another key can't start" {
  var db = starting_state()
  db.reports.put(6, misnamed(status: :declined))
  expect waiting_reports_are_keyed_by_name(db) and designs_are_named(State {}, db)
  db.reports.put(7, misnamed())
  expect not waiting_reports_are_keyed_by_name(db)
  db.designs.put("sea&sky", "Sea & Sky")
  expect not designs_are_named(State {}, db)
}

test "a report can't be edited, removed or decided again" {
  expect outcome("ann", db => put_report(edit db, 2, "ann", specimen(value: 10)))
    .contains("proposed and agreed to")
  expect outcome("ann", db => put_report(edit db, 2, "bo", specimen(paper: :laid)))
    .contains("keeps its collector")
  expect outcome("ann", db => _ =
      db.reports.update(2, report => { report.sent = report.sent - 1h }))
    .contains("keeps its collector and its time")
  expect outcome("cat", db => db.reports.remove(2)).contains("decided once")
  expect outcome("cat", db => set_status(edit db, 1, each(:declined, :waiting)))
    .contains("decided once")
}

test "only a cataloger declines a report, and only its collector takes it back" {
  expect outcome("cat", db => decline(edit db, 2)) == "allowed"
  expect outcome("ann", db => set_status(edit db, 2, :taken_back)) == "allowed"
  expect outcome("bo", db => set_status(edit db, 2, :declined)).contains("only a cataloger")
  expect outcome(each("bo", "cat"), db => set_status(edit db, 2, :taken_back))
    .contains("only its collector")
}

test "a report's remarks can't be handed to someone else" {
  remarks = Remarks { note: "In my safe" }
  expect outcome("ann", db => db.remarks.put(2, Private("ann", remarks))) == "allowed"
  expect outcome("bo", db => db.remarks.put(2, Private("bo", remarks))).contains("remarks belong")
}

fn scan(id: Str) -> Scan {
  Scan {
    id,
    file: SavedFile { file: attachments.fake_file(id), name: "a.gif", media_type: "image/gif" },
  }
}

// Every report has a note and a scan, and Bo's has been declined.
fn with_remarks() -> State {
  var db = starting_state()
  for id in 1..=5 {
    edit_remarks(edit db, id, remarks => {
      remarks = Remarks { note: "On a postcard", scan: scan("first") }
    })
  }

  decline(edit db, 3)
  db
}

fn outcome_of_remarks(user_id: Str, id: Int, change: fn(edit Remarks)) -> Text {
  outcome_from(with_remarks(), user_id, db => edit_remarks(edit db, id, change))
}

test "nobody can edit or remove a note" {
  (user_id, id) = (each("ann", "cat"), each(1, 2, 3))
  expect outcome_of_remarks(user_id, id, remarks => { remarks.note = "" })
    .contains("note never changes")
  expect outcome_from(with_remarks(), user_id, db => db.remarks.remove(id))
    .contains("note never changes")
}

test "nobody can edit or remove the reason for a decline" {
  reply = each(none, some(Reason("Spam")))
  expect outcome_of_remarks(each("bo", "cat"), 3, remarks => { remarks.reply = reply })
    .contains("a reason is given")
}

test "a decline needs a reason, and a reason needs a decline" {
  expect outcome_from(with_remarks(), "cat", db => decline(edit db, 2)) == "allowed"
  expect outcome("cat", db => set_status(edit db, 2, :declined)).contains("a reason is given")
  expect outcome_of_remarks("cat", each(1, 2), remarks => { remarks.reply = "Spam" })
    .contains("a reason is given")
}

test "only its collector can replace or remove a waiting report's scan" {
  new_scan = each(none, some(scan("second")))
  expect outcome_of_remarks("ann", 2, remarks => { remarks.scan = new_scan }) == "allowed"
  expect outcome_of_remarks(each("bo", "cat"), 2, remarks => { remarks.scan = new_scan })
    .contains("only its collector")
}

test "a cataloger can remove a scan from a report that failed, but can't replace one" {
  expect outcome_of_remarks("cat", 3, remarks => { remarks.scan = none }) == "allowed"
  expect outcome_of_remarks("cat", 3, remarks => { remarks.scan = scan("second") })
    .contains("only its collector")
  expect outcome_of_remarks("ann", 3, remarks => { remarks.scan = none })
    .contains("only its collector")

  var before = with_remarks()
  put_entry(edit before, "2", specimen(value: 10))
  expect outcome_from(before, "cat", db => edit_remarks(edit db, 4, remarks => {
    remarks.scan = none
  })).contains("only its collector")
}

fn turn(user_id: Str, act: Act) -> Turn { Turn { act, user_id, at: Moment.epoch() } }

fn add_turn(edit db: State, id: Int, user_id: Str, act: Act) {
  owner = db.reports.get(id)?.collector_id else panic("there's no such report")
  db.turns.put((id, db.turns.count_under(id) + 1), Private(owner, turn(user_id, act)))
}

const question = Act.asked("Is it mint?")
const answer_yes = Act.answered("Yes")

// Cat has sent this query on Ann's report 2.
fn queried(act: Act = question) -> State {
  var db = starting_state()
  add_turn(edit db, 2, "cat", act)
  db
}

fn outcome_of_turn(before: State, id: Int, user_id: Str, act: Act) -> Text {
  outcome_from(before, user_id, db => add_turn(edit db, id, user_id, act))
}

test "a turn can't be edited, erased or slipped in out of place" {
  other = Private("ann", turn("cat", :asked("Is it used?")))
  expect outcome_from(queried(), "cat", db => db.turns.remove((2, 1))).contains("only added to")
  expect outcome_from(queried(), "cat", db => db.turns.put((2, each(0, 1, 3)), other))
    .contains("only added to")
}

test "a cataloger queries another's report, and its collector answers, each in their own name" {
  refused = "only a cataloger queries"
  expect outcome_of_turn(starting_state(), 2, "cat", question) == "allowed"
  expect outcome_of_turn(queried(), 2, "cat", :canceled) == "allowed"
  expect outcome_of_turn(queried(), 2, "ann", answer_yes) == "allowed"
  for user_id in ["ann", "bo"] {
    expect outcome_of_turn(starting_state(), 2, user_id, question).contains(refused)
    expect outcome_of_turn(queried(), 2, user_id, :canceled).contains(refused)
  }

  expect outcome_of_turn(queried(), 2, each("bo", "cat"), answer_yes).contains(refused)
  expect outcome("cat", db => add_turn(edit db, 2, "di", question)).contains(refused)
  backdated = Turn { ..turn("cat", question), at: Moment.epoch() - 1h }
  expect outcome("cat", db => db.turns.put((2, 1), Private("ann", backdated))).contains(refused)

  var own = starting_state()
  put_report(edit own, 6, "cat", specimen(value: 50))
  expect outcome_of_turn(own, 6, "cat", question).contains(refused)
  add_turn(edit own, 6, "admin", question)
  expect outcome_of_turn(own, 6, "cat", :canceled).contains(refused)
}

test "a query needs a waiting report with none open, and an answer needs an open one" {
  refused = "one query at a time"
  expect outcome_of_turn(queried(), 2, "cat", question).contains(refused)
  var closed = queried()
  match each("answered", "canceled", "declined") {
    "answered" => add_turn(edit closed, 2, "ann", answer_yes)
    "canceled" => add_turn(edit closed, 2, "cat", :canceled)
    else => decline(edit closed, 2)
  }

  for before in [starting_state(), closed] {
    expect outcome_of_turn(before, 2, "ann", answer_yes).contains(refused)
    expect outcome_of_turn(before, 2, "cat", :canceled).contains(refused)
  }

  expect outcome_of_turn(with_remarks(), 3, "cat", question).contains(refused)
}

test "a report's record can't be handed to someone else" {
  expect outcome("cat", db => db.turns.put((2, 1), Private("bo", turn("cat", question))))
    .contains("a record belongs")
}

const proposal =
  Act.proposed("Look again", Correction { before: specimen(paper: :laid), after: toned })

fn agree(edit db: State, user_id: Str, features: Features) {
  put_report(edit db, 2, "ann", features)
  add_turn(edit db, 2, user_id, :agreed(none))
}

test "a report's features only change to what was proposed, as its collector agrees" {
  (before, refused) = (queried(act: proposal), "proposed and agreed to")
  expect outcome_from(before, "ann", db => agree(edit db, "ann", toned)) == "allowed"
  expect outcome_from(before, "cat", db => agree(edit db, "cat", toned))
    .contains("only its collector answers")
  for other in [specimen(paper: :chalky), specimen(design: "FRIGATEBIRD", paper: :toned)] {
    expect outcome_from(before, "ann", db => agree(edit db, "ann", other)).contains(refused)
  }

  expect outcome_from(before, "cat", db => put_report(edit db, 2, "ann", toned)).contains(refused)
  expect outcome_from(queried(), "ann", db => agree(edit db, "ann", toned)).contains(refused)
  expect outcome_from(before, "ann", db => {
    agree(edit db, "ann", toned)
    set_status(edit db, 2, :taken_back)
  }).contains(refused)

  var canceled = copy before
  add_turn(edit canceled, 2, "cat", :canceled)
  expect outcome_from(canceled, "ann", db => agree(edit db, "ann", toned)).contains(refused)
}

test "a collector can't propose, and each kind of query has its own answers" {
  expect outcome_of_turn(starting_state(), 2, "cat", proposal) == "allowed"
  expect outcome_of_turn(starting_state(), 2, "ann", proposal).contains("only a cataloger queries")
  expect outcome_of_turn(queried(act: proposal), 2, "ann", :said_no(none)) == "allowed"
  expect outcome_of_turn(queried(act: proposal), 2, "ann", answer_yes).contains("one query")
  expect outcome_of_turn(queried(), 2, "ann", :said_no(none)).contains("one query")
  expect outcome_of_turn(queried(), 2, "cat", proposal).contains("one query")
}

test "the record can't misstate a report's features, and a correction can't misfile it" {
  expect outcome_of_turn(starting_state(), 4, "cat", proposal).contains("on the record")
  expect outcome_of_turn(queried(act: proposal), 2, "ann", :agreed(none)).contains("on the record")
  expect outcome_from(queried(act: proposal), "ann", db => {
    agree(edit db, "ann", toned)
    _ = db.reports.update(2, report => { report.fingerprint.design_key = "schooner" })
  }).contains("key of the name")
}
