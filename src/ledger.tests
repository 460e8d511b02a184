// Runs generated histories against the server and against a paper ledger, which is too plain to be
// wrong in the same way. Keep the ledger apart from the code that it checks.
import calls { Seen }
import extra/data_table { Query }
import server/scenarios
import server/scenarios { TestClient, kill, start }
import ../share/features { Features }
import ./browsing
import ./bulletin
import ./clearing
import ./comparing
import ./desk
import ./inbox
import ./records { RecordVersion }
import ./reports { ShownReport }
import ./scans
import ./state { Event, Note, Reason, Status, UserName }
import ./helpers/accounts {
  clearing_up, id_of, joined, naming, releasing, renaming, set_disabled, signed_in,
}
import ./helpers/querying {
  agree_to, answer_with, ask_about, cancel_query, propose_correction, read_record, say_no_to,
  seen_by,
}
import ./helpers/reporting { accept_report, attach_scan }
import ./helpers/scenes { play }
import ./helpers/specimens { specimen }
import ./helpers/withdrawing { look_up, restore_entry, withdraw_entry }

// There are few stamps and collectors, so that histories are full of clashes.
type Pick = Int where 0 <= it <= 2

data Slip { issue: Pick, variety: Pick, collector: Pick }

data Line {
  main: Int,
  letter: Int,
  slip: Slip,
  is_withdrawn: Bool = false,
  history: Text = "listed",
}

// Each step brings in a report, and then does one of these.
type Action = nothing | accept | decline | take_back | withdraw | restore | remove_scan | restart

// It may then do one of these to a collector's account.
type Measure = rename | set_name | release_name | clear_up

// Before its action, someone may take a turn on a report. `issue` and `variety` are for proposing.
type Verb = ask | propose | cancel | answer | agree | say_no

data Move { verb: Verb, target: u8, issue: Pick = 0, variety: Pick = 0 }

data Step {
  slip: Slip,
  moves: (Move?, Move?) = (none, none),
  action: Action,
  target: u8,
  see: u8? = none,
  has_scan: Bool = false,
  measure: (Measure, Pick)? = none,
}

const names: List<Text> = ["ann", "bo", "cy"]

// All that's kept about a report. `fate` says what has become of it.
data Card {
  slip: Slip,
  first_slip: Slip,
  note: Text,
  has_scan: Bool,
  fate: Text = "waiting",
  reply: Text = "",
  query: LatestQuery = :nothing,
  record: List<Text> = [],
  times_corrected: Int = 0,
}

type LatestQuery = nothing | question | correction(Slip) | answered

fn Card.is_asked(self) -> Bool { @fate == "waiting" and @query is :question | :correction(_) }

// `cards` goes by each report's id.
type Ledger {
  lines: List<Line> = [],
  waiting: List<(Int, Slip)> = [],
  cards: Map<Int, Card> = Map(),
  shown_names: List<Text> = names,
  is_held: List<Bool> = [false, false, false],
}

fn is_same_stamp(a: Slip, b: Slip) -> Bool { a.issue == b.issue and a.variety == b.variety }

fn Line.label(self) -> Text { "{@main}{["", "a", "b"][@letter]}" }

fn Ledger.takes(self, slip: Slip) -> Bool {
  not @waiting.any(it => it.1 == slip)
    and not @lines.any(line => is_same_stamp(line.slip, slip) and not line.is_withdrawn)
}

// The line that this stamp has, or else the one that it would be given.
fn Ledger.line_for(self, slip: Slip) -> Line {
  if @lines.first_where(line => is_same_stamp(line.slip, slip)) is some(line) { return line }
  family = @lines.filter(line => line.slip.issue == slip.issue)
  main_number = family.first()?.main else (@lines.count(line => line.letter == 0) + 1)
  earliest = @waiting.first_where(it => is_same_stamp(it.1, slip))?.1 else slip
  Line { main: main_number, letter: family.size, slip: earliest }
}

fn Ledger.verdict(self, slip: Slip) -> Text {
  line = @line_for(slip)
  standing = if @lines.has(line) {
    if line.is_withdrawn { "withdrawn" } else { "listed" }
  } else {
    if line.letter > 0 { "new_variety" } else { "new_stamp" }
  }

  "{standing} {line.label()}"
}

// The reports that would leave this stamp's line, or come to head it, if their collectors agreed.
fn Ledger.awaited(self, slip: Slip) -> List<Int> {
  var ids = List<Int>()
  for (id, now) in @waiting {
    :correction(corrected) = @cards[id].query else continue
    line = @waiting.filter(it => is_same_stamp(if it.0 == id { corrected } else { it.1 }, slip))
    if is_same_stamp(now, slip) or line.first()?.0 == id { ids.push(id) }
  }

  ids
}

// Who else has had a report of this line's stamp accepted. The cards are in the order of sending.
fn Ledger.others(self, line: Line) -> List<Pick> {
  var others = List<Pick>()
  for _, card in @cards {
    who = card.slip.collector
    if not is_same_stamp(card.slip, line.slip) or not card.fate.starts_with("accepted") { continue }
    if who != line.slip.collector and not others.has(who) { others.push(who) }
  }

  others
}

// Lists or restores this stamp, which answers everyone who has reported it.
fn Ledger.admit(edit self, slip: Slip) {
  line = @line_for(slip)
  if @lines.find(line) is some(at) {
    @lines[at].is_withdrawn = false
    @lines[at].history += ", restored"
  } else {
    @lines.push(line)
  }

  for (id, other) in @waiting {
    if is_same_stamp(other, slip) { @cards[id].fate = "accepted as {line.label()}" }
  }

  @waiting.retain(it => not is_same_stamp(it.1, slip))
}

// Returns how many reports were declined, and how many scans removed.
fn Ledger.clear_up(edit self, collector: Pick, reason: Str) -> (Int, Int) {
  var declined = 0, removed = 0
  for id in @cards.keys() {
    edit card = @cards[id]
    if card.slip.collector != collector or card.fate.starts_with("accepted") { continue }
    if card.has_scan { removed += 1 }
    card.has_scan = false
    if card.fate == "waiting" {
      declined += 1
      card.fate = "declined"
      card.reply = reason
    }
  }

  @waiting.retain(it => it.1.collector != collector)
  (declined, removed)
}

// ## The same steps on both

fn described(slip: Slip) -> Features {
  specimen(
    design: if slip.issue == 1 {
      "Schooner"
    } else if slip.collector == 1 {
      "frigate bird"
    } else {
      "Frigatebird"
    },
    value: if slip.issue == 2 { 10 } else { 5 },
    paper: if slip.variety == 1 { :laid } else { :wove },
    down: if slip.variety == 2 { 25 } else { 28 },
  )
}

fn report(edit ledger: Ledger, collector: TestClient, step: Step) {
  (slip, note) = (step.slip, "Note {ledger.cards.size}")
  sending = Server.reports.send(described(slip), Note.of(note) else panic("it's short"))
  verdict = collector.send(Server.comparing.compare(described(slip))).verdict
  expect "{verdict.standing.name} {verdict.number.label()}" == ledger.verdict(slip)
  if ledger.takes(slip) {
    id = collector.send(sending)
    if step.has_scan { attach_scan(collector, id) }
    ledger.waiting.push((id, slip))
    ledger.cards[id] = Card { slip, first_slip: slip, note, has_scan: step.has_scan }
  } else {
    expect collector.send(sending) fails e and e.message.contains("already")
  }
}

// A move goes to a report that it might work on, if there's one.
fn take_turn(edit ledger: Ledger, cataloger: TestClient, collectors: [TestClient], move: Move) {
  is_query = move.verb is :ask | :propose
  likely =
    ledger.cards.filter((_, it) => if is_query { it.fate == "waiting" } else { it.is_asked() })
  ids = if likely.is_empty() { ledger.cards.keys() } else { likely.keys() }
  id = ids[Int(move.target) % ids.size]
  var card = copy ledger.cards[id]
  collector = collectors[card.slip.collector]
  proposed = Slip { ..card.slip, issue: move.issue, variety: move.variety }
  is_allowed = card.fate == "waiting" and match move.verb {
    :ask => not card.is_asked()
    :propose => not card.is_asked() and proposed != card.slip and ledger.takes(proposed)
    :cancel => card.is_asked()
    :answer => card.query is :question
    :agree => card.query is :correction(corrected) and ledger.takes(corrected)
    :say_no => card.query is :correction(_)
  }

  is_refused = match move.verb {
    :ask => ask_about(cataloger, id, "Well?") fails _
    :propose => propose_correction(cataloger, id, described(proposed)) fails _
    :cancel => cancel_query(cataloger, id) fails _
    :answer => answer_with(collector, id, "Yes") fails _
    :agree => agree_to(collector, id) fails _
    :say_no => say_no_to(collector, id) fails _
  }

  expect is_refused != is_allowed
  if is_refused { return }

  if move.verb is :agree and card.query is :correction(corrected) {
    card.slip = corrected
    card.times_corrected += 1
  }

  (query, written): (LatestQuery, Text) = match move.verb {
    :ask => (:question, "asked: Well?")
    :propose => (:correction(proposed), "proposed: Look again")
    :cancel => (:nothing, "canceled")
    :answer => (:answered, "answered: Yes")
    :agree => (:answered, "agreed: -")
    :say_no => (:answered, "said no: -")
  }

  card.query = query
  card.record.push(written)
  for edit waiting in ledger.waiting {
    if waiting.0 == id { waiting.1 = card.slip }
  }

  ledger.cards[id] = card
}

// A report as it was when the cataloger opened its screen, which is before the step's moves.
data Opened { id: Int, seen: Seen<RecordVersion>, times_corrected: Int }

fn open_report(ledger: Ledger, cataloger: TestClient, step: Step) -> Opened? {
  if ledger.waiting.is_empty() or step.action is not :accept | :decline | :take_back { return none }
  id = ledger.waiting[Int(step.target) % ledger.waiting.size].0
  Opened { id, seen: seen_by(cataloger, id), times_corrected: ledger.cards[id].times_corrected }
}

fn decide(
  edit ledger: Ledger,
  cataloger: TestClient,
  collectors: [TestClient],
  step: Step,
  opened: Opened,
) {
  (id, slip) = (opened.id, copy ledger.cards[opened.id].slip)
  match step.action {
    :accept => {
      awaited = ledger.awaited(slip)
      expect cataloger.send(Server.inbox.review(id)).open_case?.holding_ids.sorted() == awaited
      if not awaited.is_empty() {
        expect accept_report(cataloger, id) fails e and e.message.contains("correction of report")
        return
      }

      expect accept_report(cataloger, id) == ledger.line_for(slip).label()
      ledger.admit(slip)
    }
    :decline => {
      reason = Reason.of("Reason {id}") else panic("it's short")
      is_late = ledger.cards[id].times_corrected > opened.times_corrected
      expect (cataloger.send(Server.desk.decline(opened.seen, reason)) fails _) == is_late
      if is_late { return }
      ledger.cards[id].fate = "declined"
      ledger.cards[id].reply = reason
    }
    else => {
      collectors[slip.collector].send(Server.reports.take_back(id))
      ledger.cards[id].fate = "taken back"
    }
  }

  ledger.waiting.retain(it => it.0 != id)
}

fn withdraw(edit ledger: Ledger, cataloger: TestClient, step: Step) {
  if ledger.lines.is_empty() { return }
  instead = step.see.map(n => copy ledger.lines[Int(n) % ledger.lines.size])
  see = instead.map(it => it.label())
  edit line = ledger.lines[Int(step.target) % ledger.lines.size]
  is_refused = line.is_withdrawn or instead == line or instead?.is_withdrawn == true
  expect (withdraw_entry(cataloger, line.label(), see: see) fails _) == is_refused
  if is_refused { return }
  line.is_withdrawn = true
  line.history += ", withdrawn for {see else "nothing"}"
}

// Few entries are withdrawn, so this picks among those if there are any.
fn restore(edit ledger: Ledger, cataloger: TestClient, step: Step) {
  if ledger.lines.is_empty() { return }
  withdrawn = ledger.lines.filter(line => line.is_withdrawn)
  choices = if withdrawn.is_empty() { copy ledger.lines } else { withdrawn }
  line = choices[Int(step.target) % choices.size]
  expect (restore_entry(cataloger, line.label()) fails _) == not line.is_withdrawn
  if line.is_withdrawn { ledger.admit(line.slip) }
}

fn remove_scan(edit ledger: Ledger, collectors: [TestClient], step: Step) {
  scanned = ledger.cards.filter((_, card) => card.has_scan).keys()
  if scanned.is_empty() { return }
  id = scanned[Int(step.target) % scanned.size]
  collector = collectors[ledger.cards[id].slip.collector]
  scan_id = collector.send(Server.reports.one(id)).scan_id else panic("it has a scan")
  collector.send(Server.scans.remove(id, scan_id))
  ledger.cards[id].has_scan = false
}

// `label` is the new name or the reason.
fn take_measure(
  edit ledger: Ledger,
  cataloger: TestClient,
  edit collector: TestClient,
  measure: Measure,
  who: Pick,
  label: Text,
) {
  name = UserName.of(label) else panic("it's short")
  match measure {
    :rename => {
      expect (collector.send(renaming(collector, name)) fails _) == ledger.is_held[who]
      if not ledger.is_held[who] { ledger.shown_names[who] = name }
    }
    :set_name => {
      cataloger.send(naming(cataloger, names[who], name))
      ledger.shown_names[who] = name
      ledger.is_held[who] = true
    }
    :release_name => {
      cataloger.send(releasing(cataloger, names[who]))
      ledger.is_held[who] = false
    }
    :clear_up => {
      set_disabled(cataloger, names[who], true)
      shown = cataloger.send(Server.clearing.leftovers(id_of(cataloger, names[who])))
      expect (shown.report_count, shown.scan_count) == ledger.clear_up(who, label)
      cataloger.send(clearing_up(cataloger, names[who], Reason.of(label) else panic("it's short")))
      set_disabled(cataloger, names[who], false)
      collector = signed_in(names[who])
    }
  }
}

fn told(event: Event) -> Text {
  match event {
    :listed => "listed"
    :withdrawn(withdrawal) => "withdrawn for {withdrawal.see?.label() else "nothing"}"
    :restored(_) => "restored"
  }
}

fn fate(status: Status) -> Text {
  match status {
    :waiting => "waiting"
    :accepted(number) => "accepted as {number.label()}"
    :declined => "declined"
    :taken_back => "taken back"
  }
}

fn expect_agreement(ledger: Ledger, cataloger: TestClient, collectors: [TestClient]) {
  published = cataloger.send(Server.browsing.list(Query {})).page.rows
  written = ledger.lines.sorted_by(line => (line.main, line.letter))
  expect published.map(it => "{it.number.label()} {it.finder} {it.withdrawal is not none}")
    == written.map(it => "{it.label()} {ledger.shown_names[it.slip.collector]} {it.is_withdrawn}")
  for line in written {
    details = look_up(line.label())
    expect details.history.map(it => told(it.event)).join(", ") == line.history
    expect details.stamp.finder == ledger.shown_names[line.slip.collector]
    expect details.others.names == ledger.others(line).map(who => copy ledger.shown_names[who])
    expect details.others.more == 0
  }

  sent = collectors.flat_map(collector => collector.send(Server.reports.mine()))
  expect sent.map(it => it.id).sorted() == ledger.cards.keys()
  for shown in sent { expect_card(ledger, shown) }
  expect_queries(ledger, cataloger, collectors)

  expect_top_finders(ledger, cataloger.send(Server.bulletin.top_finders()))
}

fn expect_card(ledger: Ledger, shown: ShownReport) {
  card = ledger.cards[shown.id]
  expect (fate(shown.status), shown.note, shown.reply) == (card.fate, card.note, card.reply)
  expect (shown.scan_id is not none) == card.has_scan
  expect shown.features == described(card.slip)
    and (shown.progress is :needs_answer) == card.is_asked()
  if shown.credit is some(credit) {
    expect credit.finder == ledger.shown_names[ledger.line_for(card.slip).slip.collector]
  }
}

fn expect_queries(ledger: Ledger, cataloger: TestClient, collectors: [TestClient]) {
  for id, card in ledger.cards {
    collector = collectors[card.slip.collector]
    expect collector.send(Server.records.of(id)).first_sent == described(card.first_slip)
    expect read_record(collector, id) == card.record.map(written => {
      is_answer = ["answered", "agreed", "said no"].any(verb => written.starts_with(verb))
      "{if is_answer { ledger.shown_names[card.slip.collector] } else { "The Bureau" }} {written}"
    })
  }

  for who, collector in collectors {
    expect collector.send(Server.reports.count_to_answer())
      == ledger.cards.values().count(card => card.slip.collector == who and card.is_asked())
  }

  var finds = List<(Int, Int, Text)>()
  for (id, slip) in ledger.waiting {
    line = ledger.waiting.filter(it => is_same_stamp(it.1, slip))
    cards = line.map(it => copy ledger.cards[it.0])
    mark = if cards.any(card => card.is_asked()) {
      "needs_answer"
    } else if cards.any(card => card.query is :answered) {
      "has_answer"
    } else {
      "quiet"
    }

    if line[0].0 == id { finds.push((id, line.size, mark)) }
  }

  on_desk = cataloger.send(Server.inbox.finds())
  expect on_desk.map(it => (it.first.id, it.report_count, Text(it.progress.name))) == finds
}

// Nothing says which of two equal finders comes first.
fn expect_top_finders(ledger: Ledger, shown: [bulletin.Finder]) {
  var counts = List<(Int, Text)>()
  for collector, name in ledger.shown_names {
    count = ledger.lines.count(line => line.slip.collector == collector and not line.is_withdrawn)
    if count > 0 { counts.push((count, name)) }
  }

  expect shown.map(it => (it.entry_count, it.name)).sorted() == counts.sorted()
  expect shown.map(it => it.entry_count) == counts.map(it => it.0).sorted().reversed()
}

fn run_history(steps: [Step]) {
  play(() => {
    cataloger = signed_in("admin")
    var collectors = names.map(name => joined(name)), ledger = Ledger {}
    for i, step in steps {
      report(edit ledger, collectors[step.slip.collector], step)
      opened = open_report(ledger, cataloger, step)
      for move in [step.moves.0, step.moves.1] {
        take_turn(edit ledger, cataloger, collectors, move else continue)
      }

      match step.action {
        :nothing => {}
        :accept | :decline | :take_back => if opened is some(it) {
          decide(edit ledger, cataloger, collectors, step, it)
        }
        :withdraw => withdraw(edit ledger, cataloger, step)
        :restore => restore(edit ledger, cataloger, step)
        :remove_scan => remove_scan(edit ledger, collectors, step)
        :restart => {
          kill()
          start([])
        }
      }

      if step.measure is some((measure, who)) {
        take_measure(edit ledger, cataloger, edit collectors[who], measure, who, "Step {i}")
      }
    }

    expect_agreement(ledger, cataloger, collectors)
  })
}

test "after any history, the catalog and the reports match the ledger's" (steps: [Step; 16])
    with scenarios {
  set_time_limit(5m)
  run_history(steps)
}

fn step(action: Action, variety: Pick, collector: Pick = 0, target: u8 = 0) -> Step {
  Step { slip: Slip { issue: 0, variety, collector }, action, target }
}

// A random history seldom gets as far as a report of a withdrawn variety.
test "the server matches the ledger if a history starts with a withdrawn stamp being found again" (
  steps: [Step; 6],
) with scenarios {
  set_time_limit(5m)
  (variety, ending) = (each(0, 1), each(Action.restore, :accept))
  opening = [
    step(:accept, 0),
    step(:accept, 1),
    step(:withdraw, 1, target: u8(variety)),
    step(:nothing, variety, collector: 1),
    step(:nothing, 2, collector: 1),
    step(ending, variety, collector: 2),
  ]
  run_history(opening.list() + steps.list())
}

// A random history seldom has a correction open between two lines.
test "the server matches the ledger if a history starts with a correction to a waiting stamp" (
  steps: [Step; 6],
) with scenarios {
  set_time_limit(5m)
  proposal = Move { verb: :propose, target: each(0, 2), variety: 1 }
  reply = each<Move?>(none, Move { verb: :agree, target: 0 })
  opening = [
    step(:nothing, 0),
    step(:nothing, 1, collector: 1),
    Step { ..step(:accept, 0, collector: 2, target: 1), moves: (proposal, reply) },
  ]
  run_history(opening.list() + steps.list())
}

// A random history seldom corrects the very report that's being declined.
test "the server matches the ledger if a history starts with an answer while Decline is open" (
  steps: [Step; 6],
) with scenarios {
  set_time_limit(5m)
  proposal = Move { verb: :propose, target: 0, variety: 1 }
  reply = Move { verb: each(Verb.agree, :say_no), target: 0 }
  run_history([Step { ..step(:decline, 0), moves: (proposal, reply) }].list() + steps.list())
}
