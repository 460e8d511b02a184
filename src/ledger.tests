// Runs generated histories against the server and against a paper ledger, which is too plain to be
// wrong in the same way. Keep the ledger apart from the code that it checks.
import extra/data_table { Query }
import server/scenarios
import server/scenarios { TestClient, kill, start }
import ../share/features { Features }
import ./account { joined, signed_in }
import ./browsing
import ./comparing
import ./corrections { look_up, restore_entry, withdraw_entry }
import ./desk { accept_report, send_report }
import ./main { play }
import ./reports
import ./specimens { specimen }
import ./state { Event, Status }

// There are few stamps and collectors, so that histories are full of clashes.
type Pick = Int where 0 <= it <= 2

data Slip { issue: Pick, variety: Pick, collector: Pick }

data Line {
  main: Int,
  letter: Int,
  slip: Slip,
  is_withdrawn: Bool = false,
  history: Text = "listed",
}

// Each step brings in a report, and then does one of these.
type Action = nothing | accept | decline | take_back | withdraw | restore | restart
data Step { slip: Slip, action: Action, target: u8, see: u8? = none }

const names: List<Text> = ["ann", "bo", "cy"]

// `fates` says what has become of each report, by its id.
type Ledger {
  lines: List<Line> = [],
  waiting: List<(Int, Slip)> = [],
  fates: Map<Int, Text> = Map(),
}

fn is_same_stamp(a: Slip, b: Slip) -> Bool { a.issue == b.issue and a.variety == b.variety }

fn Line.label(self) -> Text { "{@main}{["", "a", "b"][@letter]}" }

fn Ledger.takes(self, slip: Slip) -> Bool {
  not @waiting.any(it => it.1 == slip)
    and not @lines.any(line => is_same_stamp(line.slip, slip) and not line.is_withdrawn)
}

// The line that this stamp has, or else the one that it would be given.
fn Ledger.line_for(self, slip: Slip) -> Line {
  if @lines.first_where(line => is_same_stamp(line.slip, slip)) is some(line) { return line }
  family = @lines.filter(line => line.slip.issue == slip.issue)
  main_number = family.first()?.main else (@lines.count(line => line.letter == 0) + 1)
  earliest = @waiting.first_where(it => is_same_stamp(it.1, slip))?.1 else slip
  Line { main: main_number, letter: family.size, slip: earliest }
}

fn Ledger.verdict(self, slip: Slip) -> Text {
  line = @line_for(slip)
  standing = if @lines.has(line) {
    if line.is_withdrawn { "withdrawn" } else { "listed" }
  } else {
    if line.letter > 0 { "new_variety" } else { "new_stamp" }
  }

  "{standing} {line.label()}"
}

// Lists or restores this stamp, which answers everyone who has reported it.
fn Ledger.admit(edit self, slip: Slip) {
  line = @line_for(slip)
  if @lines.find(line) is some(at) {
    @lines[at].is_withdrawn = false
    @lines[at].history += ", restored"
  } else {
    @lines.push(line)
  }

  for (id, other) in @waiting {
    if is_same_stamp(other, slip) { @fates[id] = "accepted as {line.label()}" }
  }

  @waiting.retain(it => not is_same_stamp(it.1, slip))
}

// ## The same steps on both

fn described(slip: Slip) -> Features {
  specimen(
    design: if slip.issue == 1 {
      "Schooner"
    } else if slip.collector == 1 {
      "frigate bird"
    } else {
      "Frigatebird"
    },
    value: if slip.issue == 2 { 10 } else { 5 },
    paper: if slip.variety == 1 { :laid } else { :wove },
    down: if slip.variety == 2 { 25 } else { 28 },
  )
}

fn report(edit ledger: Ledger, collector: TestClient, slip: Slip) {
  verdict = collector.send(Server.comparing.compare(described(slip))).verdict
  expect "{verdict.standing.name} {verdict.number.label()}" == ledger.verdict(slip)
  if ledger.takes(slip) {
    id = send_report(collector, described(slip))
    ledger.waiting.push((id, slip))
    ledger.fates[id] = "waiting"
  } else {
    expect send_report(collector, described(slip)) fails e and e.message.contains("already")
  }
}

fn decide(edit ledger: Ledger, cataloger: TestClient, collectors: [TestClient], step: Step) {
  if ledger.waiting.is_empty() { return }
  (id, slip) = copy ledger.waiting[Int(step.target) % ledger.waiting.size]
  match step.action {
    :accept => {
      expect accept_report(cataloger, id) == ledger.line_for(slip).label()
      ledger.admit(slip)
    }
    :decline => {
      cataloger.send(Server.desk.decline(id, "No."))
      ledger.fates[id] = "declined"
    }
    else => {
      collectors[slip.collector].send(Server.reports.take_back(id))
      ledger.fates[id] = "taken back"
    }
  }

  ledger.waiting.retain(it => it.0 != id)
}

fn withdraw(edit ledger: Ledger, cataloger: TestClient, step: Step) {
  if ledger.lines.is_empty() { return }
  instead = step.see.map(n => copy ledger.lines[Int(n) % ledger.lines.size])
  see = instead.map(it => it.label())
  edit line = ledger.lines[Int(step.target) % ledger.lines.size]
  is_refused = line.is_withdrawn or instead == line or instead?.is_withdrawn == true
  expect (withdraw_entry(cataloger, line.label(), see: see) fails _) == is_refused
  if is_refused { return }
  line.is_withdrawn = true
  line.history += ", withdrawn for {see else "nothing"}"
}

// Few entries are withdrawn, so this picks among those if there are any.
fn restore(edit ledger: Ledger, cataloger: TestClient, step: Step) {
  if ledger.lines.is_empty() { return }
  withdrawn = ledger.lines.filter(line => line.is_withdrawn)
  choices = if withdrawn.is_empty() { copy ledger.lines } else { withdrawn }
  line = choices[Int(step.target) % choices.size]
  expect (restore_entry(cataloger, line.label()) fails _) == not line.is_withdrawn
  if line.is_withdrawn { ledger.admit(line.slip) }
}

fn told(event: Event) -> Text {
  match event {
    :listed => "listed"
    :withdrawn(withdrawal) => "withdrawn for {withdrawal.see?.label() else "nothing"}"
    :restored(_) => "restored"
  }
}

fn fate(status: Status) -> Text {
  match status {
    :waiting => "waiting"
    :accepted(number) => "accepted as {number.label()}"
    :declined => "declined"
    :taken_back => "taken back"
  }
}

fn expect_agreement(ledger: Ledger, cataloger: TestClient, collectors: [TestClient]) {
  published = cataloger.send(Server.browsing.list(Query {})).page.rows
  written = ledger.lines.sorted_by(line => (line.main, line.letter))
  expect published.map(it => "{it.number.label()} {it.finder} {it.withdrawal is not none}")
    == written.map(it => "{it.label()} {names[it.slip.collector]} {it.is_withdrawn}")
  for line in written {
    expect look_up(line.label()).history.map(it => told(it.event)).join(", ") == line.history
  }

  sent = collectors.flat_map(collector => collector.send(Server.reports.mine()))
  expect Map.of(sent, it => (it.id, fate(it.status))) == ledger.fates
}

fn run_history(steps: [Step]) {
  play(() => {
    (cataloger, collectors) = (signed_in("admin"), names.map(name => joined(name)))
    var ledger = Ledger {}
    for step in steps {
      report(edit ledger, collectors[step.slip.collector], step.slip)
      match step.action {
        :nothing => {}
        :accept | :decline | :take_back => decide(edit ledger, cataloger, collectors, step)
        :withdraw => withdraw(edit ledger, cataloger, step)
        :restore => restore(edit ledger, cataloger, step)
        :restart => {
          kill()
          start([])
        }
      }
    }

    expect_agreement(ledger, cataloger, collectors)
  })
}

test "after any history, the catalog and the reports match the ledger's" (steps: [Step; 16])
    with scenarios {
  set_time_limit(5m)
  run_history(steps)
}

fn step(action: Action, variety: Pick, collector: Pick = 0, target: u8 = 0) -> Step {
  Step { slip: Slip { issue: 0, variety, collector }, action, target }
}

// A random history seldom gets as far as a report of a withdrawn variety.
test "so they do after a history that starts with a withdrawn stamp being found again" (
  steps: [Step; 6],
) with scenarios {
  set_time_limit(5m)
  (variety, ending) = (each(0, 1), each(Action.restore, :accept))
  opening = [
    step(:accept, 0),
    step(:accept, 1),
    step(:withdraw, 1, target: u8(variety)),
    step(:nothing, variety, collector: 1),
    step(:nothing, 2, collector: 1),
    step(ending, variety, collector: 2),
  ]
  run_history(opening.list() + steps.list())
}
