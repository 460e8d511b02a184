// Runs generated histories against the server and against a paper ledger, which is too plain to be
// wrong in the same way. Keep the ledger apart from the code that it checks.
import extra/data_table { Query }
import server/scenarios
import server/scenarios { TestClient, kill, start }
import ./account { joined, signed_in }
import ./browsing
import ./corrections { withdraw_entry }
import ./desk { accept_report, send_report }
import ./main { play }
import ./reports
import ./specimens { specimen }

// There are few stamps and collectors, so that histories are full of clashes.
type Pick = Int where 0 <= it <= 2

data Slip { issue: Pick, variety: Pick, collector: Pick }
data Line { main: Int, letter: Int, slip: Slip, is_withdrawn: Bool = false }

// Each step brings in a report, and then does one of these.
type Action = nothing | accept | decline | take_back | withdraw | restart
data Step { slip: Slip, action: Action, target: u8 }

const names: List<Text> = ["ann", "bo", "cy"]

type Ledger { lines: List<Line> = [], waiting: List<(Int, Slip)> = [] }

fn is_same_stamp(a: Slip, b: Slip) -> Bool { a.issue == b.issue and a.variety == b.variety }

fn Line.label(self) -> Text { "{@main}{["", "a", "b"][@letter]}" }

fn Ledger.takes(self, slip: Slip) -> Bool {
  not @waiting.any(it => it.1 == slip)
    and not @lines.any(line => is_same_stamp(line.slip, slip) and not line.is_withdrawn)
}

fn Ledger.accept(edit self, slip: Slip) {
  earliest =
    copy (@waiting.first_where(it => is_same_stamp(it.1, slip)) else panic("it's waiting")).1
  @waiting.retain(it => not is_same_stamp(it.1, slip))
  if @lines.find_where(line => is_same_stamp(line.slip, slip)) is some(at) {
    @lines[at].is_withdrawn = false
    return
  }

  family = @lines.filter(line => line.slip.issue == slip.issue)
  main_number = family.first()?.main else (@lines.count(line => line.letter == 0) + 1)
  @lines.push(Line { main: main_number, letter: family.size, slip: earliest })
}

fn report(edit ledger: Ledger, collectors: [TestClient], slip: Slip) {
  find = specimen(
    design: if slip.issue == 1 {
      "Schooner"
    } else if slip.collector == 1 {
      "frigate bird"
    } else {
      "Frigatebird"
    },
    value: if slip.issue == 2 { 10 } else { 5 },
    paper: if slip.variety == 1 { :laid } else { :wove },
    down: if slip.variety == 2 { 25 } else { 28 },
  )
  if ledger.takes(slip) {
    ledger.waiting.push((send_report(collectors[slip.collector], find), slip))
  } else {
    expect send_report(collectors[slip.collector], find) fails e and e.message.contains("already")
  }
}

fn act(edit ledger: Ledger, cataloger: TestClient, collectors: [TestClient], step: Step) {
  if step.action is :restart {
    kill()
    start([])
  } else if step.action is :withdraw and not ledger.lines.is_empty() {
    edit line = ledger.lines[Int(step.target) % ledger.lines.size]
    expect (withdraw_entry(cataloger, line.label()) fails _) == line.is_withdrawn
    line.is_withdrawn = true
  } else if step.action is :accept | :decline | :take_back and not ledger.waiting.is_empty() {
    (id, slip) = copy ledger.waiting[Int(step.target) % ledger.waiting.size]
    match step.action {
      :accept => {
        _ = accept_report(cataloger, id)
        ledger.accept(slip)
      }
      :decline => cataloger.send(Server.desk.decline(id, "No."))
      else => collectors[slip.collector].send(Server.reports.take_back(id))
    }

    ledger.waiting.retain(it => it.0 != id)
  }
}

test "after any history, the numbers, credits and withdrawals match the ledger's" (
  steps: [Step; 16],
) with scenarios {
  set_time_limit(5m)
  play(() => {
    (cataloger, collectors) = (signed_in("admin"), names.map(name => joined(name)))
    var ledger = Ledger {}
    for step in steps {
      report(edit ledger, collectors, step.slip)
      act(edit ledger, cataloger, collectors, step)
    }

    published = cataloger.send(Server.browsing.list(Query {})).page.rows
    written = ledger.lines.sorted_by(line => (line.main, line.letter))
    expect published.map(it => "{it.number.label()} {it.finder} {it.withdrawal is not none}")
      == written.map(it => "{it.label()} {names[it.slip.collector]} {it.is_withdrawn}")
  })
}
