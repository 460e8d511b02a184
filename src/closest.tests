// Checks the closest entries and the suggested designs against a slow model of the rules in
// NOTES.md. Keep the model apart from likeness.stet and comparing.stet.
import server/saved_state
import ../share/face_value { Cents }
import ../share/features { DesignName, Features, Paper, Watermark }
import ../share/numbers { Number }
import ../share/perforation { Gauge }
import ./comparing
import ./history
import ./identity { Fingerprint }
import ./numbering
import ./state { Entry, Report, State, Withdrawal }
import ./helpers/specimens { specimen }

// Designs of one family have similar names.
table Design      | spelling: Str   | family: Int {
  bird            | "Frigatebird"   | 1
  misspelled_bird | "Frigatebrid"   | 1
  ship            | "Schooner"      | 2
  longer_ship     | "Mail Schooner" | 2
  flower          | "Hibiscus"      | 3
  ampersand       | "Sea & Sky"     | 4
  spelled_out     | "Sea AND Sky"   | 4
  island          | "Island Sky"    | 5
  cut_short       | "Isl Sky"       | 6
}

// Each feature has few choices, so that there are plenty of ties.
type Pick = Int where 0 <= it <= 3

const values: List<Cents> = [1, 5, 9, 100]
const gauges: List<Gauge?> = [28, 25, 31, none]

data Slip { design: Design, value: Pick, is_laid: Bool, has_star: Bool, across: Pick, down: Pick }
data Line { number: Number, slip: Slip, is_withdrawn: Bool }

fn Slip.features(self) -> Features {
  specimen(
    design: DesignName.of(@design.spelling) else panic("they're short"),
    value: values[@value],
    paper: if @is_laid { :laid } else { :wove },
    watermark: if @has_star { :star } else { :crown },
    across: gauges[@across],
    down: gauges[@down],
  )
}

// ## The model

fn differing(a: Slip, b: Slip) -> List<Text> {
  sameness = [
    ("design", a.design == b.design),
    ("value", a.value == b.value),
    ("paper", a.is_laid == b.is_laid),
    ("watermark", a.has_star == b.has_star),
    ("perforation", a.across == b.across and a.down == b.down),
  ]
  sameness.filter(it => not it.1).map(it => Text(it.0))
}

fn holes_apart(a: Pick, b: Pick) -> Int { (Int(gauges[a] else 0) - Int(gauges[b] else 0)).abs() }

// Keeps the lines that score lowest.
fn keep_least(edit lines: List<Line>, score: fn(Line) -> Int) {
  least = lines.map(line => score(line)).min()
  lines.retain(line => score(line) == least)
}

fn closest_of(take lines: List<Line>, find: Slip) -> Line? {
  keep_least(edit lines, it => if it.slip.design == find.design { 0 } else { 1 })
  keep_least(edit lines, it => if it.slip.design.family == find.design.family { 0 } else { 1 })
  keep_least(edit lines, it => if it.slip.value == find.value { 0 } else { 1 })
  keep_least(edit lines, it => differing(it.slip, find).size)
  keep_least(
    edit lines,
    it => holes_apart(it.slip.across, find.across) + holes_apart(it.slip.down, find.down),
  )
  keep_least(edit lines, it => (Int(values[it.slip.value]) - Int(values[find.value])).abs())
  keep_least(edit lines, it => it.number.main)
  keep_least(edit lines, it => it.number.variety)
  lines.pop()
}

fn expected(lines: [Line], find: Slip) -> List<Text> {
  var left =
    lines.filter(it => it.slip.design.family == find.design.family or it.slip.value == find.value)
  var shown = List<Text>()
  for _ in 0..4 {
    next = closest_of(copy left, find) else break
    shown.push("{next.number.label()}: {differing(next.slip, find).join(" ")}")
    left.retain(it => it != next)
  }

  shown
}

fn spellings(designs: [Design]) -> List<Text> { designs.map(it => Text(it.spelling)).sorted() }

// ## The real comparison

// Lists each slip that's new, and withdraws those that are marked.
fn catalog_of(slips: [(Slip, Bool)]) -> (State, List<Line>) {
  var db = State {}, lines = List<Line>()
  tx = saved_state.fake_tx("cat", Moment.epoch())
  for (slip, is_withdrawn) in slips {
    if lines.any(line => line.slip == slip) { continue }
    (design, fingerprint) = (slip.features().design, Fingerprint(slip.features()))
    (number, report_id) = (numbering.judge(db, fingerprint).number, lines.size + 1)
    db.reports.insert(report_id, Report {
      collector_id: "cat",
      design,
      fingerprint,
      sent: Moment.epoch(),
      status: :accepted(number),
    })

    db.designs.put(fingerprint.design_key, design)
    db.entries.insert(number.position(), Entry { number, fingerprint, report_id })
    history.announce(edit db, tx, number, :listed)
    if is_withdrawn {
      history.announce(edit db, tx, number, :withdrawn(Withdrawal { reason: "A fake.", see: none }))
    }

    lines.push(Line { number, slip, is_withdrawn })
  }

  (db, lines)
}

fn expect_agreement(slips: [(Slip, Bool)], find: Slip) {
  (db, lines) = catalog_of(slips)
  shown = comparing.compare(db, find.features()).closest.map(it => {
    "{it.stamp.number.label()}: {it.differences.map(feature => Text(feature.name)).join(" ")}"
  })

  expect shown == expected(lines, find)
}

test "the closest entries are the model's, in its order" (slips: List<(Slip, Bool)>, find: Slip) {
  expect_agreement(slips, find)
}

// A mixed catalog is mostly ordered by design and value, so this one brings out the later rules.
test "in a catalog of one design, the closest entries are the model's, in its order" (
  slips: [(Slip, Bool); 12],
  find: Slip,
) {
  expect_agreement(slips.map(it => (Slip { ..it.0, design: find.design }, it.1)), find)
}

test "the designs that are suggested are those with an entry that stands" (
  slips: List<(Slip, Bool)>,
  find: Slip,
) {
  (db, lines) = catalog_of(slips)
  listed =
    Design.all.filter(design => lines.any(it => it.slip.design == design and not it.is_withdrawn))
  expect comparing.design_names(db).sorted() == spellings(listed)

  meant = listed.filter(it => it.family == find.design.family and not listed.has(find.design))
  expect comparing.compare(db, find.features()).similar_designs.sorted() == spellings(meant)
}
