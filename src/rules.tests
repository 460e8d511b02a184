// These tests break each rule on purpose. The mutations never do, so nothing else would notice if a
// rule were weakened or removed.
import server/saved_state
import ../share/features { Features }
import ./identity { Fingerprint }
import ./roles { Role }
import ./specimens { numbered, specimen }
import ./state { Entry }

fn put_entry(edit db: State, label: Str, features: Features) {
  number = numbered(label)
  db.entries.put(number.position(), Entry { number, fingerprint: Fingerprint(features) })
}

// No. 1 is published.
fn starting_state() -> State {
  var db = State {}
  put_entry(edit db, "1", specimen())
  db
}

// Returns the rule that stops `user_id` from making this edit, or "allowed". Cat is the cataloger.
fn outcome(user_id: Str, make_edit: fn(edit State)) -> Text {
  role = if user_id == "cat" { Role.cataloger } else { Role.collector }
  before = starting_state()
  var after = copy before, tx = saved_state.fake_tx(user_id, Moment.epoch(), role.rank())
  make_edit(edit after)
  saved_state.run_rules(before, after, edit tx)
  if tx.broken_rule is some(rule) { "{rule.text()}" } else { "allowed" }
}

test "only a cataloger can set someone else's name" {
  expect outcome(each("ann", "cat"), db => db.names.put("ann", "Ann")) == "allowed"
  expect outcome("bo", db => db.names.put("ann", "Ann")).contains("someone else's name")
}

test "not even a cataloger can change or remove a published number" {
  expect outcome("cat", db => db.entries.remove((1, 0))).contains("never changed")
  expect outcome("cat", db => put_entry(edit db, "1", specimen(value: 10)))
    .contains("never changed")
}

test "only a cataloger can publish a number" {
  expect outcome("cat", db => put_entry(edit db, "1a", specimen(paper: :laid))) == "allowed"
  expect outcome("ann", db => put_entry(edit db, "1a", specimen(paper: :laid)))
    .contains("only a cataloger")
}

test "a stamp can't be given any number but the right one" {
  (label, features, rule) = each(
    ("1a", specimen(design: "frigate bird"), "one entry"),
    ("1a", specimen(value: 10), "main number of its own"),
    ("2", specimen(paper: :laid), "main number of its own"),
    ("2a", specimen(value: 10), "main number of its own"),
    ("1b", specimen(paper: :laid), "skipped"),
    ("3", specimen(value: 10), "skipped"),
  )
  expect outcome("cat", db => put_entry(edit db, label, features)).contains(rule)
}
