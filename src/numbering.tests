import server/saved_state
import ../share/features { Features }
import ./state { Entry }
import ./helpers/specimens { specimen }

// Judges each find in turn, publishes those that are new, and returns the verdicts.
fn verdicts(finds: [Features]) -> List<Text> {
  var db = State {}, said = List<Text>()
  for features in finds {
    fingerprint = Fingerprint(features)
    Verdict { standing, number } = judge(db, fingerprint)
    if standing is not :listed {
      db.entries.insert(number.position(), Entry { number, fingerprint, report_id: 1 })
      history.announce(edit db, saved_state.fake_tx("cat", Moment.epoch()), number, :listed)
    }

    said.push("{standing.name} {number.label()}")
  }

  said
}

test "a new design or value earns a main number" {
  other = each(specimen(design: "Schooner"), specimen(value: 10), specimen(value: 10, paper: :laid))
  expect verdicts([specimen(), other]) == ["new_stamp 1", "new_stamp 2"]
}

test "another paper, watermark or perforation earns a letter" {
  other = each(
    specimen(paper: :laid),
    specimen(watermark: :crown_inverted),
    specimen(across: 29),
    specimen(down: none),
  )
  expect verdicts([specimen(), other]) == ["new_stamp 1", "new_variety 1a"]
}

test "a variety goes under its own issue, however many numbers have followed it" {
  finds = [
    specimen(),
    specimen(across: 25),
    specimen(value: 10),
    specimen(design: "frigate bird", down: 25),
    specimen(value: 10, paper: :laid),
    specimen(design: "FRIGATEBIRD", across: 25),
  ]
  expect verdicts(finds) == [
    "new_stamp 1", "new_variety 1a", "new_stamp 2", "new_variety 1b", "new_variety 2a", "listed 1a",
  ]
}
