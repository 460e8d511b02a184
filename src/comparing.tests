import server/scenarios { anonymous }
import ./account { signed_in }
import ./corrections { withdraw_entry }
import ./desk { list_stamps }
import ./main { play }
import ./specimens { numbered, specimen }

with scenarios

fn compared(find: Features) -> Comparison { anonymous().send(Server.comparing.compare(find)) }

fn neighbors(find: Features) -> List<Text> {
  compared(find).closest.map(it => {
    "{it.stamp.number.label()}: {it.differences.map(feature => Text(feature.name)).join(" ")}"
  })
}

test "the same issue is closest, by its fewest differences and then its nearest perforation" {
  play(() => {
    _ = list_stamps([
      specimen(design: "Schooner"),
      specimen(value: 10),
      specimen(paper: :laid, watermark: :star),
      specimen(across: 22),
      specimen(down: 29),
    ])
    expect neighbors(specimen())
      == ["3b: perforation", "3a: perforation", "3: paper watermark", "2: value"]
  })
}

test "a misspelled design is a new stamp, but the one that was meant comes first" {
  play(() => {
    _ = list_stamps([
      specimen(design: "Schooner"),
      specimen(design: "Schooner", value: 50),
      specimen(value: 10),
    ])
    slip = specimen(design: "Frigatebrid")
    expect neighbors(slip) == ["3: design value", "1: design"]
    expect compared(slip).verdict == Verdict { standing: :new_stamp, number: numbered("4") }
    expect compared(slip).similar_designs == ["Frigatebird"]
    expect compared(specimen()).similar_designs.is_empty()
  })
}

test "a withdrawn entry is still recognized" {
  play(() => {
    expect neighbors(specimen()).is_empty()
    _ = list_stamps([specimen()])
    withdraw_entry(signed_in("admin"), "1")
    expect compared(specimen()).verdict == Verdict { standing: :withdrawn, number: numbered("1") }
    expect neighbors(specimen()) == ["1: "]
  })
}
