import test_tabs { css, open_tab }
import server/scenarios { anonymous }
import ./helpers/accounts { invited, joined, signed_in }
import ./helpers/reporting { accept_report, list_stamps }
import ./helpers/scenes { play }
import ./helpers/specimens { numbered, specimen }
import ./helpers/withdrawing { withdraw_entry }

with scenarios

fn compared(find: Features) -> Comparison { anonymous().send(Server.comparing.compare(find)) }

fn neighbors(find: Features) -> List<Text> {
  compared(find).closest.map(it => {
    "{it.stamp.number.label()}: {it.differences.map(feature => Text(feature.name)).join(" ")}"
  })
}

test "the same issue is closest, by its fewest differences and then its nearest perforation" {
  play(() => {
    _ = list_stamps([
      specimen(design: "Schooner"),
      specimen(value: 10),
      specimen(paper: :laid, watermark: :star),
      specimen(across: 22),
      specimen(down: 29),
    ])
    expect neighbors(specimen())
      == ["3b: perforation", "3a: perforation", "3: paper watermark", "2: value"]
  })
}

test "a misspelled design is a new stamp, but the one that was meant comes first" {
  play(() => {
    _ = list_stamps([
      specimen(design: "Schooner"),
      specimen(design: "Schooner", value: 50),
      specimen(value: 10),
    ])
    slip = specimen(design: "Frigatebrid")
    expect neighbors(slip) == ["3: design value", "1: design"]
    expect compared(slip).verdict == Verdict { standing: :new_stamp, number: numbered("4") }
    expect compared(slip).similar_designs == ["Frigatebird"]
    expect compared(specimen()).similar_designs.is_empty()
  })
}

test "a withdrawn entry is still recognized" {
  play(() => {
    expect neighbors(specimen()).is_empty()
    _ = list_stamps([specimen()])
    withdraw_entry(signed_in("admin"), "1")
    expect compared(specimen()).verdict == Verdict { standing: :withdrawn, number: numbered("1") }
    expect neighbors(specimen()) == ["1: "]
  })
}

test "a misspelling that has been withdrawn isn't suggested, and is still warned of" {
  play(() => {
    withdraw_entry(signed_in("admin"), list_stamps([specimen(design: "Frigatebrid")])[0])
    expect compared(specimen()).similar_designs.is_empty()

    _ = list_stamps([specimen()])
    expect anonymous().send(Server.comparing.design_names()) == ["Frigatebird"]
    expect compared(specimen(design: "Frigatebrid", value: 10)).similar_designs == ["Frigatebird"]
  })
}

test "an \"and\" inside a word doesn't make names similar, and nor does one with a slip beside it" {
  (listed, typed) =
    each(("Island Sky", "Isl Sky"), ("Isl Sky", "Island Sky"), ("Sea & Sky", "Sea and Spy"))
  play(() => {
    _ = list_stamps([specimen(design: named(listed))])
    comparison = compared(specimen(design: named(typed), value: 10))
    expect comparison.similar_designs.is_empty() and comparison.closest.is_empty()
  })
}

test "an \"and\" counts if it's a word as the find was typed, or as the catalog spells it" {
  (listed, typed) = each(("SeaandSky", "Sea and Sky"), ("Sea and Sky", "SeaandSky"))
  play(() => {
    _ = list_stamps([specimen(design: "Sea & Sky"), specimen(design: named(listed))])
    withdraw_entry(signed_in("admin"), "2")
    expect compared(specimen(design: named(typed), value: 10)).similar_designs == ["Sea & Sky"]
  })
}

fn named(name: Str) -> DesignName { DesignName.of(name) else panic("it's short") }

// ## Through the page

test "names that differ by an \"and\" are two designs, and everyone is warned" with test_tabs {
  (listed, typed) = each(("Sea & Sky", "Sea AND Sky"), ("Sea AND Sky", "Sea & Sky"))
  play(() => {
    _ = list_stamps([specimen(design: named(listed))])
    tab = joined("ann").open_tab("/identify?face=10c&watermark=crown")
    tab.type("Design", typed)
    tab.press("escape")
    expect tab.is_visible("A new stamp") and tab.has_text(css(".results"), "Did you mean:")
    expect tab.texts(css(".results button")) == [listed]
    expect tab.texts(css(".neighbors a")) == ["No. 1"]
    tab.click("Send report")

    edith = invited("edith", :cataloger).0
    expect edith.open_tab("/desk/2")
      .is_visible("Check the design's name. The catalog already has {listed}.")
    expect accept_report(edith, 2) == "2"
  })
}

test "the verdict and the differences follow what a visitor describes" with test_tabs {
  play(() => {
    _ = list_stamps([specimen(), specimen(paper: :laid)])
    tab = open_tab("/identify")
    tab.type("Design", "frigate bird")
    tab.type("Face value", "5")
    expect tab.is_visible("Write it as 5c or $2.50.") and tab.count(css(".callout")) == 0
    tab.type("Face value", "5c")
    tab.click("Crown")
    expect tab.is_visible("All five features match No. 1.")

    tab.click("Laid")
    tab.type("Down the side", "12½")
    expect tab.is_visible("It has the design and value of No. 1. Accepted now, it would be No. 1b.")
    expect tab.texts(css(".neighbors a")) == ["No. 1a", "No. 1"]
    expect tab.texts(css(".neighbors p")) == [
      "Perforation: 14, where the find has 14 × 12½",
      "Paper: Wove, where the find has Laid",
      "Perforation: 14, where the find has 14 × 12½",
    ]

    tab.type("Face value", "$5")
    expect tab.is_visible("A new stamp") and tab.has_text(css(".callout"), "it would be No. 2.")
  })
}

test "a misspelled design can be put right with one press" with test_tabs {
  play(() => {
    _ = list_stamps([specimen()])
    tab = open_tab("/identify?design=Frigatebrid&face=5c&watermark=crown")
    expect tab.is_visible("A new stamp")
    tab.click("Frigatebird")
    expect tab.is_visible("Already listed")
    tab.type("Design", "???")
    expect tab.is_visible("Name the design in words.")
  })
}

test "an entry's page starts a description with all of its features" with test_tabs {
  play(() => {
    _ = list_stamps([
      specimen(design: "Sea & Sky", value: 250, paper: :toned, across: none, down: 23),
    ])
    tab = open_tab("/no/1")
    tab.click("Compare yours")
    expect tab.is_visible("All five features match No. 1.") and tab.is_checked("Toned")
  })
}
