// How the names of designs and people are shown, whatever is in them.
import test_tabs { BrowserTab, css, open_tab }
import server/scenarios { TestClient }
import ../share/features { DesignName }
import ./account
import ./state { UserName }
import ./helpers/accounts { joined, naming, renaming }
import ./helpers/bureaus { open_bureau }
import ./helpers/querying { agree_to, propose_correction }
import ./helpers/reporting { accept_report, attach_scan, send_report }
import ./helpers/scenes { play }
import ./helpers/specimens { laid, specimen }
import ./helpers/touring { tour }
import ./helpers/withdrawing { look_up, withdraw_entry }

with scenarios, test_tabs

// These are saved as they're typed, just as earlier releases saved them.
test "a name doesn't scramble the others who reported a stamp" {
  (bo_name, cy_name, line) = each<(UserName, UserName, Text)>(
    ("Bo\u{2069}\u{202e}", "Cy", "Bo, Cy and Dee"),
    ("שרה", "דן", "שרה, דן and Dee"),
    ("שרה\u{2029}ש", "דן\u{85}", "שרה ש, דן and Dee"),
  )
  play(() => {
    ((edith, ann, bo), cy) = (open_bureau(), joined("Cy"))
    for collector in [ann, bo, cy, joined("Dee")] { _ = send_report(collector, laid) }
    expect accept_report(edith, 2) == "1a"
    _ = (bo.send(renaming(bo, bo_name)), cy.send(renaming(cy, cy_name)))

    tab = open_tab("/no/1a")
    [first, second, third] = tab.bounding_boxes(css("hgroup bdi")) else panic("there are three")
    expect first.x + first.width < second.x and second.x + second.width < third.x
    expect tab.texts(css("hgroup p"))[1] == "Also reported by {line}"
    expect tab.count(css("hgroup bdi:dir(rtl)")) == if cy_name == "Cy" { 0 } else { 2 }
  })
}

test "a design can't pass for another by being written backward" {
  play(() => {
    (edith, ann, _) = open_bureau()
    id = send_report(ann, specimen(design: "\u{202e}dribetagirF"))
    for tab in [ann.open_tab("/reports/{id}"), edith.open_tab("/desk/{id}")] {
      expect tab.texts(css("h1")) == ["5c dribetagirF"] and tab.is_visible("A new stamp")
      expect tab.texts(css(".features dd"))[0] == "dribetagirF"
    }

    expect accept_report(edith, id) == "2"
    tab = open_tab("/")
    expect tab.texts(css(".album h3")) == ["1 5c Frigatebird", "2 5c dribetagirF"]
    tab.visit("/no/2")
    expect tab.texts(css("h1")) == ["No. 2 5c dribetagirF"]
    expect tab.texts(css(".caption")) == ["dribetagirF"]
  })
}

test "a field that edits a name drops those characters, whether they're saved or typed" {
  play(() => {
    (edith, _, _) = open_bureau()
    _ = edith.send(renaming(edith, "E\u{202e}dith"))
    tab = edith.open_tab("/account")
    expect tab.value("Your name") == "Edith"
    tab.type("Your name", "Edith\u{202e} Tan")
    tab.click("Save name")
    expect tab.value("Your name") == "Edith Tan"
    expect edith.send(Server.account.profile()).name == "Edith Tan"

    tab.visit("/no/{accept_report(edith, send_report(edith, specimen(design: "\u{202e}nret")))}")
    tab.click("Tidy the name")
    expect tab.value("Name") == "nret"
    tab.type("Name", "\u{202e}Nret")
    tab.click("Save")
    expect look_up("2").stamp.features.design == "Nret"
  })
}

// ## Every screen

const unruly =
  "\u{202a}\u{202b}\u{202c}\u{202d}\u{202e}\u{2069}\u{2066}\u{2067}\u{2068}\u{200f}\u{2029}\u{85}"

// Its Hebrew letter shows where a name is on a screen.
fn unruly_name(word: Str) -> DesignName {
  DesignName.of("{unruly}{word}ש{unruly}z") else panic("it's short")
}

// The page may use only two of those characters, as a pair round a name. Outside a field, each name
// has to be in such a pair or in a <bdi>.
fn expect_names_contained(tab: BrowserTab) {
  for line in tab.screen().lines() + [tab.title()] {
    marks = line.chars.filter(char => unruly.chars.any(it => it == char)).map(char => "{char}")
    expect marks.join("").replace("\u{2068}\u{2069}", "") == ""
  }

  expect loose_names(tab.texts(css("body"))) == loose_names(tab.texts(css("bdi")))
}

fn loose_names(texts: [Text]) -> Int {
  outside =
    texts.join("").split_text("\u{2068}").list().map(part => part.cut_text("\u{2069}").1 else part)
  outside.sum(part => part.chars.filter(char => char == 'ש').size)
}

// Every design and person has an unruly name, and every sentence that names one is on some screen.
fn open_unruly_bureau() -> (TestClient, TestClient, TestClient) {
  (edith, ann, bo) = open_bureau()
  _ = (
    edith.send(renaming(edith, unruly_name("Edith"))),
    ann.send(renaming(ann, unruly_name("Ann"))),
  )
  edith.send(naming(edith, "bo", unruly_name("Bo")))
  [tern, terns, gull] = ["Tern", "Terns", "Gull"].map(word => specimen(design: unruly_name(word)))
    else panic("there are three")

  // Bo's report 2 is corrected to No. 2, whose credit Ann's report 3 has.
  _ = (send_report(bo, gull), send_report(ann, tern), send_report(bo, tern))
  withdraw_entry(edith, accept_report(edith, 3))
  propose_correction(edith, 2, tern)
  agree_to(bo, 2)
  _ = accept_report(edith, 2)

  attach_scan(ann, send_report(ann, terns))
  _ = send_report(bo, terns)
  propose_correction(edith, 5, gull)
  (edith, ann, bo)
}

test "no screen lets a name change direction, or run into the words around it" {
  set_time_limit(5m)
  play(() => {
    (edith, ann, bo) = open_unruly_bureau()
    tab = [edith, ann, bo][each(0..3)].open_tab("/")
    _ = tour(
      tab,
      ["/?as_table=true", "/identify?design=Terns%D7%A9z&face=5c"],
      () => expect_names_contained(tab),
    )
  })
}

test "no dialog or list of suggestions lets a name change direction, or run into other words" {
  (address, presses) = each<(Text, List<Text>)>(
    ("/desk/5", ["Decline report 5"]),
    ("/desk/5", ["Query report 6", "Propose a correction"]),
    ("/no/2", ["Tidy the name"]),
    ("/people", ["Change ann@example.com", "Set the name"]),
    ("/identify", ["Design"]),
  )
  play(() => {
    tab = open_unruly_bureau().0.open_tab(address)
    for target in presses { tab.click(target) }
    if address == "/identify" { tab.press("down") }
    expect tab.is_visible(css("dialog, [role=option]"))
    expect_names_contained(tab)
  })
}
