import test_tabs { BrowserTab, css, open_tab }
import server/scenarios { anonymous, becomes_true, kill, start, wait }
import ./helpers/accounts { join_by_form, joined, signed_in }
import ./helpers/bureaus { open_bureau }
import ./helpers/reporting { accept_report, declining, list_stamps, send_report }
import ./helpers/scenes { play }
import ./helpers/specimens { specimen }
import ./helpers/withdrawing { withdraw_entry }

with scenarios

test "a collector sees their own reports, newest first, and nobody else's" {
  play(() => {
    (ann, bo) = (joined("ann"), joined("bo"))
    _ = ann.send(Server.reports.send(specimen(), "On a postcard"))
    _ = bo.send(Server.reports.send(specimen(), "In an album"))
    _ = ann.send(Server.reports.send(specimen(value: 10), ""))
    listed = ann.send(Server.reports.mine()).map(it => "{it.id} {it.features.title()} {it.note}")
    expect listed == ["3 10c Frigatebird ", "1 5c Frigatebird On a postcard"]
    expect anonymous().send(Server.reports.send(specimen(), "")) fails e and e.kind is :signed_out
  })
}

test "a report that's sent again after a crash is saved once" {
  play(() => {
    ann = joined("ann")
    same_call = ann.with_header("idempotency-key", "k1")
    expect same_call.send(Server.reports.send(specimen(), "")) == 1
    kill()
    start([])
    expect same_call.send(Server.reports.send(specimen(), "")) == 1
    expect ann.send(Server.reports.mine()).size == 1
  })
}

test "a collector can't have two reports of one stamp waiting" {
  play(() => {
    ann = joined("ann")
    first = ann.send(Server.reports.send(specimen(), ""))
    again = Server.reports.send(specimen(design: "frigate-bird"), "")
    expect ann.send(again) fails e and e.message.contains("already reported")
    ann.send(Server.reports.take_back(first))
    expect ann.send(again) == 2
  })
}

test "a design needs a letter or a digit in its name" {
  play(() => {
    expect joined("ann").send(Server.reports.send(specimen(design: "?!"), "")) fails e
      and e.message == "Name the design in words."
  })
}

test "each collector may have 50 reports waiting" {
  play(() => {
    (ann, one_more) = (joined("ann"), Server.reports.send(specimen(value: 51), ""))
    for value in 1..=50 {
      _ = ann.send(Server.reports.send(specimen(value: value), ""))
    }

    expect ann.send(one_more) fails e and e.message.contains("50 reports waiting")
    expect joined("bo").send(one_more) == 51
    ann.send(Server.reports.take_back(1))
    expect ann.send(one_more) == 52
  })
}

test "taking reports back doesn't let a collector send them without end" {
  set_time_limit(2m)
  play(() => {
    (ann, one_more) = (joined("ann"), Server.reports.send(specimen(), ""))
    for _ in 0..200 {
      ann.send(Server.reports.take_back(send_report(ann, specimen())))
    }

    expect ann.send(one_more) fails e and e.message.contains("200 reports in one day")
    expect joined("bo").send(one_more) == 201
    wait(24h)
    expect ann.send(one_more) == 202
  })
}

test "the daily limit on reports doesn't stop a cataloger from entering more stamps" {
  set_time_limit(2m)
  play(() => {
    expect list_stamps(List.filled_by(201, i => specimen(value: i + 1)))[200] == "201"
  })
}

test "only its collector can take a report back" {
  play(() => {
    ann = joined("ann")
    take_back = Server.reports.take_back(ann.send(Server.reports.send(specimen(), "")))
    expect joined("bo").send(take_back) fails e and e.kind is :not_found
    expect signed_in("admin").send(take_back) fails e and e.kind is :forbidden
    ann.send(take_back)
    expect ann.send(Server.reports.mine())[0].status is :taken_back
  })
}

// ## Through the page

const described = "/identify?design=Frigatebird&face=5c&watermark=crown"
const note_field = "A note for the cataloger (optional)"

test "a visitor joins to report a find, and doesn't have to describe it again" with test_tabs {
  play(() => {
    tab = open_tab(described)
    tab.click("Laid")
    tab.click("Sign in to report it")
    join_by_form(tab, "ann")
    tab.type(note_field, "On a postcard")
    tab.type("Along the top", "11½")
    tab.click("Send report")
    expect tab.address() == "/reports/1" and tab.is_visible("Waiting for the cataloger")
    expect tab.texts(css(".features dd")) == ["Frigatebird", "5c", "Laid", "Crown", "11½ × 14"]
    expect tab.is_visible("On a postcard") and tab.is_visible("A new stamp")
    expect joined("bo").open_tab("/reports/1").is_visible("There's no such report.")

    tab.click("Take it back")
    tab.click("Take back")
    expect tab.is_visible("Taken back")
  })
}

test "a note stays while its collector retypes the face value" with test_tabs {
  play(() => {
    tab = joined("ann").open_tab(described)
    tab.type(note_field, "On a postcard")
    tab.type("Face value", "10")
    expect not tab.is_visible("Send report")
    tab.type("Face value", "10c")
    expect tab.value(note_field) == "On a postcard"
  })
}

// What may happen between writing a note and sending it. Each ends with the same description.
type Detour = retype_design | misname | retype_value | try_listed | outage | look_at_entry | reload

fn go_through(tab: BrowserTab, detour: Detour) {
  match detour {
    :retype_design => for typed in ["", "Frigatebird"] { tab.type("Design", typed) }
    :misname => for typed in ["?", "Frigatebird"] { tab.type("Design", typed) }
    :retype_value => for typed in ["5", "5c"] { tab.type("Face value", typed) }
    :try_listed => for paper in ["Laid", "Wove"] { tab.click(paper) }
    :outage => {
      tab.set_network(:offline)
      tab.click("Chalky")
      wait(1m)
      tab.set_network(:ok)
      tab.click("Wove")
    }
    :look_at_entry => {
      tab.click(css(".neighbors a"))
      tab.back()
    }
    :reload => tab.reload()
  }

  tab.press("escape")  // This closes the list of designs.
  wait(1m)
}

test "a report has the note that was typed, whatever came between" (detours: [Detour; 3])
    with test_tabs {
  set_time_limit(5m)
  play(() => {
    _ = list_stamps([specimen(paper: :laid)])
    ann = joined("ann")
    tab = ann.open_tab(described)
    tab.type(note_field, "On a postcard")
    for detour in detours { go_through(tab, detour) }
    expect not tab.has_text(css("body"), "may not have been saved")
    tab.click("Send report")
    expect ann.send(Server.reports.mine()).map(it => it.note) == ["On a postcard"]
  })
}

test "a report is sent once, whatever the network does" with test_tabs {
  play(() => {
    ann = joined("ann")
    tab = ann.open_tab(described)
    tab.set_network(each(:lost_request(1), :lost_reply(1), :repeat(5s)))
    tab.click("Send report")
    wait(45s)
    expect ann.send(Server.reports.mine()).size == 1 and tab.address() == "/reports/1"
  })
}

test "a collector is told if the stamp was listed while their report was on its way"
    with test_tabs {
  play(() => {
    tab = joined("ann").open_tab(described)
    tab.set_network(:late_request(5s))
    tab.click("Send report")
    _ = list_stamps([specimen()])
    wait(30s)
    expect tab.has_text(css("body"), "That stamp is already listed, as No. 1.")
  })
}

test "a collector sees what became of each report, and who has the credit" with test_tabs {
  play(() => {
    (cat, ann, bo) = (signed_in("admin"), joined("ann"), joined("bo"))
    tab = ann.open_tab("/reports")
    expect tab.is_visible("You haven't reported a stamp yet.")
    _ = send_report(bo, specimen())
    _ = accept_report(cat, send_report(ann, specimen()))
    withdraw_entry(cat, accept_report(cat, send_report(ann, specimen(paper: :laid))))
    cat.send(declining(cat, send_report(ann, specimen(value: 7)), "There was no 7c."))
    _ = send_report(ann, specimen(value: 10))

    tab.reload()
    expect tab.texts(css("td .badge"))
      == ["Waiting", "Declined", "Accepted as No. 1a", "Accepted as No. 1"]
    tab.click("7c Frigatebird")
    expect tab.texts(css(".outcome p")) == ["There was no 7c."]
    tab.visit("/reports/2")
    expect tab.texts(css(".outcome p")) == ["The credit goes to an earlier report, by bo."]
    tab.visit("/reports/3")
    expect tab.texts(css(".outcome p")) == [
      "This was the first report, so it has the credit.",
      "The entry has since been withdrawn, and its page says why.",
    ]
  })
}

test "a declined report starts another, with all five of its features" with test_tabs {
  play(() => {
    (edith, ann, _) = open_bureau()
    schooner = specimen(
      design: "Mail Schooner",
      value: 250,
      paper: :granite,
      watermark: :star,
      across: none,
      down: 25,
    )
    edith.send(declining(edith, send_report(ann, schooner), "No."))
    tab = ann.open_tab("/reports/2")
    tab.click("Start another from this")
    expect tab.value("Design") == "Mail Schooner" and tab.value("Face value") == "$2.50"
    expect tab.is_checked("Granite") and tab.is_checked("Star")
    expect tab.value("Along the top") == "0" and tab.value("Down the side") == "25"  // in halves
    expect tab.is_visible("A new stamp") and tab.has_text(css(".callout"), "it would be No. 2.")
    tab.click("Send report")
    expect ann.send(Server.reports.one(3)).features == schooner
  })
}
