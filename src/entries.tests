import tasks
import test_tabs { css, open_tab }
import server/scenarios { TestClient, anonymous, becomes_true }
import ./reports
import ./helpers/accounts { joined, signed_in }
import ./helpers/reporting { accept_report, list_stamps, send_report }
import ./helpers/scenes { play }
import ./helpers/specimens { numbered, specimen }
import ./helpers/withdrawing { look_up, restore_entry, withdraw_entry }

with scenarios

test "a withdrawn number leads to its explanation" {
  play(() => {
    _ = list_stamps([specimen(), specimen(paper: :laid)])
    withdraw_entry(signed_in("admin"), "1a", see: "1")
    expect look_up("1A").stamp.withdrawal == Withdrawal { reason: "A fake.", see: numbered("1") }
    expect look_up("1").stamp.withdrawal is none
    expect look_up("1b") fails e and e.message == "No. 1b has never been published."
  })
}

test "the latest number and letter aren't given out again once they're withdrawn" {
  play(() => {
    cat = signed_in("admin")
    for label in list_stamps([specimen(), specimen(paper: :laid), specimen(value: 10)]) {
      withdraw_entry(cat, label)
    }

    expect list_stamps([specimen(paper: :chalky), specimen(value: 20)]) == ["1b", "3"]
  })
}

test "a withdrawn stamp that's found again has its old number, credit and history" {
  play(() => {
    (cat, ann, bo) = (signed_in("admin"), joined("ann"), joined("bo"))
    withdraw_entry(cat, accept_report(cat, send_report(ann, specimen())))
    again = send_report(bo, specimen())
    if each(true, false) { _ = accept_report(cat, again) } else { restore_entry(cat, "1") }

    found = look_up("1")
    expect found.stamp.withdrawal is none and found.stamp.finder == "ann" and found.family.size == 1
    expect found.history.map(it => it.event) is [:listed, :withdrawn(_), :restored(_)]
    expect bo.send(Server.reports.mine())[0].status == :accepted(numbered("1"))
  })
}

test "readers can only be sent to another entry that stands" {
  play(() => {
    cat = signed_in("admin")
    _ = list_stamps([specimen(), specimen(value: 10)])
    withdraw_entry(cat, "2")
    for (see, refusal) in [
      ("1", "another"), ("2", "another"), ("3", "no No. 3"), ("x", "such as"),
    ] {
      expect withdraw_entry(cat, "1", see: see) fails e and e.message.contains(refusal)
    }

    expect look_up("1").stamp.withdrawal is none
  })
}

test "of two entries that are withdrawn at once in favor of each other, one stands" {
  play(() => {
    simulate(only: [], () => {
      (cat, labels) = (signed_in("admin"), list_stamps([specimen(), specimen(value: 10)]))
      presses = [0, 1].map(i => {
        Server.entries.withdraw(Seen.of(look_up(labels[i]).version), "A fake.", labels[1 - i])
      })

      replies = tasks.map_index(2, i => cat.post_call(presses[i]))
      expect replies.count(reply => reply.contains("Choose another entry")) == 1
      expect labels.count(label => look_up(label).stamp.withdrawal is none) == 1
    })
  })
}

test "a report that's sent as its stamp is restored is accepted or refused, and never left waiting" {
  play(() => {
    simulate(only: [], () => {
      (cat, ann) = (signed_in("admin"), joined("ann"))
      withdraw_entry(cat, list_stamps([specimen(), specimen(paper: :laid)])[1])
      restoration = Server.entries.restore(Seen.of(look_up("1a").version), "It's genuine.")
      report = Server.reports.send(specimen(paper: :laid), "")
      replies = tasks.map_index(2, i => if i == 0 {
        cat.post_call(restoration)
      } else {
        ann.post_call(report)
      })

      statuses = ann.send(Server.reports.mine()).map(it => it.status)
      expect look_up("1a").stamp.withdrawal is none
      if replies[1].contains("already listed, as No. 1a") {
        expect statuses.is_empty()
      } else {
        expect statuses == [:accepted(numbered("1a"))]
      }
    })
  })
}

test "a screen that's behind can't repeat a withdrawal or a restoration, or undo a newer one" {
  play(() => {
    cat = signed_in("admin")
    _ = list_stamps([specimen()])
    late_withdrawal = Server.entries.withdraw(Seen.of(look_up("1").version), "Late.", none)
    withdraw_entry(cat, "1")
    expect cat.send(late_withdrawal) fails e and e.message == "No. 1 has already been withdrawn."

    late_restoration = Server.entries.restore(Seen.of(look_up("1").version), "Late.")
    restore_entry(cat, "1")
    expect cat.send(late_restoration) fails e and e.message == "No. 1 is already listed."
    expect cat.send(late_withdrawal) fails e and e.code == "changed_elsewhere"
    withdraw_entry(cat, "1")
    expect cat.send(late_restoration) fails e and e.code == "changed_elsewhere"
  })
}

test "a collector can't withdraw, respell or restore an entry, even their own" {
  play(() => {
    (cat, ann) = (signed_in("admin"), joined("ann"))
    _ = accept_report(cat, send_report(ann, specimen()))
    expect withdraw_entry(ann, "1") fails e and e.kind is :forbidden
    respelling = Server.entries.respell(numbered("1"), Edit.of("Frigatebird", "FRIGATEBIRD"))
    expect ann.send(respelling) fails e and e.kind is :forbidden
    withdraw_entry(cat, "1")
    expect restore_entry(ann, "1") fails e and e.kind is :forbidden
  })
}

// ## Through the page

test "a cataloger withdraws and restores an entry, and an open page follows" with test_tabs {
  play(() => {
    _ = list_stamps([specimen(), specimen(paper: :laid)])
    reader = if each(true, false) { open_tab("/no/1a") } else { joined("ann").open_tab("/no/1a") }
    expect not reader.is_visible("Withdraw") and not reader.is_visible("Tidy the name")

    tab = signed_in("admin").open_tab("/no/1a")
    tab.click("Withdraw")
    tab.type("Reason", "It's wove.")
    tab.type("Number to see instead (optional)", "9")
    tab.click("Withdraw it")
    expect tab.is_visible("There's no No. 9 in the catalog.")
    tab.type("Number to see instead (optional)", "1")
    tab.click("Withdraw it")
    expect becomes_true(1m, () => reader.is_visible("See No. 1 instead."))

    tab.click("Restore")
    tab.type("Reason", "It's laid after all.")
    tab.click("Restore it")
    expect tab.texts(css(".history small")) == ["It's wove.", "It's laid after all."]
    expect tab.count(css(".callout")) == 0
  })
}

test "a design's name can be tidied for all its entries, but not made another design"
    with test_tabs {
  play(() => {
    _ = list_stamps([specimen(design: "green turtle"), specimen(design: "GREEN TURTLE", value: 10)])
    tab = signed_in("admin").open_tab("/no/1")
    tab.click("Tidy the name")
    tab.type("Name", "Schooner")
    tab.click("Save")
    expect tab.has_text(css("dialog"), "That would be another design.")
    tab.type("Name", "Green Turtle")
    tab.click("Save")
    expect look_up("2").stamp.features.title() == "10c Green Turtle"
  })
}
