import test_tabs { css }
import server/scenarios { becomes_true, wait }
import ./helpers/accounts { joined, sign_in_by_form, signed_in }
import ./helpers/reporting { accept_report, list_stamps, send_report }
import ./helpers/scenes { play }
import ./helpers/specimens { specimen }
import ./helpers/withdrawing { look_up, withdraw_entry }

with scenarios

test "the desk lists each find once, oldest first, with its verdict" with test_tabs {
  play(() => {
    (ann, bo) = (joined("ann"), joined("bo"))
    _ = list_stamps([specimen()])
    _ = send_report(bo, specimen(value: 10))
    _ = send_report(ann, specimen(paper: :laid))
    _ = send_report(ann, specimen(value: 10))
    ann.send(Server.reports.take_back(send_report(ann, specimen(value: 20))))

    tab = signed_in("admin").open_tab("/desk")
    expect tab.is_visible("2 finds waiting, from 3 reports")
    expect tab.texts(css("td a")) == ["10c Frigatebird", "5c Frigatebird"]
    expect tab.texts(css("td .badge")) == ["New stamp", "New variety of No. 1"]
    expect tab.is_visible("bo and 1 more") and tab.is_visible("ann")
  })
}

test "a collector has no desk" with test_tabs {
  play(() => {
    ann = joined("ann")
    expect not ann.open_tab("/").is_visible("Desk")
    expect ann.send(Server.inbox.finds()) fails e and e.kind is :forbidden
    expect ann.send(Server.inbox.review(send_report(ann, specimen()))) fails e
      and e.kind is :forbidden
  })
}

test "a cataloger sees who will be credited, and accepts once even if the reply is lost"
    with test_tabs {
  play(() => {
    _ = (send_report(joined("bo"), specimen()), send_report(joined("ann"), specimen()))
    tab = signed_in("admin").open_tab("/desk/2")
    expect tab.texts(css(".line strong")) == ["bo", "ann"] and tab.count(css(".line .badge")) == 1
    expect tab.has_text(css(".line li:first-child"), "Gets the credit")

    tab.click("Accept as No. 1")
    tab.set_network(each(:ok, :lost_reply(1)))
    tab.click("Publish")
    expect becomes_true(45s, () => tab.is_visible("The desk is clear."))
    expect look_up("1").stamp.finder == "bo" and look_up("1").history.size == 1
  })
}

test "a number that's taken while the cataloger confirms isn't swapped for another" with test_tabs {
  play(() => {
    (cat, ann) = (signed_in("admin"), joined("ann"))
    (mine, theirs) = (send_report(ann, specimen(paper: :laid)), send_report(ann, specimen()))
    tab = cat.open_tab("/desk/{mine}")
    tab.click("Accept as No. 1")
    _ = accept_report(cat, theirs)
    wait(each(0s, 20s))
    tab.click("Publish")
    expect tab.has_text(css("body"), "changed since") and (look_up("1a") fails _)

    tab.click("Accept as No. 1a")
    tab.click("Publish")
    expect look_up("1a").stamp.features.paper is :laid
  })
}

test "a cataloger is warned of a likely misspelling, and has to give a reason to decline"
    with test_tabs {
  play(() => {
    ann = joined("ann")
    _ = list_stamps([specimen()])
    tab = signed_in("admin").open_tab("/desk/{send_report(ann, specimen(design: "Frigatebrid"))}")
    expect tab.is_visible("Check the design's name. The catalog already has Frigatebird.")
    tab.click("Decline report 2")
    tab.click("Decline it")
    expect tab.is_visible("Say why, in up to 1,000 characters.")
    tab.type("Reason", "It's No. 1.")
    tab.click("Decline it")
    expect tab.is_visible("Declined") and ann.send(Server.reports.one(2)).reply == "It's No. 1."
  })
}

test "a cataloger enters the bureau's first stamp" with test_tabs {
  play(() => {
    tab = signed_in("admin").open_tab("/desk")
    tab.click("Enter a stamp yourself")
    tab.type("Design", "Queen Adelaide")
    tab.type("Face value", "1c")
    for button in ["Send report", "Review it now", "Accept as No. 1", "Publish"] {
      tab.click(button)
    }

    expect look_up("1").stamp.features.title() == "1c Queen Adelaide"
  })
}

// These are the steps of README.md's example.
test "the admin lists a first stamp, and then gets a variety of it numbered" with test_tabs {
  play(() => {
    tab = test_tabs.open_tab("/")
    tab.click("Sign in or join")
    sign_in_by_form(tab, "admin", "a-password")
    for (paper, verdict, label) in [("Wove", "A new stamp", "1"), ("Laid", "A new variety", "1a")] {
      tab.click("Identify")
      tab.type("Design", "Frigatebird")
      tab.type("Face value", "5c")
      for choice in ["Crown", paper] { tab.click(choice) }
      expect tab.is_visible(verdict)
      for button in ["Send report", "Review it now", "Accept as No. {label}", "Publish"] {
        tab.click(button)
      }
    }

    tab.visit("/no/1a")
    expect tab.texts(css(".features dd")) == ["Frigatebird", "5c", "Laid", "Crown", "14"]
  })
}

test "a report of a withdrawn variety is shown as that, and is promised no credit" with test_tabs {
  play(() => {
    cat = signed_in("admin")
    _ = list_stamps([specimen(), specimen(paper: :laid)])
    withdraw_entry(cat, "1a")
    _ = send_report(joined("ann"), specimen(paper: :laid))

    tab = cat.open_tab("/desk")
    expect tab.texts(css("td .badge")) == ["Withdrawn No. 1a"]
    tab.click("5c Frigatebird")
    expect tab.is_visible("It matches No. 1a, which an accepted report would restore.")
    expect not tab.is_visible("Gets the credit")
  })
}

test "a cataloger who opens the later of two reports sees the spelling that will be published"
    with test_tabs {
  play(() => {
    _ = send_report(joined("bo"), specimen(design: "fRiGaTe 💩 bIrD"))
    tab = signed_in("admin").open_tab("/desk/{send_report(joined("ann"), specimen())}")
    expect tab.texts(css("h1")) == ["5c fRiGaTe 💩 bIrD"]
  })
}

test "an entry's page has the features that were on the screen when it was accepted"
    with test_tabs {
  play(() => {
    cat = signed_in("admin")
    verdict = each("new design", "new value", "new variety", "withdrawn")
    match verdict {
      "new value" => _ = list_stamps([specimen(value: 10)])
      "new variety" => _ = list_stamps([specimen(paper: :laid)])
      "withdrawn" => withdraw_entry(cat, list_stamps([specimen()])[0])
      else => {}
    }

    earlier = send_report(joined("ann"), specimen(design: "frigate bird"))
    later = send_report(joined("bo"), specimen(design: "FRIGATE-BIRD"))
    tab = cat.open_tab("/desk/{each(earlier, later)}")
    shown = tab.texts(css(".features dd"))
    label = accept_report(cat, later)
    tab.visit("/no/{label}")
    expect shown.size == 5 and tab.texts(css(".features dd")) == shown
  })
}
