// Which open corrections keep a find from being accepted.
import tasks
import test_tabs { css }
import server/scenarios { TestClient, wait }
import ./answers
import ./inbox
import ./queries
import ./reports
import ./helpers/accounts { clearing_up, joined, set_disabled, signed_in }
import ./helpers/bureaus { open_bureau, query_the_slip }
import ./helpers/querying {
  agree_to, ask_about, cancel_query, propose_correction, read_record, say_no_to, seen_by,
}
import ./helpers/reporting { accept_report, acceptance, credit_for, declining, send_report }
import ./helpers/scenes { play }
import ./helpers/specimens { laid, specimen, toned }
import ./helpers/withdrawing { look_up, restore_entry, withdraw_entry }

with scenarios

fn expect_held(cataloger: TestClient, id: Int, by: List<Int>) {
  expect cataloger.send(Server.inbox.review(id)).open_case?.holding_ids == by
  expect accept_report(cataloger, id) fails e and e.message.ends_with("of report {by[0]}.")
}

test "a correction holds up the line that its report would leave, and the one that it would head" {
  play(() => {
    (edith, ann, bo) = open_bureau()
    _ = (send_report(ann, laid), send_report(bo, laid), send_report(joined("cy"), toned))
    from_before = acceptance(edith, 4)
    propose_correction(edith, 2, toned)
    for id in 2..=4 { expect_held(edith, id, [2]) }
    expect edith.send(from_before) fails e and e.message.contains("report 2")
    expect credit_for(edith, send_report(bo, specimen(value: 10))) == "2 bo"

    ending = each("agrees", "says no", "canceled", "taken back", "declined", "cleared up")
    match ending {
      "agrees" => agree_to(ann, 2)
      "says no" => say_no_to(ann, 2)
      "canceled" => cancel_query(edith, 2)
      "taken back" => ann.send(Server.reports.take_back(2))
      "declined" => edith.send(declining(edith, 2, "No."))
      else => {
        set_disabled(edith, "ann", true)
        for id in 3..=4 { expect_held(edith, id, [2]) }
        edith.send(clearing_up(edith, "ann", "Spam"))
      }
    }

    expect "{credit_for(edith, 3)}, {credit_for(edith, 4)}" == match ending {
      "agrees" => "1a bo, 1b ann"
      "says no" | "canceled" => "1a ann, 1b cy"
      else => "1a bo, 1b cy"
    }
  })
}

test "a correction holds up its own line from any place, and another only from ahead" {
  play(() => {
    ((edith, ann, bo), cy) = (open_bureau(), joined("cy"))
    _ = (send_report(bo, laid), send_report(bo, toned), send_report(ann, laid))
    _ = send_report(cy, toned)
    propose_correction(edith, 4, toned)
    expect_held(edith, 2, [4])
    expect credit_for(edith, 5) == "1a bo"
    expect_held(edith, 2, [4])
  })
}

test "a find waits for each correction that's open, and not for one that a question has followed" {
  play(() => {
    (edith, ann, _) = query_the_slip()
    propose_correction(edith, 3, laid)
    expect_held(edith, 3, [2, 3])
    say_no_to(ann, 2)
    ask_about(edith, 2, "Are you sure?")
    expect_held(edith, 3, [3])
    cancel_query(edith, 3)
    expect credit_for(edith, 3) == "1a bo"
  })
}

test "a correction stays open, and on the record, once the cataloger who sent it is disabled" {
  play(() => {
    ((edith, ann, _), admin) = (open_bureau(), signed_in("admin"))
    propose_correction(edith, send_report(ann, toned), laid)
    set_disabled(admin, "edith", true)
    expect_held(admin, 2, [2])
    agree_to(ann, 2)
    expect credit_for(admin, 2) == "1a ann" and look_up("1a").stamp.features == laid
    expect read_record(ann, 2) == ["edith proposed: Look again", "ann agreed: -"]
  })
}

test "a held report of a withdrawn stamp is accepted by restoring the entry from its page" {
  play(() => {
    (edith, ann, _) = open_bureau()
    withdraw_entry(edith, "1")
    propose_correction(edith, send_report(ann, specimen()), laid)
    expect_held(edith, 2, [2])
    restore_entry(edith, "1")
    expect agree_to(ann, 2) fails e and e.message.contains("already been accepted, as No. 1.")
    expect ann.send(Server.reports.one(2)).features == specimen()
  })
}

test "of an agreement and a cancellation at once, one counts, and an acceptance waits for it" {
  play(() => {
    simulate(only: [], () => {
      (edith, ann, _) = query_the_slip()
      (admin, seen) = (signed_in("admin"), seen_by(ann, 2))
      presses = [
        ann.new_call(Server.answers.agree(seen, none)),
        edith.new_call(Server.queries.cancel(seen)),
        admin.new_call(acceptance(admin, 3)),
      ]
      worked = tasks.map_index(3, i => presses[i].send().status() < 300)
      expect worked[0] != worked[1] and read_record(ann, 2).size == 2
      expect not (worked[0] and worked[2])  // The admin's screen gave Bo the credit.
      if not worked[2] { _ = accept_report(admin, 3) }
      expect look_up("1a").stamp.finder == if worked[0] { "ann" } else { "bo" }
    })
  })
}

test "of two queries and an acceptance at once, no correction is passed over" {
  play(() => {
    simulate(only: [], () => {
      ((edith, ann, bo), admin) = (open_bureau(), signed_in("admin"))
      _ = (send_report(ann, laid), send_report(bo, toned))
      asking = Server.queries.ask(seen_by(edith, 2), toned, "Look again")
      presses = [
        edith.new_call(asking),
        admin.new_call(asking),
        admin.new_call(acceptance(admin, 3)),
      ]
      worked = tasks.map_index(3, i => presses[i].send().status() < 300)
      expect worked.count(it => it) == 1
      expect read_record(ann, 2).size == if worked[2] { 0 } else { 1 }
    })
  })
}

test "both finds' screens link to the report that they're waiting for" with test_tabs {
  play(() => {
    (edith, ann, _) = query_the_slip()
    (id, button) = each((2, "Accept as No. 2"), (3, "Accept as No. 1a"))
    tab = edith.open_tab("/desk/{id}")
    expect tab.is_disabled(button)
      and tab.texts(css(".hold"))
        == ["This find can't be accepted until the correction of report 2 is answered or canceled."]
    tab.click("report 2")
    expect tab.address() == "/desk/2"

    agree_to(ann, 2)
    wait(20s)
    expect tab.count(css(".hold")) == 0
    tab.visit("/desk/3")
    expect tab.texts(css(".line strong")) == ["ann", "bo"]
    for target in ["Accept as No. 1a", "Publish"] { tab.click(target) }
    expect look_up("1a").stamp.finder == "ann"
  })
}

test "a stamp that's corrected while the cataloger confirms isn't published unseen" with test_tabs {
  play(() => {
    (edith, ann, _) = open_bureau()
    id = send_report(ann, specimen(design: "Schooner", value: 10))
    tab = signed_in("admin").open_tab("/desk/{id}")
    tab.click("Accept as No. 2")
    propose_correction(edith, id, specimen(design: "Schooner", value: 20))
    agree_to(ann, id)
    wait(each(0s, 20s))
    tab.click("Publish")
    expect tab.has_text(css("body"), "changed since") and (look_up("2") fails _)

    expect tab.texts(css("h1")) == ["20c Schooner"]
    for target in ["Accept as No. 2", "Publish"] { tab.click(target) }
    expect look_up("2").stamp.features.title() == "20c Schooner"
  })
}
