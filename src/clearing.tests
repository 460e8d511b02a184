import tasks
import test_tabs { BrowserTab, css }
import server/scenarios { TestClient, count_files_containing, kill, start, wait }
import ./inbox
import ./reports
import ./helpers/accounts { clearing_up, id_of, invited, joined, set_disabled, signed_in }
import ./helpers/reporting { accept_report, acceptance, attach_scan, declining, send_report }
import ./helpers/scenes { play }
import ./helpers/specimens { specimen }
import ./helpers/withdrawing { look_up, withdraw_entry }

with scenarios

// Cy's report 1 is No. 1, report 2 is taken back, and 3 and 4 are waiting. Bo's report 5 is
// identical to 3. All but report 4 have scans. This returns Edith, the cataloger.
fn set_scene() -> TestClient {
  (edith, bo, cy) = (invited("edith", :cataloger).0, joined("bo"), joined("cy"))
  for value in 1..=4 {
    id = send_report(cy, specimen(value: value))
    if id <= 3 { attach_scan(cy, id, "GIF89a, scan {id}") }
  }

  attach_scan(bo, send_report(bo, specimen(value: 3)), "GIF89a, scan 5")
  _ = accept_report(edith, 1)
  cy.send(Server.reports.take_back(2))
  edith
}

fn summary(cataloger: TestClient) -> List<Text> {
  List.filled_by(5, i => {
    report = cataloger.send(Server.inbox.review(i + 1)).report
    status = match report.status {
      :waiting => "waiting"
      :accepted(_) => "accepted"
      :declined => "declined: {report.reply}"
      :taken_back => "taken back{report.reply}"
    }

    expect (report.scan_id is none) == (cataloger.get("/scans/{report.id}").status() == 404)
    if report.scan_id is none { status } else { "{status}, scan" }
  })
}

const untouched: List<Text> = [
  "accepted, scan", "taken back, scan", "waiting, scan", "waiting", "waiting, scan",
]

const cleared: List<Text> = [
  "accepted, scan", "taken back", "declined: Spam", "declined: Spam", "waiting, scan",
]

test "clearing up declines an account's waiting reports, and leaves what was accepted or is another's" {
  play(() => {
    edith = set_scene()
    set_disabled(edith, "cy", true)
    shown = edith.send(Server.clearing.leftovers(id_of(edith, "cy")))
    expect (shown.report_count, shown.scan_count) == (2, 2)
    edith.send(clearing_up(edith, "cy", "Spam"))
    kill()
    start([])
    expect summary(edith) == cleared and look_up("1").stamp.finder == "cy"
    expect look_up(accept_report(edith, 5)).stamp.finder == "bo"
  })
}

test "disabling alone leaves an account's reports in line" {
  play(() => {
    edith = set_scene()
    set_disabled(edith, "cy", true)
    expect summary(edith) == untouched
    expect look_up(accept_report(edith, 5)).stamp.finder == "cy"
  })
}

test "clearing up is refused for an account that's enabled, even from a screen that's behind" {
  play(() => {
    edith = set_scene()
    expect clearing_up(edith, "cy", "Spam") fails e and e.message.contains("Disable")
    set_disabled(edith, "cy", true)
    late = clearing_up(edith, "cy", "Spam")
    set_disabled(edith, "cy", false)
    expect edith.send(late) fails e and e.message.contains("Disable")
    expect summary(edith) == untouched
  })
}

test "only someone who may disable an account can clear up after it" {
  play(() => {
    (edith, admin) = (invited("edith", :cataloger).0, signed_in("admin"))
    _ = send_report(invited("fred", :cataloger).0, specimen())
    set_disabled(admin, "fred", true)
    call = clearing_up(admin, "fred", "Spam")
    for outsider in [edith, joined("bo")] {
      expect outsider.send(call) fails e and e.kind is :forbidden
      expect outsider.send(Server.clearing.leftovers(id_of(admin, "fred"))) fails e
        and e.kind is :forbidden
    }

    admin.send(call)
    expect admin.send(Server.inbox.finds()).is_empty()
  })
}

test "clearing up again changes nothing, even with another reason" {
  play(() => {
    edith = set_scene()
    set_disabled(edith, "cy", true)
    late = clearing_up(edith, "cy", "Forgeries")
    edith.send(clearing_up(edith, "cy", "Spam"))
    edith.send(late)
    edith.send(clearing_up(edith, "cy", "Forgeries"))
    expect summary(edith) == cleared
  })
}

test "an earlier decline keeps its reason, and a withdrawn entry keeps its scan" {
  play(() => {
    edith = set_scene()
    edith.send(declining(edith, 3, "A forgery"))
    withdraw_entry(edith, "1")
    set_disabled(edith, "cy", true)
    edith.send(clearing_up(edith, "cy", "Spam"))
    expect summary(edith)[..4]
      == ["accepted, scan", "taken back", "declined: A forgery", "declined: Spam"]
  })
}

test "nothing goes that the cataloger wasn't told of" {
  play(() => {
    edith = set_scene()
    set_disabled(edith, "cy", true)
    late = clearing_up(edith, "cy", "Spam")
    set_disabled(edith, "cy", false)
    attach_scan(signed_in("cy"), 4)
    set_disabled(edith, "cy", true)
    expect edith.send(late) fails e and e.code == "changed_elsewhere"
    expect summary(edith)[2..4] == ["waiting, scan", "waiting, scan"]
  })
}

test "the scans that are removed leave the disk" {
  play(() => {
    edith = set_scene()
    set_disabled(edith, "cy", true)
    edith.send(clearing_up(edith, "cy", "Spam"))
    wait(1m)
    expect [1, 2, 3, 5].map(id => count_files_containing("GIF89a, scan {id}")) == [1, 0, 0, 1]
  })
}

test "of a clearing up and an acceptance at the same time, one happens whole and the other is refused" {
  play(() => {
    simulate(only: [], () => {
      (edith, admin) = (set_scene(), signed_in("admin"))
      set_disabled(edith, "cy", true)
      (clearing, accepting) = (clearing_up(edith, "cy", "Spam"), acceptance(admin, 5))
      went_through = tasks.map_index(2, i => {
        if i == 0 { edith.send(clearing) succeeds } else { admin.send(accepting) succeeds }
      })

      if went_through[0] {
        expect not went_through[1] and summary(edith) == cleared
      } else {
        expect look_up("2").stamp.finder == "cy"
        expect summary(edith)[1..4] == ["taken back, scan", "accepted, scan", "waiting"]
      }
    })
  })
}

// ## Through the page

fn choose(office: BrowserTab, item: Str) {
  office.click("Change cy@example.com")
  office.click(item)
}

fn is_told(office: BrowserTab, reports: Str, scans: Str) -> Bool {
  office.has_text(
    css("dialog"),
    "{reports} will be declined with your reason, and {scans} removed.",
  )
}

test "a cataloger is told what will go, has to give a reason, and clears up once" with test_tabs {
  play(() => {
    edith = set_scene()
    office = edith.open_tab("/people")
    office.click("Change cy@example.com")
    expect not office.is_visible("Clear up after them")
    office.click("Disable")
    choose(office, "Clear up after them")
    expect is_told(office, "2 reports", "2 scans")

    office.type("Reason", each("", " "))
    office.click("Clear up")
    expect office.is_visible("Say why, in up to 1,000 characters.") and summary(edith) == untouched

    office.type("Reason", "Spam")
    office.set_network(each(:ok, :lost_reply(1)))
    office.click("Clear up")
    wait(45s)
    expect office.count(css("dialog")) == 0 and summary(edith) == cleared
    choose(office, "Clear up after them")
    expect is_told(office, "0 reports", "0 scans")
  })
}

test "a dialog that's out of date is refused, and has the new numbers when it's opened again"
    with test_tabs {
  play(() => {
    edith = set_scene()
    set_disabled(edith, "cy", true)
    office = edith.open_tab("/people")
    choose(office, "Clear up after them")
    office.type("Reason", "Spam")
    edith.send(declining(edith, 4, "A forgery"))
    wait(5s)
    office.click("Clear up")
    expect office.has_text(css("dialog"), "changed since you saw them")
    office.click("Cancel")
    choose(office, "Clear up after them")
    expect is_told(office, "1 report", "2 scans")
  })
}
