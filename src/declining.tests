// A decline is of the report that the cataloger saw as she opened Decline.
import tasks
import test_tabs { BrowserTab, css }
import server/scenarios { TestClient, becomes_true, wait }
import ../share/features { Features }
import ./answers
import ./reports
import ./helpers/bureaus { open_bureau }
import ./helpers/querying {
  agree_to, answer_with, ask_about, cancel_query, propose_correction, say_no_to, seen_by,
}
import ./helpers/reporting { accept_report, declining, send_report }
import ./helpers/scenes { play }
import ./helpers/specimens { laid, toned }
import ./helpers/withdrawing { look_up }

with scenarios, test_tabs

const refusal =
  "Report 2 was corrected after you opened Decline, so it's still waiting. Look again."

// Ann's report 2 is toned, with an open correction to laid, and Bo's report 3 is laid. Returns
// Edith, her screen with Decline open on Ann's report, and Ann.
fn start_declining() -> (TestClient, BrowserTab, TestClient) {
  (edith, ann, bo) = open_bureau()
  _ = (send_report(ann, toned), send_report(bo, laid))
  propose_correction(edith, 2, laid)
  tab = edith.open_tab("/desk/2")
  tab.click("Decline report 2")
  tab.type("Reason", "Not toned")
  (edith, tab, ann)
}

// A tab that's been kept from refreshing is offline, and only comes back after the press.
fn press_decline_it(tab: BrowserTab) {
  tab.click("Decline it")
  tab.set_network(:ok)
  expect becomes_true(10s, () => not tab.is_visible("Decline it"))
}

fn shown_paper(tab: BrowserTab) -> Text { copy tab.texts(css(".features dd"))[2] }

test "a decline is refused if the report was corrected meanwhile, and that keeps its place" {
  play(() => {
    (_, tab, ann) = start_declining()
    has_refreshed = each(true, false)
    if not has_refreshed { tab.set_network(:offline) }
    agree_to(ann, 2)
    if has_refreshed { wait(20s) }
    expect shown_paper(tab) == if has_refreshed { "Laid" } else { "Toned" }

    press_decline_it(tab)
    report = ann.send(Server.reports.one(2))
    expect report.status is :waiting and report.features == laid and report.reply == ""
    expect tab.is_visible(refusal)
    expect shown_paper(tab) == "Laid" and tab.texts(css(".line strong")) == ["ann", "bo"]

    for button in ["Accept as No. 1a", "Publish"] { tab.click(button) }
    expect look_up("1a").stamp.finder == "ann" and look_up("1a").others.names == ["bo"]
  })
}

test "a report whose decline was refused for a correction can be declined afresh" {
  play(() => {
    (edith, tab, ann) = start_declining()
    agree_to(ann, 2)
    tab.click("Decline it")
    tab.click("Decline report 2")
    tab.type("Reason", "Not laid either")
    tab.click("Decline it")
    report = ann.send(Server.reports.one(2))
    expect report.status is :declined and report.reply == "Not laid either"
    expect accept_report(edith, 3) == "1a"
    expect look_up("1a").stamp.finder == "bo" and look_up("1a").others.names.is_empty()
  })
}

test "a correction that's still open, or that its collector says no to, holds up no decline" {
  play(() => {
    (_, tab, ann) = start_declining()
    if each(true, false) { say_no_to(ann, 2) }
    wait(each(0s, 20s))
    tab.click("Decline it")
    report = ann.send(Server.reports.one(2))
    expect report.status is :declined and report.reply == "Not toned"
  })
}

test "of a decline and an agreement at once, just one is saved" {
  play(() => {
    simulate(only: [], () => {
      (edith, ann, _) = open_bureau()
      propose_correction(edith, send_report(ann, toned), laid)
      presses = [
        edith.new_call(declining(edith, 2, "Not toned")),
        ann.new_call(Server.answers.agree(seen_by(ann, 2), none)),
      ]
      worked = tasks.map_index(2, i => presses[i].send().status() < 300)
      report = ann.send(Server.reports.one(2))
      expect worked[0] != worked[1] and (report.status is :declined) == worked[0]
      expect report.features == if worked[0] { toned } else { laid }
    })
  })
}

// ## Any history

// What may pass between a cataloger and a collector. A correction swaps toned and laid, so two of
// them leave a report with the features that it had.
type Exchange = answered | canceled | said_no | corrected

fn swapped(collector: TestClient, id: Int) -> Features {
  if collector.send(Server.reports.one(id)).features == toned { laid } else { toned }
}

fn hold(exchange: Exchange, cataloger: TestClient, collector: TestClient, id: Int) {
  if exchange is :answered {
    ask_about(cataloger, id, "Is it mint?")
    return answer_with(collector, id, "Yes")
  }

  propose_correction(cataloger, id, swapped(collector, id))
  match exchange {
    :canceled => cancel_query(cataloger, id)
    :said_no => say_no_to(collector, id)
    else => agree_to(collector, id)
  }
}

// An exchange is with Ann, whose report is being declined, or else with Bo.
data Happening { exchange: Exchange, is_with_ann: Bool }

test "a decline is saved exactly if its report wasn't corrected since Decline was opened" (
  meanwhile: [Happening; 3],
  leaves_query_open: Bool,
  is_on_anns_screen: Bool,
  has_refreshed: Bool,
) {
  set_time_limit(2m)
  play(() => {
    // Both reports have been corrected before, and are in one line.
    (edith, ann, bo) = open_bureau()
    for collector in [ann, bo] {
      hold(:corrected, edith, collector, send_report(collector, laid))
    }

    tab = edith.open_tab(if is_on_anns_screen { "/desk/2" } else { "/desk/3" })
    tab.click("Decline report 2")
    tab.type("Reason", "Not toned")

    if not has_refreshed { tab.set_network(:offline) }
    for it in meanwhile {
      if it.is_with_ann {
        hold(it.exchange, edith, ann, 2)
      } else {
        hold(it.exchange, edith, bo, 3)
      }
    }

    if leaves_query_open { propose_correction(edith, 2, swapped(ann, 2)) }
    if has_refreshed { wait(20s) }
    press_decline_it(tab)

    report = ann.send(Server.reports.one(2))
    if meanwhile.any(it => it.is_with_ann and it.exchange is :corrected) {
      expect report.status is :waiting and tab.is_visible(refusal)
      expect tab.address() == "/desk/2" and shown_paper(tab) == report.features.paper.label
    } else {
      expect report.status is :declined and report.reply == "Not toned"
    }

    expect bo.send(Server.reports.one(3)).status is :waiting
  })
}
