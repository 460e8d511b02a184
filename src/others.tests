import tasks
import test_tabs { css, open_tab }
import extra/data_table { Query }
import server/scenarios
import server/scenarios { TestClient, anonymous, kill, start }
import ./browsing
import ./bulletin
import ./main
import ./reports
import ./helpers/accounts { clearing_up, joined, naming, renaming, set_disabled }
import ./helpers/bureaus { open_bureau }
import ./helpers/querying { agree_to, propose_correction }
import ./helpers/reporting { accept_report, acceptance, declining, send_report }
import ./helpers/scenes { play }
import ./helpers/specimens { laid, specimen, toned }
import ./helpers/withdrawing { look_up, restore_entry, withdraw_entry }

with scenarios

// Ann, Bo and Cy report the laid stamp in that order, and Edith accepts Cy's report as No. 1a.
fn three_find_no_1a() -> (TestClient, TestClient, TestClient) {
  (edith, ann, bo) = open_bureau()
  ids = [ann, bo, joined("cy")].map(collector => send_report(collector, laid))
  expect accept_report(edith, ids[2]) == "1a"
  (edith, ann, bo)
}

// Whom a visitor is told of, as in "ann: bo, cy", where the finder comes first.
fn reporters(label: Str) -> Text {
  details = look_up(label)
  expect details.others.more == 0
  "{details.stamp.finder}: {details.others.names.join(", ")}"
}

fn top_finders() -> List<Text> {
  anonymous().send(Server.bulletin.top_finders()).map(it => "{it.name} {it.entry_count}")
}

test "the others who reported a stamp are named under its own number, and get no credit" {
  play(() => {
    _ = three_find_no_1a()
    expect reporters("1a") == "ann: bo, cy" and reporters("1") == "The Bureau: "
    expect top_finders() == ["The Bureau 1", "ann 1"]
    expect anonymous().send(Server.browsing.list(Query { search: "cy" })).page.rows.is_empty()
  })
}

test "the others who reported a stamp have the names that they have now, also after a restart" {
  play(() => {
    (edith, _, bo) = three_find_no_1a()
    _ = bo.send(renaming(bo, "Bo Tan"))
    edith.send(naming(edith, "cy", "Collector 7"))
    expect reporters("1a") == "ann: Bo Tan, Collector 7"
    kill()
    start([])
    expect reporters("1a") == "ann: Bo Tan, Collector 7"
  })
}

test "those who find a withdrawn stamp again join the line once it's restored, each once" {
  play(() => {
    (edith, ann, bo) = three_find_no_1a()
    withdraw_entry(edith, "1a")
    expect reporters("1a") == "ann: bo, cy"
    ids = [joined("dee"), bo, ann].map(collector => send_report(collector, laid))
    expect reporters("1a") == "ann: bo, cy"
    if each(true, false) { _ = accept_report(edith, ids[0]) } else { restore_entry(edith, "1a") }
    expect reporters("1a") == "ann: bo, cy, dee" and top_finders() == ["The Bureau 1", "ann 1"]
  })
}

test "a corrected report keeps its place, and counts only for the stamp that it became" {
  play(() => {
    (edith, ann, bo) = open_bureau()
    _ = [send_report(ann, laid), send_report(bo, toned), send_report(joined("cy"), laid)]
    propose_correction(edith, 3, laid)
    agree_to(bo, 3)
    _ = accept_report(edith, 2)
    _ = accept_report(edith, send_report(edith, toned))
    expect reporters("1a") == "ann: bo, cy" and reporters("1b") == "edith: "
  })
}

test "a report that's corrected to a withdrawn stamp may be earlier than the finder's" {
  play(() => {
    ((edith, ann, bo), dee) = (open_bureau(), joined("dee"))
    early = send_report(dee, specimen(paper: :toned))
    ids = [ann, bo].map(collector => send_report(collector, laid))
    withdraw_entry(edith, accept_report(edith, ids[0]))
    propose_correction(edith, early, laid)
    agree_to(dee, early)
    _ = accept_report(edith, early)
    expect reporters("1a") == "ann: dee, bo"
  })
}

test "accounts that share a name are each shown" {
  play(() => {
    (edith, ann, _) = open_bureau()
    _ = send_report(ann, laid)
    namesakes = each(1, 2)
    for i in 0..namesakes {
      other = joined("other{i}")
      _ = other.send(renaming(other, "ann"))
      _ = send_report(other, laid)
    }

    _ = accept_report(edith, 2)
    expect reporters("1a") == if namesakes == 1 { "ann: ann" } else { "ann: ann, ann" }
  })
}

// Collectors c0, c1 and so on report the laid stamp, in that order, and it's accepted.
fn crowd_finds_no_1a(edith: TestClient, size: Int) -> List<TestClient> {
  crowd = List.filled_by(size, i => joined("c{i}"))
  ids = crowd.map(collector => send_report(collector, laid))
  _ = accept_report(edith, ids[0])
  crowd
}

test "the first ten are named, and the other accounts are counted, each once" {
  set_time_limit(2m)
  (size, more) = each((11, 0), (12, 1), (13, 2))
  play(() => {
    (edith, _, _) = open_bureau()
    crowd = crowd_finds_no_1a(edith, size)
    expected = Others { names: List.filled_by(10, i => "c{i + 1}"), more }
    expect look_up("1a").stamp.finder == "c0" and look_up("1a").others == expected

    withdraw_entry(edith, "1a")
    for collector in crowd.reversed() { _ = send_report(collector, laid) }
    restore_entry(edith, "1a")
    expect look_up("1a").others == expected
  })
}

test "a report that was declined or taken back neither names its collector nor holds a place" {
  play(() => {
    ((edith, ann, bo), cy) = (open_bureau(), joined("cy"))
    ids = [ann, bo, cy, joined("dee")].map(collector => send_report(collector, laid))
    edith.send(declining(edith, ids[1], "It's a forgery."))
    cy.send(Server.reports.take_back(ids[2]))
    _ = accept_report(edith, send_report(bo, laid))
    expect reporters("1a") == "ann: dee, bo"
  })
}

test "clearing up after an account leaves it on the line" {
  play(() => {
    (edith, _, _) = three_find_no_1a()
    set_disabled(edith, "bo", true)
    edith.send(clearing_up(edith, "bo", "Spam"))
    expect reporters("1a") == "ann: bo, cy"
  })
}

test "a report that races the acceptance is on the line exactly if it was taken" {
  play(() => {
    simulate(only: [], () => {
      (edith, ann, bo) = open_bureau()
      press = acceptance(edith, send_report(ann, laid))
      is_taken = tasks.map_index(2, i => {
        if i == 0 { edith.send(press) succeeds } else { send_report(bo, laid) succeeds }
      })

      expect is_taken[0] and reporters("1a") == if is_taken[1] { "ann: bo" } else { "ann: " }
    })
  })
}

// ## The page

// What a visitor reads under an entry's heading.
fn bylines(label: Str) -> List<Text> { open_tab("/no/{label}").texts(css("hgroup p")) }

test "a visitor reads the line under the credit, even on a withdrawn entry's page" with test_tabs {
  play(() => {
    (edith, _, _) = three_find_no_1a()
    expect bylines("1a") == ["First reported by ann", "Also reported by bo and cy"]
    expect bylines("1") == ["First reported by The Bureau"]
    withdraw_entry(edith, "1a")
    expect bylines("1a") == ["First reported by ann", "Also reported by bo and cy"]
    _ = accept_report(edith, send_report(joined("dee"), laid))
    expect bylines("1a") == ["First reported by ann", "Also reported by bo, cy and dee"]
  })
}

test "the page shows a name as often as there are accounts that have it" with test_tabs {
  play(() => {
    (edith, ann, _) = open_bureau()
    crowd = crowd_finds_no_1a(edith, 2)
    for collector in crowd { _ = collector.send(renaming(collector, "ann")) }
    expect bylines("1a") == ["First reported by ann", "Also reported by ann"]

    withdraw_entry(edith, "1a")
    _ = accept_report(edith, send_report(ann, laid))
    expect bylines("1a") == ["First reported by ann", "Also reported by ann and ann"]
  })
}

test "the page only speaks of more when there are over ten" with test_tabs {
  set_time_limit(2m)
  (size, ending) = each((11, " and c10"), (12, ", c10 and 1 more"), (13, ", c10 and 2 more"))
  play(() => {
    _ = crowd_finds_no_1a(open_bureau().0, size)
    expect bylines("1a")
      == ["First reported by c0", "Also reported by c1, c2, c3, c4, c5, c6, c7, c8, c9{ending}"]
  })
}

// The last release without this line saved these in a scene, in which Edith found No. 1, and Ann,
// Bo and Cy then reported No. 1a. The zeros that padded the journal have been cut off.
const earlier_journal: [u8] = embed "earlier_catalog/state.1"
const earlier_spare: [u8] = embed "earlier_catalog/state.0"

test "an entry that an earlier release published has its line too" with test_tabs {
  files = [("data/state.0", earlier_spare), ("data/state.1", earlier_journal)]
  scenarios.run(main.main, settings: ["DATA_THERE=1"], files: files, () => {
    expect bylines("1a") == ["First reported by Ann", "Also reported by Bo and Cy"]
    expect bylines("1") == ["First reported by Edith"]
  })
}
