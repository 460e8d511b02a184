import tasks
import test_tabs { css, open_tab }
import extra/data_table { Query }
import server/scenarios
import server/scenarios { TestClient, anonymous, kill, start }
import ./browsing
import ./bulletin
import ./main
import ./reports
import ./helpers/accounts { clearing_up, invited, joined, naming, renaming, set_disabled }
import ./helpers/entries { look_up, restore_entry, withdraw_entry }
import ./helpers/querying { agree_to, propose_correction }
import ./helpers/reporting { accept_report, acceptance, declining, send_report }
import ./helpers/scenes { play }
import ./helpers/specimens { laid, specimen, toned }

with scenarios

// Edith is a cataloger, and her own report 1 is No. 1.
fn edith_with_no_1() -> TestClient {
  (edith, _) = invited("Edith", :cataloger)
  _ = accept_report(edith, send_report(edith, specimen()))
  edith
}

// Ann, Bo and Cy report the laid stamp in that order, and Edith accepts Cy's report as No. 1a.
fn three_find_no_1a() -> (TestClient, TestClient, TestClient) {
  (edith, ann, bo) = (edith_with_no_1(), joined("Ann"), joined("Bo"))
  ids = [ann, bo, joined("Cy")].map(collector => send_report(collector, laid))
  expect accept_report(edith, ids[2]) == "1a"
  (edith, ann, bo)
}

// Whom a visitor is told of, as in "Ann: Bo, Cy", where the finder comes first.
fn reporters(label: Str) -> Text {
  details = look_up(label)
  expect details.others.more == 0
  "{details.stamp.finder}: {details.others.names.join(", ")}"
}

fn top_finders() -> List<Text> {
  anonymous().send(Server.bulletin.top_finders()).map(it => "{it.name} {it.entry_count}")
}

test "the others who reported a stamp are named under its own number, and get no credit" {
  play(() => {
    _ = three_find_no_1a()
    expect reporters("1a") == "Ann: Bo, Cy" and reporters("1") == "Edith: "
    expect top_finders() == ["Edith 1", "Ann 1"]
    expect anonymous().send(Server.browsing.list(Query { search: "Cy" })).page.rows.is_empty()
  })
}

test "they have the names that they have now, also after a restart" {
  play(() => {
    (edith, _, bo) = three_find_no_1a()
    _ = bo.send(renaming(bo, "Bo Tan"))
    edith.send(naming(edith, "Cy", "Collector 7"))
    expect reporters("1a") == "Ann: Bo Tan, Collector 7"
    kill()
    start([])
    expect reporters("1a") == "Ann: Bo Tan, Collector 7"
  })
}

test "those who find a withdrawn stamp again join the line once it's restored, each once" {
  play(() => {
    (edith, ann, bo) = three_find_no_1a()
    withdraw_entry(edith, "1a")
    expect reporters("1a") == "Ann: Bo, Cy"
    ids = [joined("Dee"), bo, ann].map(collector => send_report(collector, laid))
    expect reporters("1a") == "Ann: Bo, Cy"
    if each(true, false) { _ = accept_report(edith, ids[0]) } else { restore_entry(edith, "1a") }
    expect reporters("1a") == "Ann: Bo, Cy, Dee" and top_finders() == ["Edith 1", "Ann 1"]
  })
}

test "a corrected report keeps its place, and counts only for the stamp that it became" {
  play(() => {
    (edith, bo) = (edith_with_no_1(), joined("Bo"))
    _ = [send_report(joined("Ann"), laid), send_report(bo, toned), send_report(joined("Cy"), laid)]
    propose_correction(edith, 3, laid)
    agree_to(bo, 3)
    _ = accept_report(edith, 2)
    _ = accept_report(edith, send_report(edith, toned))
    expect reporters("1a") == "Ann: Bo, Cy" and reporters("1b") == "Edith: "
  })
}

test "a report that's corrected to a withdrawn stamp may be earlier than the finder's" {
  play(() => {
    (edith, dee) = (edith_with_no_1(), joined("Dee"))
    early = send_report(dee, specimen(paper: :toned))
    ids = ["Ann", "Bo"].map(name => send_report(joined(name), laid))
    withdraw_entry(edith, accept_report(edith, ids[0]))
    propose_correction(edith, early, laid)
    agree_to(dee, early)
    _ = accept_report(edith, early)
    expect reporters("1a") == "Ann: Dee, Bo"
  })
}

test "accounts that share a name are each shown" {
  play(() => {
    edith = edith_with_no_1()
    _ = send_report(joined("Ann"), laid)
    namesakes = each(1, 2)
    for i in 0..namesakes {
      other = joined("other{i}")
      _ = other.send(renaming(other, "Ann"))
      _ = send_report(other, laid)
    }

    _ = accept_report(edith, 2)
    expect reporters("1a") == if namesakes == 1 { "Ann: Ann" } else { "Ann: Ann, Ann" }
  })
}

// Collectors c0, c1 and so on report the laid stamp, in that order, and it's accepted.
fn crowd_finds_no_1a(edith: TestClient, size: Int) -> List<TestClient> {
  crowd = List.filled_by(size, i => joined("c{i}"))
  ids = crowd.map(collector => send_report(collector, laid))
  _ = accept_report(edith, ids[0])
  crowd
}

test "the first ten are named, and the other accounts are counted, each once" {
  set_time_limit(2m)
  (size, more) = each((11, 0), (12, 1), (13, 2))
  play(() => {
    edith = edith_with_no_1()
    crowd = crowd_finds_no_1a(edith, size)
    expected = Others { names: List.filled_by(10, i => "c{i + 1}"), more }
    expect look_up("1a").stamp.finder == "c0" and look_up("1a").others == expected

    withdraw_entry(edith, "1a")
    for collector in crowd.reversed() { _ = send_report(collector, laid) }
    restore_entry(edith, "1a")
    expect look_up("1a").others == expected
  })
}

test "a report that was declined or taken back neither names its collector nor holds a place" {
  play(() => {
    (edith, bo, cy) = (edith_with_no_1(), joined("Bo"), joined("Cy"))
    ids = [joined("Ann"), bo, cy, joined("Dee")].map(collector => send_report(collector, laid))
    edith.send(declining(edith, ids[1], "It's a forgery."))
    cy.send(Server.reports.take_back(ids[2]))
    _ = accept_report(edith, send_report(bo, laid))
    expect reporters("1a") == "Ann: Dee, Bo"
  })
}

test "clearing up after an account leaves it on the line" {
  play(() => {
    (edith, _, _) = three_find_no_1a()
    set_disabled(edith, "Bo", true)
    edith.send(clearing_up(edith, "Bo", "Spam"))
    expect reporters("1a") == "Ann: Bo, Cy"
  })
}

test "a report that races the acceptance is on the line exactly if it was taken" {
  play(() => {
    simulate(only: [], () => {
      (edith, bo) = (edith_with_no_1(), joined("Bo"))
      press = acceptance(edith, send_report(joined("Ann"), laid))
      is_taken = tasks.map_index(2, i => {
        if i == 0 { edith.send(press) succeeds } else { send_report(bo, laid) succeeds }
      })

      expect is_taken[0] and reporters("1a") == if is_taken[1] { "Ann: Bo" } else { "Ann: " }
    })
  })
}

// ## The page

// What a visitor reads under an entry's heading.
fn bylines(label: Str) -> List<Text> { open_tab("/no/{label}").texts(css("hgroup p")) }

test "a visitor reads the line under the credit, even on a withdrawn entry's page" with test_tabs {
  play(() => {
    (edith, _, _) = three_find_no_1a()
    expect bylines("1a") == ["First reported by Ann", "Also reported by Bo and Cy"]
    expect bylines("1") == ["First reported by Edith"]
    withdraw_entry(edith, "1a")
    expect bylines("1a") == ["First reported by Ann", "Also reported by Bo and Cy"]
    _ = accept_report(edith, send_report(joined("Dee"), laid))
    expect bylines("1a") == ["First reported by Ann", "Also reported by Bo, Cy and Dee"]
  })
}

test "the page shows a name as often as there are accounts that have it" with test_tabs {
  play(() => {
    edith = edith_with_no_1()
    crowd = crowd_finds_no_1a(edith, 2)
    for collector in crowd { _ = collector.send(renaming(collector, "Ann")) }
    expect bylines("1a") == ["First reported by Ann", "Also reported by Ann"]

    withdraw_entry(edith, "1a")
    _ = accept_report(edith, send_report(joined("Ann"), laid))
    expect bylines("1a") == ["First reported by Ann", "Also reported by Ann and Ann"]
  })
}

test "the page only speaks of more when there are over ten" with test_tabs {
  set_time_limit(2m)
  (size, ending) = each((11, " and c10"), (12, ", c10 and 1 more"), (13, ", c10 and 2 more"))
  play(() => {
    _ = crowd_finds_no_1a(edith_with_no_1(), size)
    expect bylines("1a")
      == ["First reported by c0", "Also reported by c1, c2, c3, c4, c5, c6, c7, c8, c9{ending}"]
  })
}

// The last release without this line saved these in a scene, after the steps of `three_find_no_1a`.
// The zeros that padded the journal have been cut off.
const earlier_journal: [u8] = embed "earlier_catalog/state.1"
const earlier_spare: [u8] = embed "earlier_catalog/state.0"

test "an entry that an earlier release published has its line too" with test_tabs {
  files = [("data/state.0", earlier_spare), ("data/state.1", earlier_journal)]
  scenarios.run(main.main, settings: ["DATA_THERE=1"], files: files, () => {
    expect bylines("1a") == ["First reported by Ann", "Also reported by Bo and Cy"]
    expect bylines("1") == ["First reported by Edith"]
  })
}
