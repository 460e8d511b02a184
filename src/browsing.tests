import test_tabs { BrowserTab, css, open_tab }
import server/scenarios { anonymous }
import ../share/face_value { Cents }
import ../share/features { DesignName, Paper, Watermark }
import ./helpers/accounts { signed_in }
import ./helpers/bureaus { open_bureau }
import ./helpers/reporting { accept_report, list_stamps, send_report }
import ./helpers/scenes { play }
import ./helpers/specimens { laid, specimen }
import ./helpers/withdrawing { withdraw_entry }

with scenarios

// These become 1, 2, 1a, 3, 2a and 4, and 2a is withdrawn.
fn list_six() {
  _ = list_stamps([
    specimen(),
    specimen(design: "Schooner", value: 25),
    specimen(paper: :laid, across: 25),
    specimen(design: "Green Turtle", value: 100),
    specimen(design: "Schooner", value: 25, watermark: :star),
    specimen(value: 2),
  ])
  withdraw_entry(signed_in("admin"), "2a")
}

fn numbers_on(tab: BrowserTab) -> Text { tab.texts(css(".catalog-number")).join(" ") }

test "a visitor is told that a new catalog is empty" with test_tabs {
  play(() => { expect open_tab("/").is_visible("No stamps are listed yet.") })
}

test "the album is in catalog order, and counts a withdrawn entry apart" with test_tabs {
  play(() => {
    list_six()
    tab = open_tab("/")
    expect numbers_on(tab) == "1 1a 2 2a 3 4"
    expect tab.has_text(css("hgroup"), "4 stamps and 1 variety listed, 1 withdrawn.")
    expect tab.texts(css(".is-withdrawn h3")) == ["2a 25c Schooner"]
  })
}

test "a search matches words anywhere, but numbers and values only whole" with test_tabs {
  play(() => {
    list_six()
    tab = open_tab("/")
    searches = [
      ("2", "2 2a"), ("No. 1A", "1a"), ("5c", "1 1a"), ("$1", "3"), ("frig laid", "1a"),
      ("kiwi", ""),
    ]
    for (words, found) in searches {
      tab.type("Search by number, design or value", words)
      test_tabs.wait(1s)
      expect numbers_on(tab) == found
    }

    expect tab.is_visible("No entry matches that.")
  })
}

fn found_by(search: Str) -> Text {
  rows = anonymous().send(Server.browsing.list(Query { search })).page.rows
  rows.map(it => it.number.label()).join(" ")
}

test "a search finds a stamp that the catalog writes another way" {
  play(() => {
    _ = list_stamps([
      specimen(design: "St. Brendan's Light"),
      specimen(design: "Frigate Bird", value: 100),
      specimen(design: "Regatta 1005", value: 50),
    ])
    searches = [
      ("Frigatebird", "2"), ("st brendans - light", "1"), ("$1.00", "2"), ("5¢", "1"),
      ("$0.50", "3"), ("No.2", "2"), ("no 2", "2"),
    ]
    for (words, found) in searches { expect found_by(words) == found }
  })
}

// How someone writes one letter of a name.
data Stroke { is_capital: Bool, has_accent: Bool, gap: u8 }

fn tern_as(strokes: [Stroke; 4]) -> DesignName {
  var name = ""
  for i, stroke in strokes {
    name.add((if stroke.is_capital { "TERN" } else { "tern" })[i..i + 1])
    if stroke.has_accent { name.add("\u{301}") }
    name.add(["", "", " ", "-", "’", ". ", " & "][stroke.gap % 7])
  }

  DesignName.of(name) else panic("it's short")
}

test "however a design and a value are written, they find their stamp and no other" (
  listed: [Stroke; 4],
  typed: [Stroke; 4],
  cents: Cents,
) {
  set_time_limit(2m)
  play(() => {
    _ = list_stamps([
      specimen(design: tern_as(listed), value: cents),
      specimen(design: tern_as(listed), value: cents % 99_999 + 1),
      specimen(design: "Gull", value: cents, watermark: :star),
    ])
    for value in ["{cents}c", "{cents}¢", "${cents / 100}.{(cents % 100).zero_pad(2)}"] {
      expect found_by("{value} {tern_as(typed)}") == "1"
    }
  })
}

test "the table has every feature, and can be sorted and filtered" with test_tabs {
  play(() => {
    list_six()
    tab = open_tab("/")
    tab.click("Table")
    tab.click(css("th button", text: "Face value"))
    expect numbers_on(tab) == "4 1 1a 2 2a 3"
    (filter, choice) = each(("Watermark", "Star"), ("Status", "Withdrawn"))
    tab.click(css(".catalog-tools button", text: filter))
    tab.click(choice)
    expect tab.texts(css("td"))
      == ["2a", "Schooner", "25c", "Wove", "Star", "14", "The Bureau", "Withdrawn"]
  })
}

test "each column has its own order, which a second press reverses" with test_tabs {
  play(() => {
    list_six()
    tab = open_tab("/?as_table=true")
    orders = [
      ("Design", "1 1a 4 3 2 2a"), ("Paper", "1a 1 2 2a 3 4"), ("Watermark", "1 1a 2 3 4 2a"),
      ("Perforation", "1a 1 2 2a 3 4"), ("Perforation", "4 3 2a 2 1 1a"),
    ]
    for (column, order) in orders {
      tab.click(css("th button", text: column))
      expect numbers_on(tab) == order
    }
  })
}

test "entries can be ordered by their finders, and a search finds those too" with test_tabs {
  play(() => {
    (edith, ann, bo) = open_bureau()
    _ = accept_report(edith, send_report(bo, laid))
    _ = accept_report(edith, send_report(ann, specimen(value: 10)))
    tab = open_tab("/?as_table=true")
    for order in ["2 1a 1", "1 1a 2"] {
      tab.click(css("th button", text: "Found by"))
      expect numbers_on(tab) == order
    }

    expect found_by("ann") == "2" and found_by("bo 10c") == ""
  })
}

test "the album can be narrowed to one paper" with test_tabs {
  play(() => {
    list_six()
    tab = open_tab("/")
    tab.click(css(".catalog-tools button", text: "Paper"))
    tab.click("Laid")
    expect numbers_on(tab) == "1a"
  })
}

test "No. 10 comes after No. 9, and a page starts where the last one ends" {
  play(() => {
    _ = list_stamps(List.filled_by(12, i => specimen(value: i + 1)))
    second = anonymous().send(Server.browsing.list(Query { page: 2, page_size: 8 })).page
    expect second.rows.map(it => it.number.label()) == ["9", "10", "11", "12"]
      and second.total == 12
  })
}

test "a search, filter or order that's far longer than the page sends is refused" {
  play(() => {
    long = "ж".repeat(1_001)
    query = each(Query { search: long }, Query { filter: long }, Query { sort: long })
    expect anonymous().send(Server.browsing.list(query)) fails e
      and e.message == "That search is too long."
  })
}

test "the longest query that the page sends is answered" {
  var query = Query { search: "灯".repeat(200), sort: "-perforation" }
  for paper in Paper.all { query = query.with_filter("paper", paper.name, true) }
  for mark in Watermark.all { query = query.with_filter("watermark", mark.name, true) }
  for status in ["Listed", "Withdrawn"] { query = query.with_filter("status", status, true) }
  expect list(State {}, query) succeeds
}
