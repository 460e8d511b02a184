import test_tabs { css, open_tab }
import server/scenarios { wait }
import ./helpers/accounts { joined, signed_in }
import ./helpers/entries { withdraw_entry }
import ./helpers/reporting { accept_report, list_stamps, send_report }
import ./helpers/scenes { play }
import ./helpers/specimens { specimen }

with scenarios

test "the bulletin has the newest notice first, and counts only credits that stand" with test_tabs {
  play(() => {
    expect open_tab("/bulletin").is_visible("The bureau hasn't announced anything yet.")
    (cat, ann, bo) = (signed_in("admin"), joined("ann"), joined("bo"))
    for value in 1..=2 {
      _ = accept_report(cat, send_report(ann, specimen(value: value)))
    }

    for value in 3..=4 {
      _ = send_report(bo, specimen(value: value))
      _ = accept_report(cat, send_report(ann, specimen(value: value)))
    }

    withdraw_entry(cat, "2")

    tab = open_tab("/bulletin")
    expect tab.texts(css("h3 a")) == ["No. 2", "No. 4", "No. 3", "No. 2", "No. 1"]
    expect tab.texts(css("li p"))[..4] == [
      "A fake.",
      "Withdrawn on Mar 1, 2027",
      "Wove paper, crown, perf 14. Found by bo.",
      "Listed on Mar 1, 2027",
    ]
    expect tab.texts(css("aside li > *")) == ["bo", "2 entries", "ann", "1 entry"]
  })
}

test "a variety counts for its own finder, and not for its main number's" with test_tabs {
  play(() => {
    (cat, ann, bo) = (signed_in("admin"), joined("Ann"), joined("Bo"))
    expect accept_report(cat, send_report(ann, specimen())) == "1"
    expect accept_report(cat, send_report(bo, specimen(paper: :laid))) == "1a"
    expect accept_report(cat, send_report(bo, specimen(paper: :toned))) == "1b"
    expect open_tab("/bulletin").texts(css("aside li > *")) == ["Bo", "2 entries", "Ann", "1 entry"]
  })
}

test "older notices start where the first page ends" with test_tabs {
  play(() => {
    _ = list_stamps(List.filled_by(22, i => specimen(value: i + 1)))
    tab = open_tab("/bulletin")
    expect tab.texts(css("h3 a")).last() == "No. 3"
    tab.click("Older notices")
    expect tab.texts(css("h3 a")) == ["No. 2", "No. 1"] and not tab.is_visible("Older notices")
  })
}
