import test_tabs { css, open_tab }
import server/scenarios { wait }
import ./helpers/accounts { joined, signed_in }
import ./helpers/bureaus { open_bureau }
import ./helpers/reporting { accept_report, list_stamps, send_report }
import ./helpers/scenes { play }
import ./helpers/specimens { specimen }
import ./helpers/withdrawing { withdraw_entry }

with scenarios

test "the bulletin has the newest notice first, and counts only credits that stand" with test_tabs {
  play(() => {
    expect open_tab("/bulletin").is_visible("The bureau hasn't announced anything yet.")
    (cat, ann, bo) = (signed_in("admin"), joined("ann"), joined("bo"))
    for value in 1..=2 {
      _ = accept_report(cat, send_report(ann, specimen(value: value)))
    }

    for value in 3..=4 {
      _ = send_report(bo, specimen(value: value))
      _ = accept_report(cat, send_report(ann, specimen(value: value)))
    }

    withdraw_entry(cat, "2")

    tab = open_tab("/bulletin")
    expect tab.texts(css("h3 a")) == ["No. 2", "No. 4", "No. 3", "No. 2", "No. 1"]
    expect tab.texts(css("li p"))[..4] == [
      "A fake.",
      "Withdrawn on Mar 1, 2027",
      "Wove paper, crown, perf 14. Found by bo.",
      "Listed on Mar 1, 2027",
    ]
    expect tab.texts(css("aside li > *")) == ["bo", "2 entries", "ann", "1 entry"]
  })
}

test "a variety counts for its own finder, and not for its main number's" with test_tabs {
  play(() => {
    (cat, ann, bo) = (signed_in("admin"), joined("Ann"), joined("Bo"))
    expect accept_report(cat, send_report(ann, specimen())) == "1"
    expect accept_report(cat, send_report(bo, specimen(paper: :laid))) == "1a"
    expect accept_report(cat, send_report(bo, specimen(paper: :toned))) == "1b"
    expect open_tab("/bulletin").texts(css("aside li > *")) == ["Bo", "2 entries", "Ann", "1 entry"]
  })
}

test "the leading finders are the ten with the most entries" with test_tabs {
  set_time_limit(2m)
  play(() => {
    (edith, _, _) = open_bureau()
    for i in 0..10 {
      collector = joined("c{i}")
      for value in [10 + i, 20 + i] {
        _ = accept_report(edith, send_report(collector, specimen(value: value)))
      }
    }

    expect open_tab("/bulletin").texts(css("aside li")) == List.filled_by(10, i => "c{i} 2 entries")
  })
}

test "an entry that's restored by a new report says so, there and in the bulletin" with test_tabs {
  play(() => {
    (edith, ann, _) = open_bureau()
    withdraw_entry(edith, "1")
    _ = accept_report(edith, send_report(ann, specimen()))
    reason = "A new report has confirmed it."
    expect open_tab("/no/1").texts(css(".history small")) == ["A fake.", reason]
    expect open_tab("/bulletin").texts(css("li p"))[..2] == [reason, "Restored on Mar 1, 2027"]
  })
}

test "older notices start where the first page ends" with test_tabs {
  play(() => {
    _ = list_stamps(List.filled_by(22, i => specimen(value: i + 1)))
    tab = open_tab("/bulletin")
    expect tab.texts(css("h3 a")).last() == "No. 3"
    tab.click("Older notices")
    expect tab.texts(css("h3 a")) == ["No. 2", "No. 1"] and not tab.is_visible("Older notices")
  })
}
