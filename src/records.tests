import test_tabs { BrowserTab, css }
import server/scenarios { wait }
import ./answers
import ./reports
import ./helpers/accounts { joined, signed_in }
import ./helpers/bureaus { open_bureau, query_the_slip }
import ./helpers/querying {
  agree_to, answer_with, ask_about, cancel_query, propose_correction, say_no_to, seen_by,
}
import ./helpers/reporting { accept_report, send_report }
import ./helpers/scenes { play }
import ./helpers/specimens { laid, specimen, toned }

with scenarios

test "both screens show a report as first sent and each turn in order, even once it's decided"
    with test_tabs {
  play(() => {
    (edith, ann, bo) = query_the_slip()
    wait(24h)
    ann.send(Server.answers.agree(seen_by(ann, 2), "My slip"))
    propose_correction(edith, 2, specimen(value: 10, paper: :laid, watermark: :star, down: none))
    say_no_to(ann, 2)
    ask_about(edith, 2, "Is it used?")
    cancel_query(signed_in("admin"), 2)
    ask_about(edith, 2, "Is it mint?")
    answer_with(ann, 2, "Yes")
    ask_about(edith, 2, "Never hinged?")
    is_decided = each(false, true)
    if is_decided { _ = accept_report(edith, 3) }

    for tab in [ann.open_tab("/reports/2"), edith.open_tab("/desk/2")] {
      expect tab.texts(css("h1")) == ["5c Frigatebird"]
      expect tab.is_visible("First sent as 5c Frigatbird · Toned paper, crown, perf 14")
      expect tab.texts(css(".record b")) == [
        "edith proposed a correction",
        "ann agreed",
        "edith proposed a correction",
        "ann said no",
        "edith asked",
        "The Bureau canceled the query",
        "edith asked",
        "ann answered",
        "edith asked",
      ]
      expect tab.texts(css(".record .written")) == [
        "Look again", "My slip", "Look again", "Is it used?", "Is it mint?", "Yes", "Never hinged?",
      ]
      expect tab.texts(css(".change")) == [
        "Design: from Frigatbird to Frigatebird",
        "Face value: from 5c to 10c",
        "Paper: from Toned to Laid",
        "Watermark: from Crown to Star",
        "Perforation: from 14 to 14 × imperf",
      ]
      expect tab.texts(css(".record b + span"))[..2]
        == ["· Mar 1, 2027, 9:00 AM", "· Mar 2, 2027, 9:00 AM"]
      expect tab.is_visible("That query closed without an answer.") == is_decided
      expect tab.is_visible("On a postcard")
    }

    expect bo.open_tab("/reports/2").is_visible("There's no such report.")
  })
}

test "a collector is shown which reports need an answer, and how many" with test_tabs {
  play(() => {
    (edith, ann, bo) = open_bureau()
    for value in 10..15 { _ = send_report(ann, specimen(value: value)) }
    tab = ann.open_tab("/reports")
    expect tab.count(css("nav .badge")) == 0

    for id in 2..=5 { ask_about(edith, id, "Is it mint?") }
    propose_correction(edith, 6, laid)
    ask_about(edith, send_report(bo, toned), "Is it mint?")
    answer_with(ann, 3, "Yes")
    cancel_query(edith, 4)
    _ = accept_report(edith, 5)
    wait(20s)
    expect tab.texts(css("td .badge"))
      == ["Needs your answer", "Accepted as No. 2", "Waiting", "Waiting", "Needs your answer"]
    expect tab.texts(css("nav .badge")) == ["2 to answer"]

    for target in ["14c Frigatebird", "Agree"] { tab.click(target) }
    expect tab.texts(css("nav .badge")) == ["1 to answer"]
    expect edith.open_tab("/").count(css("nav .badge")) == 0
  })
}

test "the desk marks a find as asked, or else as answered, by any of its reports" with test_tabs {
  play(() => {
    ((edith, ann, bo), cy) = (open_bureau(), joined("cy"))
    for collector in [ann, bo, cy] { _ = send_report(collector, laid) }
    ((first, first_id), (second, second_id)) = each(((ann, 2), (bo, 3)), ((bo, 3), (ann, 2)))
    tab = edith.open_tab("/desk")
    expect marks(tab) == []
    ask_about(edith, first_id, "Is it mint?")
    expect marks(tab) == ["Asked"]
    answer_with(first, first_id, "Yes")
    expect marks(tab) == ["Answered"]
    propose_correction(edith, second_id, toned)
    expect marks(tab) == ["Asked"]
    say_no_to(second, second_id)
    ask_about(edith, first_id, "Never hinged?")
    cancel_query(edith, first_id)
    expect marks(tab) == ["Answered"]
    second.send(Server.reports.take_back(second_id))
    expect marks(tab) == []
  })
}

test "a corrected report joins the find that it now matches, which is marked as answered"
    with test_tabs {
  play(() => {
    (edith, ann, _) = query_the_slip()
    tab = edith.open_tab("/desk")
    expect marks(tab) == ["Asked"] and tab.is_visible("2 finds waiting, from 2 reports")
    agree_to(ann, 2)
    expect marks(tab) == ["Answered"] and tab.is_visible("1 find waiting, from 2 reports")
  })
}

fn marks(desk: BrowserTab) -> List<Text> {
  wait(20s)
  desk.texts(css("td .badge + .badge"))
}
