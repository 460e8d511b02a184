import test_tabs { css }
import server/scenarios { wait }
import ./account { signed_in }
import ./answers { query_the_slip }
import ./desk { accept_report }
import ./main { play }
import ./queries { answer_with, ask_about, cancel_query, propose_correction, say_no_to, seen_by }
import ./specimens { specimen }

with scenarios

test "both screens show a report as first sent and each turn in order, even once it's decided"
    with test_tabs {
  play(() => {
    (edith, ann, bo) = query_the_slip()
    wait(24h)
    ann.send(Server.answers.agree(seen_by(ann, 2), "My slip"))
    propose_correction(edith, 2, specimen(value: 10, paper: :laid, watermark: :star, down: none))
    say_no_to(ann, 2)
    ask_about(edith, 2, "Is it used?")
    cancel_query(signed_in("admin"), 2)
    ask_about(edith, 2, "Is it mint?")
    answer_with(ann, 2, "Yes")
    ask_about(edith, 2, "Never hinged?")
    is_decided = each(false, true)
    if is_decided { _ = accept_report(edith, 3) }

    for tab in [ann.open_tab("/reports/2"), edith.open_tab("/desk/2")] {
      expect tab.texts(css("h1")) == ["5c Frigatebird"]
      expect tab.is_visible("First sent as 5c Frigatbird · Toned paper, crown, perf 14")
      expect tab.texts(css(".record b")) == [
        "edith proposed a correction",
        "ann agreed",
        "edith proposed a correction",
        "ann said no",
        "edith asked",
        "The Bureau canceled the query",
        "edith asked",
        "ann answered",
        "edith asked",
      ]
      expect tab.texts(css(".record .written")) == [
        "Look again", "My slip", "Look again", "Is it used?", "Is it mint?", "Yes", "Never hinged?",
      ]
      expect tab.texts(css(".change")) == [
        "Design: from Frigatbird to Frigatebird",
        "Face value: from 5c to 10c",
        "Paper: from Toned to Laid",
        "Watermark: from Crown to Star",
        "Perforation: from 14 to 14 × imperf",
      ]
      expect tab.texts(css(".record b + span"))[..2]
        == ["· Mar 1, 2027, 9:00 AM", "· Mar 2, 2027, 9:00 AM"]
      expect tab.is_visible("That query closed without an answer.") == is_decided
      expect tab.is_visible("On a postcard")
    }

    expect bo.open_tab("/reports/2").is_visible("There's no such report.")
  })
}
