import test_tabs { css }
import server/scenarios { TestClient, anonymous, kill, start, wait }
import ../share/features { Features }
import ./inbox
import ./helpers/accounts { signed_in }
import ./helpers/bureaus { open_bureau, query_the_slip }
import ./helpers/querying {
  agree_to, answer_with, ask_about, cancel_query, propose_correction, read_record, say_no_to,
  seen_by,
}
import ./helpers/reporting { accept_report, acceptance, credit_for, send_report }
import ./helpers/scenes { play }
import ./helpers/specimens { laid, misspelled, specimen, toned }
import ./helpers/withdrawing { look_up, withdraw_entry }

with scenarios

fn is_waiting_as(collector: TestClient, id: Int, features: Features) -> Bool {
  shown = collector.send(Server.reports.one(id))
  shown.status is :waiting and shown.features == features
}

test "a corrected report keeps its place in line, its time, its note and its scan" {
  play(() => {
    (edith, ann, bo) = query_the_slip()
    as_sent = ann.send(Server.reports.one(2))
    expect as_sent.features == misspelled and edith.send(Server.inbox.finds()).size == 2
    kill()
    start([])
    ann.send(Server.answers.agree(seen_by(ann, 2), "My slip"))
    expect edith.send(Server.inbox.finds()).map(it => (it.first.id, it.report_count)) == [(2, 2)]
    expect credit_for(edith, 3) == "1a ann" and look_up("1a").stamp.features == toned

    now = ann.send(Server.reports.one(2))
    expect now.status is :accepted(_) and now.status == bo.send(Server.reports.one(3)).status
    expect (now.features, now.sent, now.note) == (toned, as_sent.sent, "On a postcard")
    for reader in [ann, edith] {
      expect reader.send(Server.records.of(2)).first_sent == misspelled
      expect read_record(reader, 2) == ["edith proposed: Look again", "ann agreed: My slip"]
      expect reader.get("/scans/2").status() == 200
    }
  })
}

test "a correction that's refused or canceled changes nothing, and can't be agreed to later" {
  play(() => {
    (edith, ann, _) = query_the_slip()
    agreeing = Server.answers.agree(seen_by(ann, 2), none)
    if each(true, false) { say_no_to(ann, 2) } else { cancel_query(edith, 2) }
    expect ann.send(agreeing) fails e and e.message.contains("no open query")
    expect agree_to(ann, 2) fails e and e.message.contains("no open query")
    expect is_waiting_as(ann, 2, misspelled) and credit_for(edith, 3) == "1a bo"
  })
}

test "agreeing is refused once the corrected stamp is listed, and the query stays open" {
  play(() => {
    (edith, ann, bo) = open_bureau()
    _ = (send_report(bo, toned), send_report(ann, laid))
    propose_correction(edith, 3, toned)
    expect credit_for(edith, 2) == "1a bo"
    expect agree_to(ann, 3) fails e and e.message == "That stamp is already listed, as No. 1a."
    expect is_waiting_as(ann, 3, laid)
    ann.send(Server.answers.say_no(seen_by(ann, 3), "It has lines"))
    expect read_record(ann, 3) == ["edith proposed: Look again", "ann said no: It has lines"]
  })
}

test "agreeing is refused while the collector has the corrected stamp waiting" {
  play(() => {
    (edith, ann, _) = query_the_slip()
    again = send_report(ann, toned)
    expect agree_to(ann, 2) fails e and e.message.starts_with("You've already reported")
    ann.send(Server.reports.take_back(again))
    agree_to(ann, 2)
    expect send_report(ann, toned) fails e and e.message.starts_with("You've already reported")
    expect credit_for(edith, 3) == "1a ann"
  })
}

test "a correction has to be to another stamp that its collector could report, and they alone agree" {
  play(() => {
    (edith, ann, bo) = open_bureau()
    _ = (send_report(ann, laid), send_report(ann, toned))
    refusals = [
      (specimen(), "That stamp is already listed, as No. 1."),
      (toned, "This collector has already reported that stamp"),
      (specimen(design: "FRIGATE-BIRD", paper: :laid), "would leave it the same stamp"),
      (specimen(design: "?!"), "Name the design in words."),
    ]
    for (features, why) in refusals {
      expect propose_correction(edith, 2, features) fails e and e.message.contains(why)
    }

    propose_correction(edith, 2, specimen(paper: :chalky))
    seen = seen_by(ann, 2)
    for answering in [Server.answers.agree(seen, none), Server.answers.say_no(seen, none)] {
      expect bo.send(answering) fails e and e.kind is :not_found
      expect edith.send(answering) fails e and e.kind is :forbidden
      expect signed_in("admin").send(answering) fails e and e.kind is :forbidden
    }

    expect is_waiting_as(ann, 2, laid) and read_record(ann, 2) == ["edith proposed: Look again"]
  })
}

test "a question takes a message, and a correction takes a yes or a no" {
  play(() => {
    (edith, ann, _) = query_the_slip()
    expect answer_with(ann, 2, "Maybe") fails e and e.message.contains("or say no")
    cancel_query(edith, 2)
    ask_about(edith, 2, "Is it mint?")
    expect agree_to(ann, 2) fails e and e.message.contains("proposes no correction")
    expect say_no_to(ann, 2) fails e and e.message.contains("proposes no correction")
  })
}

test "nobody agrees to, or accepts, features that their screen didn't show" {
  play(() => {
    ((edith, ann, _), admin) = (open_bureau(), signed_in("admin"))
    id = send_report(ann, specimen(design: "Schooner", value: 10))
    accepting_10c = acceptance(admin, id)
    propose_correction(edith, id, specimen(design: "Schooner", value: 15))
    agreeing_to_15c = Server.answers.agree(seen_by(ann, id), none)
    cancel_query(edith, id)
    propose_correction(edith, id, specimen(design: "Schooner", value: 20))
    expect ann.send(agreeing_to_15c) fails e and e.code == "changed_elsewhere"
    agree_to(ann, id)
    expect admin.send(accepting_10c) fails e and e.code == "changed_elsewhere"
    expect credit_for(admin, id) == "2 ann"
      and look_up("2").stamp.features.title() == "20c Schooner"
    expect admin.send(accepting_10c) fails e and e.message.contains("already been accepted")
  })
}

test "a report that's corrected to a withdrawn stamp restores it, and the credit stays" {
  play(() => {
    (edith, ann, bo) = open_bureau()
    collectors = each([(bo, laid), (ann, toned)], [(ann, toned), (bo, laid)])
    for (collector, features) in collectors { _ = send_report(collector, features) }
    (anns, bos) = (ann.send(Server.reports.mine())[0].id, bo.send(Server.reports.mine())[0].id)
    withdraw_entry(edith, accept_report(edith, bos))
    propose_correction(edith, anns, laid)
    agree_to(ann, anns)
    expect credit_for(edith, anns) == "1a bo" and look_up("1a").stamp.withdrawal is none
  })
}

test "a report can be corrected again, even by a collector who's at the limit" {
  play(() => {
    (edith, ann, _) = open_bureau()
    for value in 51..=100 { _ = send_report(ann, specimen(value: value)) }
    other = specimen(design: "Schooner", value: 7, paper: :pelure, watermark: :star, down: none)
    for features in [toned, other] {
      propose_correction(edith, 2, features)
      agree_to(ann, 2)
      expect is_waiting_as(ann, 2, features)
    }

    expect ann.send(Server.records.of(2)).first_sent == specimen(value: 51)
    expect ann.send(Server.reports.mine()).size == 50
  })
}

// ## Through the page

test "a collector sees what would change and the verdict, and agrees or says no just once"
    with test_tabs {
  play(() => {
    (_, ann, _) = query_the_slip()
    tab = ann.open_tab("/reports/2")
    expect tab.texts(css(".change")) == ["Design: from Frigatbird to Frigatebird"]
    expect tab.texts(css(".callout h2"))
      == ["Waiting for your answer", "A new variety", "A new stamp"]
    expect tab.has_text(css("form .callout"), "it would be No. 1a.")

    (button, message, turn) = each(
      ("Agree", "", "ann agreed: -"),
      ("Agree", "My slip", "ann agreed: My slip"),
      ("Say no", " ", "ann said no: -"),
      ("Say no", "It's misprinted", "ann said no: It's misprinted"),
    )
    tab.type("A message (optional)", message)
    tab.set_network(each(:ok, :lost_reply(1)))
    tab.click(button)
    wait(45s)
    expect read_record(ann, 2) == ["edith proposed: Look again", turn]
      and tab.count(css("form")) == 0
    expect tab.texts(css("h1"))
      == [if button == "Agree" { "5c Frigatebird" } else { "5c Frigatbird" }]
  })
}

test "a collector answers a question with a message" with test_tabs {
  play(() => {
    (edith, ann, _) = open_bureau()
    ask_about(edith, send_report(ann, laid), "Which way up is the crown?")
    tab = ann.open_tab("/reports/2")
    expect tab.is_visible("Which way up is the crown?") and not tab.is_visible("Agree")
    tab.click("Send answer")
    expect tab.is_visible("Write a message of up to 1,000 characters.")
    tab.type("Your answer", "Upright")
    tab.click("Send answer")
    expect tab.texts(css(".record .written")) == ["Which way up is the crown?", "Upright"]
    expect not tab.is_visible("Send answer")

    ask_about(edith, 2, "Is it mint?")
    wait(20s)
    expect tab.value("Your answer") == ""
  })
}

test "a correction that's replaced while its collector reads it isn't agreed to unseen"
    with test_tabs {
  play(() => {
    (edith, ann, _) = open_bureau()
    id = send_report(ann, specimen(design: "Schooner", value: 10))
    propose_correction(edith, id, specimen(design: "Schooner", value: 15))
    tab = ann.open_tab("/reports/2")
    cancel_query(edith, id)
    wait(each(0s, 20s))
    propose_correction(edith, id, specimen(design: "Schooner", value: 20))
    wait(each(0s, 20s))
    tab.click("Agree")
    wait(20s)
    expect tab.texts(css("h1")) == ["10c Schooner"] and tab.has_text(css("body"), "changed")
    expect tab.texts(css(".change")).last() == "Face value: from 10c to 20c"
    tab.click("Agree")
    expect tab.texts(css("h1")) == ["20c Schooner"]
  })
}

test "a collector is told that the corrected stamp has been listed, and can still say no"
    with test_tabs {
  play(() => {
    (edith, ann, bo) = open_bureau()
    _ = (send_report(bo, toned), send_report(ann, laid))
    propose_correction(edith, 3, toned)
    _ = accept_report(edith, 2)
    tab = ann.open_tab("/reports/3")
    expect tab.has_text(css("form .callout"), "Already listed")
    tab.click("Agree")
    expect tab.is_visible("That stamp is already listed, as No. 1a.")
    tab.click("Say no")
    expect tab.texts(css(".record b")) == ["edith proposed a correction", "ann said no"]
  })
}

test "a report that restores an entry isn't told that a later report came first" with test_tabs {
  play(() => {
    (edith, ann, bo) = open_bureau()
    _ = send_report(ann, toned)
    withdraw_entry(edith, accept_report(edith, send_report(bo, laid)))
    propose_correction(edith, 2, laid)
    agree_to(ann, 2)
    _ = accept_report(edith, 2)
    expect ann.open_tab("/reports/2").texts(css(".outcome p"))
      == ["The entry already credited bo, and credit never moves."]
  })
}
