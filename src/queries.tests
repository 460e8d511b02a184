import test_tabs { css }
import server/scenarios { TestClient, anonymous, wait }
import ./answers
import ./helpers/accounts { signed_in }
import ./helpers/bureaus { open_bureau }
import ./helpers/querying { agree_to, answer_with, ask_about, cancel_query, read_record, seen_by }
import ./helpers/reporting { accept_report, declining, send_report }
import ./helpers/scenes { play }
import ./helpers/specimens { specimen }

with scenarios

fn progress_of(reader: TestClient, id: Int) -> records.Progress {
  reader.send(Server.records.of(id)).progress
}

test "a question is asked one at a time and answered once, and holds nothing up" {
  play(() => {
    (edith, ann, _) = open_bureau()
    id = send_report(ann, specimen(paper: :laid))
    expect answer_with(ann, id, "Yes") fails e and e.message.contains("no open query")
    ask_about(edith, id, "Which way up is the crown?")
    expect progress_of(edith, id) is :needs_answer
    expect ask_about(edith, id, "Well?") fails e and e.message.contains("already has an open query")
    answer_with(ann, id, "Upright")
    expect progress_of(edith, id) is :has_answer
    expect answer_with(ann, id, "Sideways") fails e and e.message.contains("no open query")

    ask_about(edith, id, "Is it mint?")
    expect accept_report(edith, id) == "1a" and progress_of(ann, id) is :quiet
    expect answer_with(ann, id, "Yes") fails e and e.message.contains("already been accepted")
    for reader in [ann, edith] {
      expect read_record(reader, id) == [
        "edith asked: Which way up is the crown?",
        "ann answered: Upright",
        "edith asked: Is it mint?",
      ]
    }
  })
}

test "declining a report or taking it back closes its query, and keeps its record" {
  play(() => {
    (edith, ann, _) = open_bureau()
    id = send_report(ann, specimen(paper: :laid))
    ask_about(edith, id, "Is it mint?")
    fate = each("declined", "taken back")
    if fate == "declined" {
      edith.send(declining(edith, id, "No."))
    } else {
      ann.send(Server.reports.take_back(id))
    }

    expect answer_with(ann, id, "Yes") fails e and e.message.contains(fate)
    expect cancel_query(edith, id) fails e and e.message.contains(fate)
    expect ask_about(edith, id, "Why?") fails e and e.message.contains(fate)
    expect progress_of(ann, id) is :quiet and read_record(ann, id) == ["edith asked: Is it mint?"]
  })
}

test "a screen that's behind can't answer or cancel a newer query, or ask over an unread answer" {
  play(() => {
    (edith, ann, _) = open_bureau()
    id = send_report(ann, specimen(paper: :laid))
    unasked = seen_by(edith, id)
    ask_about(edith, id, "Is it mint?")
    first = seen_by(ann, id)
    cancel_query(signed_in("admin"), id)
    expect progress_of(edith, id) is :quiet
    ask_about(edith, id, "Is it used?")
    expect ann.send(Server.answers.answer(first, "Yes")) fails e and e.code == "changed_elsewhere"
    expect edith.send(Server.queries.cancel(first)) fails e and e.code == "changed_elsewhere"
    answer_with(ann, id, "No")
    expect edith.send(Server.queries.ask(unasked, none, "Used?")) fails e
      and e.code == "changed_elsewhere"
    expect read_record(ann, id) == [
      "edith asked: Is it mint?",
      "The Bureau canceled",
      "edith asked: Is it used?",
      "ann answered: No",
    ]
  })
}

test "only catalogers query and cancel, only its collector answers, and nobody else reads" {
  play(() => {
    (edith, ann, bo) = open_bureau()
    id = send_report(ann, specimen(paper: :laid))
    for collector in [ann, bo] {
      expect collector.send(Server.queries.ask(seen_by(ann, id), none, "Mint?")) fails e
        and e.kind is :forbidden
    }

    ask_about(edith, id, "Is it mint?")
    seen = seen_by(ann, id)
    for collector in [ann, bo] {
      expect collector.send(Server.queries.cancel(seen)) fails e and e.kind is :forbidden
    }

    expect bo.send(Server.answers.answer(seen, "Yes")) fails e and e.kind is :not_found
    expect answer_with(edith, id, "Yes") fails e and e.kind is :forbidden
    expect read_record(bo, id) fails e and e.kind is :not_found
    expect read_record(anonymous(), id) fails e and e.kind is :signed_out
  })
}

test "a cataloger is only a collector to their own report" {
  play(() => {
    (edith, _, _) = open_bureau()
    id = send_report(edith, specimen(paper: :laid))
    expect ask_about(edith, id, "Is it mint?") fails e and e.kind is :forbidden
    ask_about(signed_in("admin"), id, "Is it mint?")
    expect cancel_query(edith, id) fails e and e.kind is :forbidden
    answer_with(edith, id, "Yes")
    expect read_record(edith, id) == ["The Bureau asked: Is it mint?", "edith answered: Yes"]
  })
}

test "a message has up to 1,000 characters, and isn't blank" {
  play(() => {
    (edith, ann, _) = open_bureau()
    id = send_report(ann, specimen(paper: :laid))
    longest = "é".repeat(1_000)
    send_messages(edith, edith.new_call(Server.queries.ask(seen_by(edith, id), none, "?")), longest)
    send_messages(ann, ann.new_call(Server.answers.answer(seen_by(ann, id), "?")), longest)
    expect read_record(ann, id) == ["edith asked: {longest}", "ann answered: {longest}"]
  })
}

// A Message can't hold a bad one, so this puts each in place of the "?" in the call's body.
fn send_messages(sender: TestClient, call: scenarios.Call, longest: Str) {
  for message in ["", " \u{a0}", "{longest}é"] {
    reply = sender.post(call.path, call.body.replace("?", message))
    expect reply.status() == 400 and reply.contains("up to 1,000 characters")
  }

  expect sender.post(call.path, call.body.replace("?", longest)).status() < 300
}

// ## Through the page

test "a cataloger asks about one report in a line, once, and cancels the query" with test_tabs {
  play(() => {
    (edith, ann, bo) = open_bureau()
    for collector in [ann, bo, edith] { _ = send_report(collector, specimen(paper: :laid)) }
    tab = edith.open_tab("/desk/2")
    expect not tab.is_visible("Query report 4")  // It's her own.
    tab.click("Query report 3")
    tab.click("Send query")
    expect tab.is_visible("Write a message of up to 1,000 characters.")
    tab.type("Message", "Is it mint?")
    tab.set_network(each(:ok, :lost_reply(1)))
    tab.click("Send query")
    wait(45s)
    expect tab.texts(css(".record b")) == ["edith asked"] and not tab.is_visible("Send query")
    expect tab.is_visible("Query report 2") and not tab.is_visible("Query report 3")

    tab.click("Cancel the query on report 3")
    expect read_record(bo, 3) == ["edith asked: Is it mint?", "edith canceled"]
    expect read_record(ann, 2) == [] and tab.is_visible("Query report 3")
    ask_about(signed_in("admin"), 4, "Is it used?")
    wait(20s)
    expect tab.is_visible("Is it used?") and not tab.is_visible("Cancel the query on report 4")
  })
}

test "a correction starts from its own report's features, and can change all five" with test_tabs {
  play(() => {
    (edith, ann, bo) = open_bureau()
    _ = send_report(bo, specimen(design: "Mail Schooner", value: 250, paper: :laid, across: none))
    _ = send_report(ann, specimen(design: "mail schooner", value: 250, paper: :laid, across: none))
    tab = edith.open_tab("/desk/3")
    tab.click("Query report 3")
    tab.type("Message", "Look again")
    tab.click("Propose a correction")
    expect tab.value("Design") == "mail schooner" and tab.count(css(".change")) == 0
    tab.click("Send query")
    expect tab.is_visible("That correction would leave it the same stamp.")
    tab.type("Face value", "5")
    tab.click("Send query")
    expect tab.is_visible("Give the corrected stamp's design and face value.")

    tab.type("Design", "Fort Orrin")
    tab.type("Face value", "5c")
    for choice in ["Toned", "Star"] { tab.click(choice) }
    tab.type("Along the top", "12½")
    previewed = tab.texts(css(".change"))
    tab.click("Send query")
    expect previewed.size == 5 and tab.texts(css(".record .change")) == previewed
    agree_to(ann, 3)
    expect ann.send(Server.reports.one(3)).features
      == specimen(design: "Fort Orrin", paper: :toned, watermark: :star, across: 25)
  })
}

test "a correction that's been switched off isn't sent" with test_tabs {
  play(() => {
    (edith, ann, _) = open_bureau()
    tab = edith.open_tab("/desk/{send_report(ann, specimen(paper: :laid))}")
    for target in ["Query report 2", "Propose a correction", "Toned", "Propose a correction"] {
      tab.click(target)
    }

    tab.type("Message", "Is it mint?")
    tab.click("Send query")
    expect read_record(ann, 2) == ["edith asked: Is it mint?"]
  })
}
