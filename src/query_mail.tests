import server/scenarios { Checkpoint, checkpoint, kill, last_as_reply, set_peer, start, wait }
import ./reports
import ./helpers/bureaus { open_bureau }
import ./helpers/querying { ask_about, cancel_query, propose_correction, read_record }
import ./helpers/reporting { send_report }
import ./helpers/scenes { play }
import ./helpers/specimens { misspelled, toned }

with scenarios

// The first line of each mail that Ann has been sent.
fn links(since: Checkpoint) -> List<Text> {
  wait(15m)
  since.outgoing_calls("MAIL ann@example.com").map(it => Text(last_as_reply([it]).body.lines()[0]))
}

test "each query mails its collector a link, and nothing that the report or the query says" {
  play(() => {
    (edith, ann, bo) = open_bureau()
    _ = (send_report(bo, toned), ann.send(Server.reports.send(misspelled, "On a postcard")))
    since = checkpoint()
    propose_correction(edith, 3, toned)
    expect ask_about(edith, 3, "A second one") fails _
    expect links(since) == ["https://app.example/reports/3"]
    cancel_query(edith, 3)
    ask_about(edith, 3, "Is it mint?")
    expect links(since).size == 2 and since.outgoing_calls("MAIL").size == 2
    for secret in ["Frigat", "oned", "postcard", "Look again", "mint"] {
      expect since.places_reached(secret) == []
    }
  })
}

test "a query stands while the mail is down, and its mail goes later, even after a crash" {
  play(() => {
    (edith, ann, _) = open_bureau()
    set_peer("smtp", :down)
    since = checkpoint()
    ask_about(edith, send_report(ann, toned), "Is it mint?")
    expect links(since) == [] and read_record(ann, 2) == ["edith asked: Is it mint?"]
    kill()
    start([])
    set_peer("smtp", :ok)
    expect links(since) == ["https://app.example/reports/2"]
  })
}
