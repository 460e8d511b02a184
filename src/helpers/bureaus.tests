// Bureaus for a scene to start from.
import calls { Seen }
import server/scenarios { TestClient }
import ../entries
import ../queries
import ../reports
import ./accounts { invited, joined }
import ./querying { answer_with, ask_about, propose_correction, seen_by }
import ./reporting { accept_report, attach_scan, declining, list_stamps, send_report }
import ./specimens { misspelled, specimen, toned }
import ./withdrawing { look_up }

// Lists the 5c Frigatebird as No. 1, from report 1. Returns Edith, who is a cataloger, Ann and Bo.
pub fn open_bureau() -> (TestClient, TestClient, TestClient) {
  _ = list_stamps([specimen()])
  (invited("edith", :cataloger).0, joined("ann"), joined("bo"))
}

// Ann's report 2 is misspelled, Bo's report 3 isn't, and Edith has proposed to correct Ann's.
pub fn query_the_slip() -> (TestClient, TestClient, TestClient) {
  (edith, ann, bo) = open_bureau()
  attach_scan(ann, ann.send(Server.reports.send(misspelled, "On a postcard")))
  _ = send_report(bo, toned)
  propose_correction(edith, 2, toned)
  (edith, ann, bo)
}

// A lifelike catalog, for looking at the screens. Afterward, `signed_in("Edith")` is the cataloger
// and `signed_in("Tomas")` is a collector.
pub fn fill_catalog() {
  (edith, _) = invited("Edith", :cataloger)
  collectors = [joined("Tomas"), joined("Marisol"), joined("Kwame")]
  finds = [
    specimen(design: "Queen Adelaide", value: 1, across: none, down: none),
    specimen(design: "Queen Adelaide", value: 2),
    specimen(),
    specimen(paper: :laid),
    specimen(watermark: :crown_inverted, across: 25),
    specimen(paper: :toned),
    specimen(design: "Mail Schooner", value: 10, watermark: :anchor, across: 22, down: 22),
    specimen(design: "Mail Schooner", value: 10, paper: :granite, watermark: :anchor),
    specimen(design: "Green Turtle", value: 15, paper: :chalky, watermark: :shell),
    specimen(design: "Coconut Palms", value: 25, watermark: :star),
    specimen(design: "Cape Mercy Light", value: 50, watermark: :unmarked),
    specimen(design: "Fort Orrin", value: 100, paper: :pelure),
    specimen(design: "Hibiscus", value: 250, paper: :chalky),
  ]
  for i, find in finds {
    _ = accept_report(edith, send_report(collectors[i % 3], find))
  }

  stained = "The only known copy proved to be ordinary wove paper, stained by its album page."
  seen = Seen.of(look_up("3c").version)
  edith.send(Server.entries.withdraw(seen, stained, "3"))

  turtle = specimen(design: "Green turtle", value: 15, paper: :laid, watermark: :shell, down: 25)
  _ = collectors[0].send(Server.reports.send(turtle, "On a 1954 cover from Port Amity."))
  _ = collectors[1].send(Server.reports.send(turtle, "A mint pair, from my grandfather's album."))
  _ = send_report(collectors[2], specimen(design: "Queen Conch", value: 30))
  slip = send_report(collectors[0], specimen(design: "Frigatebrid"))
  edith.send(declining(edith, slip, "This is No. 3, with a slip in the design's name."))

  ask_about(edith, 14, "Which way do the lines in the paper run?")
  answer_with(collectors[0], 14, "From top to bottom. They're clearest in the margin.")
  misread = "The scan shows an anchor, and I make the top 12½. Would you measure it again?"
  corrected = specimen(
    design: "Green Turtle",
    value: 15,
    paper: :laid,
    watermark: :anchor,
    across: 25,
    down: 25,
  )
  edith.send(Server.queries.ask(seen_by(edith, 14), corrected, misread))
}
