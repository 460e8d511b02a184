// Sending a report, adding its scan, and deciding it.
import calls { Seen }
import server/scenarios { TestClient }
import ../../share/features { Features }
import ../../share/numbers { Number }
import ../desk
import ../inbox
import ../reports
import ../scans
import ../state { Reason }
import ./accounts { signed_in }
import ./querying { seen_by }
import ./withdrawing { look_up }

pub fn send_report(collector: TestClient, features: Features) -> Int {
  collector.send(Server.reports.send(features, ""))
}

pub const gif = "GIF89a, and then the picture"

pub fn attaching(report_id: Int, contents: Str = gif) -> calls.ExportCall<()> {
  upload = calls.Upload<8_000_000> {
    client_file_name: "a.gif",
    client_content_type: "image/gif",
    bytes: contents.bytes,
  }

  Server.scans.attach(report_id, upload)
}

pub fn attach_scan(collector: TestClient, report_id: Int, contents: Str = gif) {
  collector.send(attaching(report_id, contents: contents))
}

// The call that the Accept button would make, if it were drawn now.
pub fn acceptance(cataloger: TestClient, id: Int) -> calls.ExportCall<Number> {
  open_case = cataloger.send(Server.inbox.review(id)).open_case else panic("it isn't waiting")
  Server.desk.accept(Seen.of(open_case.preview))
}

pub fn accept_report(cataloger: TestClient, id: Int) -> Text {
  cataloger.send(acceptance(cataloger, id)).label()
}

// Accepts this report, and returns its entry's number and finder.
pub fn credit_for(cataloger: TestClient, id: Int) -> Text {
  label = accept_report(cataloger, id)
  "{label} {look_up(label).stamp.finder}"
}

// The call that "Decline it" would make, if Decline were opened now.
pub fn declining(cataloger: TestClient, id: Int, reason: Reason) -> calls.ExportCall<()> {
  Server.desk.decline(seen_by(cataloger, id), reason)
}

// Has the admin report and accept each of these, and returns their numbers.
pub fn list_stamps(finds: [Features]) -> List<Text> {
  admin = signed_in("admin")
  finds.map(find => accept_report(admin, send_report(admin, find)))
}
