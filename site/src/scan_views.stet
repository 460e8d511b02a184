// Showing a report's scan, and letting its collector add or remove one.
import uploads
import extra/zoomable { Zoomable }
import ../../share/names
import ../../src/reports { ShownReport }
import ../../src/scans

pub view ScanViewer(report: ShownReport) {
  if report.scan_id is some(scan_id) {
    <Zoomable label="The scan with report {report.id}" class="scan">
      // The scan's id is in the address so that a replacement is fetched.
      <img src="/scans/{report.id}?v={scan_id}" alt="{names.shown(report.collector)}'s scan"/>
    </Zoomable>
  }
}

pub view OwnScan(report: ShownReport) {
  action attach(file: File, report_id: Int) {
    queue if running

    _ = await uploads.send(file, () => await Server.scans.attach(report_id, file))
  }

  if report.scan_id is some(scan_id) {
    <div class="stack">
      <div class="row">
        <h2>"Your scan"</h2>
        <button class="small ghost" on.click={await Server.scans.remove(report.id, scan_id)}>
          "Remove it"
        </button>
      </div>
      <ScanViewer report={report}/>
    </div>
  } else if report.status is :waiting {
    <uploads.DropZone
      class="empty scan-drop"
      on.files={if value.first() is some(file) { attach(file, report.id) }}
    >
      <p>"A picture helps the cataloger decide. It can be up to 8 MB, and is never published."</p>
      <p>"The catalogers get the file as it is, with any location that the camera put in it."</p>
      <uploads.FileButton
        accept="image/*"
        multiple={false}
        on.files={if value.first() is some(file) { attach(file, report.id) }}
      >
        "Add a scan"
      </uploads.FileButton>
      <uploads.UploadList/>
    </uploads.DropZone>
  }
}
