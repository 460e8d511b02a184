// Showing a report's scan, and letting its collector add or remove one.
import calls { CallError }
import router
import uploads
import extra/zoomable { Zoomable }
import widgets/toasts
import ../../share/names
import ../../src/reports { ShownReport }
import ../../src/scans

pub view ScanViewer(report: ShownReport) {
  if report.scan_id is some(scan_id) {
    <Zoomable label="The scan with report {report.id}" class="scan">
      // The scan's id is in the address so that a replacement is fetched.
      <img src="/scans/{report.id}?v={scan_id}" alt="{names.shown(report.collector)}'s scan"/>
    </Zoomable>
  }
}

// Each report's uploads are a group of their own.
fn group_of(report_id: Int) -> Text { "{report_id}" }

// These can't queue, since one that has failed goes on until it's removed or tried again.
action attach(files: List<File>, report_id: Int) {
  overlap if running

  file = files.first() else return
  if files.size > 1 {
    toasts.show("A report has one scan, so only the first file is sent.", kind: :warning)
  }

  group = group_of(report_id)
  earlier = uploads.queue.filter(it => it.group == group).map(it => it.id)
  _ = await uploads.send(file, group: group, () => {
    await make_way(file, earlier)
    await Server.scans.attach(report_id, file) catch error { fail explained(error, report_id) }
  })
}

// Lets the earlier uploads end, so that none is saved over `file`. It then takes the place of those
// that have failed, unless it has been canceled meanwhile.
fn make_way(file: File, earlier: [Int]) {
  await until uploads.queue.all(it => not earlier.has(it.id) or it.stage is :failed(_, _))
  if uploads.queue.any(it => it.file == file and it.stage is :canceling) { return }
  for id in earlier { uploads.cancel(id) }
}

// If the collector has left the report's page, the failure is shown in a notice wherever they are.
fn explained(error: CallError, report_id: Int) -> CallError {
  if router.segments() == ["reports", "{report_id}"] { return error }
  CallError { ..error, message: "This was the scan for report {report_id}. {error.message}" }
}

pub view OwnScan(report: ShownReport) {
  if report.scan_id is some(scan_id) {
    <div class="stack">
      <div class="row">
        <h2>"Your scan"</h2>
        <button class="small ghost" on.click={await Server.scans.remove(report.id, scan_id)}>
          "Remove it"
        </button>
      </div>
      <ScanViewer report={report}/>
      <uploads.UploadList group={group_of(report.id)}/>
    </div>
  } else if report.status is :waiting {
    <uploads.DropZone class="empty scan-drop" on.files={attach(value, report.id)}>
      <p>"A picture helps the cataloger decide. It can be up to 8 MB, and is never published."</p>
      <p>"The catalogers get the file as it is, with any location that the camera put in it."</p>
      <uploads.FileButton accept="image/*" multiple={false} on.files={attach(value, report.id)}>
        "Add a scan"
      </uploads.FileButton>
      <uploads.UploadList group={group_of(report.id)}/>
    </uploads.DropZone>
  }
}
