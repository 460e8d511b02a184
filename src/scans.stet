// The picture that a collector may add to a report, as evidence for the cataloger.
import calls
import server/backend { After, Request, Tx, User }
import server/backend_uploads { SavedFile }
import server/http
import server/private_rows { Private }
import ./access
import ./reports
import ./state { database, Remarks, Scan, State }

data NewScan { report_id: Int, picture: calls.Upload<8_000_000> }

NewScan is backend_uploads.Change {
  fn save(self, user: User, edit db: State, edit tx: Tx, file: SavedFile) {
    reports.check_is_waiting(access.own_report(db, user, @report_id))
    if not file.is_picture() {
      fail calls.invalid("Choose a JPEG, PNG, WebP or GIF picture.")
    }

    set_scan(edit db, user, @report_id, Scan { id: tx.new_id(), file })
  }
}

// Replaces any scan that the report has.
export mutation attach(
  _: User,
  report_id: Int,
  picture: calls.Upload<8_000_000>,
) -> After<NewScan, ()> {
  run in background

  After(NewScan { report_id, picture })
}

// This leaves a newer scan alone, so a screen that's behind can't remove one that it never showed.
export mutation remove(user: User, edit db: State, report_id: Int, scan_id: Text) {
  _ = access.own_report(db, user, report_id)
  if access.remarks(db, user, report_id).scan?.id != scan_id {
    fail calls.invalid("That scan has already been replaced or removed.")
  }

  set_scan(edit db, user, report_id, none)
}

fn set_scan(edit db: State, collector: User, report_id: Int, scan: Scan?) {
  remarks = access.remarks(db, collector, report_id)
  db.remarks.put(report_id, Private(collector.id, Remarks { ..remarks, scan }))
}

pub fn send(caller: http.SignedIn<Text>, edit out: http.Stream, request: Request, id: Int) {
  folder = database.upload_folder()
  backend_uploads.send(request, caller, database.state(), folder, edit out, (db, user) => {
    access.remarks(db, user, id).scan?.file else fail calls.not_found()
  })
}
