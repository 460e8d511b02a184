// Clearing up after an account that has been disabled.
import calls { Seen }
import server/backend { Staff, Tx, User }
import server/private_rows { Private }
import ./access
import ./state { database, Reason, Remarks, Report, State }
import ./vocabulary { saved_remarks }

// How many waiting reports would be declined, and how many scans removed.
pub data Leftovers { person_id: Text, report_count: Int, scan_count: Int }

pub fn Leftovers.is_empty(self) -> Bool { @report_count == 0 and @scan_count == 0 }

export query leftovers(staff: Staff, person_id: Text) -> Leftovers {
  db = database.state()
  ids = access.report_ids_to_clear(db, database.members(), staff, person_id)
  count_leftovers(db, User.of_staff(staff), person_id, ids)
}

fn count_leftovers(db: State, user: User, person_id: Str, ids: [Int]) -> Leftovers {
  var found = Leftovers { person_id, report_count: 0, scan_count: 0 }
  for id in ids {
    status = access.report(db, user, id).status
    if status is :accepted(_) { continue }
    if status is :waiting { found.report_count += 1 }
    if access.remarks(db, user, id).scan is not none { found.scan_count += 1 }
  }

  found
}

// Declines their waiting reports, and removes their scans, except from reports that were accepted.
// The store frees a scan's room once no row has it.
export mutation clear_up(
  staff: Staff,
  edit db: State,
  edit tx: Tx,
  seen: Seen<Leftovers>,
  reason: Reason,
) {
  spec whose = seen.value.person_id
  claim if succeeds { access.has_authority(tx.members, staff, whose) }
  claim if succeeds { tx.members.get(whose) is some(member) and member.disabled }
  claim if succeeds {
    every id, report in (old db).reports.contents() {
      if report.collector_id == whose { is_cleared(old db, db, id, reason) }
    }
  }

  // No published entry changes, and nor does anyone else's report or scan.
  claim identical(db, State { ..old db, reports: db.reports, remarks: db.remarks })
  claim every id: Int {
    if (old db).reports.row(id)?.collector_id != whose { is_untouched(old db, db, id) }
  }

  (user, person_id) = (User.of_staff(staff), seen.value.person_id)
  ids = access.report_ids_to_clear(db, tx.members, staff, person_id)
  current = count_leftovers(db, user, person_id, ids)

  // Someone else may have just done it, which isn't an error.
  if not current.is_empty() {
    seen.check_unchanged(
      current,
      message: "Their reports or scans have changed since you saw them. Cancel, and start again.",
    )
  }

  for done, id in ids {
    invariant every other: Int {
      if ids[..done].has(other) {
        is_cleared(old db, db, other, reason)
      } else {
        is_untouched(old db, db, other)
      }
    }

    clear_report(edit db, user, id, reason)
  }
}

fn clear_report(edit db: State, user: User, id: Int, reason: Reason) {
  claim if succeeds { is_cleared(old db, db, id, reason) }
  claim identical(db, State { ..old db, reports: db.reports, remarks: db.remarks })
  claim every other: Int { other == id or is_untouched(old db, db, other) }

  (report, remarks) = (access.report(db, user, id), access.remarks(db, user, id))
  match report.status {
    :waiting => {
      db.reports.put(id, Report { ..report, status: :declined })
      db.remarks.put(id, Private(report.collector_id, Remarks {
        ..remarks,
        scan: none,
        reply: reason,
      }))
    }
    :declined | :taken_back => if remarks.scan is not none {
      db.remarks.put(id, Private(report.collector_id, Remarks { ..remarks, scan: none }))
    }
    :accepted(_) => {}
  }
}

spec fn is_untouched(before: State, after: State, id: Int) -> Bool {
  after.reports.row(id) == before.reports.row(id)
    and after.remarks.row(id) == before.remarks.row(id)
}

spec fn is_cleared(before: State, after: State, id: Int, reason: Reason) -> Bool {
  (some(report), some(remarks)) =
    (before.reports.row(id), saved_remarks(before, id)) else return false
  match report.status {
    :accepted(_) => is_untouched(before, after, id)
    :waiting => after.reports.row(id) == (Report { ..report, status: :declined })
      and saved_remarks(after, id) == Remarks { note: remarks.note, scan: none, reply: reason }
    :declined | :taken_back => after.reports.row(id) == report
      and saved_remarks(after, id) == Remarks { ..remarks, scan: none }
  }
}
