// What a cataloger reads before deciding. desk.stet has the decisions.
import fields
import server/backend { Staff, User }
import ./access
import ./comparing
import ./comparing { Comparison }
import ./desk
import ./desk { Preview }
import ./identity { IndexKey }
import ./numbering
import ./numbering { Verdict }
import ./open_corrections
import ./records
import ./records { Progress, Record }
import ./reports
import ./reports { ShownReport }
import ./state { State }
import ./waiting_line

// A stamp that's waiting for a decision, however many people have reported it. It needs an answer
// if any of its reports does, or else has one if any has.
pub data Find { first: ShownReport, report_count: Int, verdict: Verdict, progress: Progress }

pub Find is fields.Fields

// The one that has waited longest comes first.
export query finds(staff: Staff, db: State) -> List<Find> {
  user = User.of_staff(staff)
  var waiting = Map<IndexKey, Find>()
  for id in access.all_waiting_ids(db, staff) {
    fingerprint = access.report(db, user, id).fingerprint
    if edit waiting.get(fingerprint.index_key()) is some(find) {
      find.report_count += 1
      progress = records.progress(db, user, id)
      if progress is :needs_answer or find.progress is :quiet { find.progress = progress }
      continue
    }

    (first, verdict) = (reports.shown(db, user, id), numbering.judge(db, fingerprint))
    waiting[fingerprint.index_key()] = Find {
      progress: first.progress,
      first,
      report_count: 1,
      verdict,
    }
  }

  waiting.values()
}

pub data Dossier { report: ShownReport, record: Record }

fn Dossier.new(db: State, user: User, id: Int) -> Dossier {
  Dossier { report: reports.shown(db, user, id), record: records.of(user, db, id) }
}

// `line` has every report of this stamp that's waiting, with the earliest first. The
// comparison's `find` is spelled as it would be published. It can't be accepted until the
// corrections of the reports in `holding_ids` are closed.
pub data OpenCase {
  preview: Preview,
  line: List<Dossier>,
  comparison: Comparison,
  holding_ids: List<Int>,
}

// `open_case` is none once the report has been decided or taken back.
pub data Review { report: ShownReport, record: Record, open_case: OpenCase? }

export query review(staff: Staff, db: State, id: Int) -> Review {
  user = User.of_staff(staff)
  (saved, Dossier { report, record }) = (access.report(db, user, id), Dossier(db, user, id))
  if saved.status is not :waiting { return Review { report, record, open_case: none } }

  line = waiting_line.ids(db, saved.fingerprint).map(it => Dossier(db, user, it))
  first = line.first() else panic("this report is waiting")
  open_case = OpenCase {
    preview: desk.preview(db, id, saved),
    comparison: comparing.compare(db, first.report.features),
    line,
    holding_ids: open_corrections.holding_ids(db, staff, saved.fingerprint),
  }

  Review { report, record, open_case }
}
