// The mail that tells a collector about a query. It has only a link, since the record is private.
import error
import smtp
import server/backend { Tx }
import server/jobs
import ./mail_settings
import ./mail_settings { Mailer }
import ./state { database }

// Each job's owner is the collector, and its value is the report's id.
data QueryMails {}

QueryMails is jobs.Queue {
  name = "query_mails"
  Value = Int
}

// The mail goes once the change is saved, so the query stands whether or not it can be sent.
pub fn add(edit tx: Tx, collector_id: Str, report_id: Int) {
  QueryMails {}.add(edit tx, collector_id, report_id)
}

// Sends them until the server stops. account_mail logs what's wrong with the settings.
pub fn send_all() {
  (mailer, site_url) = (mail_settings.mailer(), mail_settings.site_url()) catch _ { return }
  QueryMails {}.run_calls(database, :one_peer, job => send(mailer, site_url, job))
}

// If this fails, it's called again later.
fn send(mailer: Mailer, site_url: Href, job: jobs.Job<Int>) {
  report = database.state().reports.get(job.value) else panic("reports are never removed")
  member = database.members().get(report.collector_id) else panic("nor are their collectors")
  address = smtp.Address.parse_international(member.name)
    else fail jobs.give_up(error.other("the collector's address can't be mailed"))
  link: Href = "{site_url}/reports/{job.value}"
  text = "{link}\n\nA cataloger has sent a query about your report. Open that link to read it.\n"
  mailer.send(job.idempotency_key, address, "A query about your report", text)
}
