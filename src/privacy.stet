// Proves that no query tells an outsider anything about a report's note, scan, reply or record.
// Nothing calls this code.
import extra/data_table { Query }
import server/backend { User }
import server/private_rows { Private }
import ../share/features { Features }
import ./account
import ./browsing
import ./bulletin
import ./catalog
import ./comparing
import ./reports
import ./roles { Role }
import ./state { Remarks, State, Turn }

// Add a case for each new query that a visitor or a collector may call. `reports.mine` is a list
// of what `reports.shown` gives, and only that part of it is proved. `reports.count_to_answer` is
// only tested, and `records.of` has a claim of its own.
pub type Question =
  | own_report(Int)
  | shown_report(Int)
  | details(Text)
  | comparison(Features?)
  | design_names
  | listing(Query)
  | news(Text?)
  | top_finders
  | profile

type Reply =
  | report(reports.ShownReport)
  | details(catalog.Details)
  | comparison(comparing.Comparison?)
  | design_names(List<Text>)
  | listing(browsing.Listing)
  | news(bulletin.News)
  | top_finders(List<bulletin.Finder>)
  | profile(account.Profile)

fn reply_to(db: State, user: User, question: Question) -> Reply {
  match question {
    :own_report(id) => :report(reports.one(user, db, id))
    :shown_report(id) => :report(reports.shown(db, user, id))
    :details(label) => :details(catalog.details(db, label))
    :comparison(features) => :comparison(comparing.compare_if_described(db, features))
    :design_names => :design_names(comparing.design_names(db))
    :listing(query) => :listing(browsing.list(db, query))
    :news(before) => :news(bulletin.news(db, before))
    :top_finders => :top_finders(bulletin.top_finders(db))
    :profile => :profile(account.profile(user, db))
  }
}

type Outcome<T, E> = replied(T) | refused(E)

fn outcome<T, E>(ask: fn() -> T fails E) -> Outcome<T, E> {
  :replied(ask() catch refusal { return :refused(refusal) })
}

// `fails nothing` makes sure that refusals are caught and compared too.
pub fn remarks_change_no_reply(
  edit db: State,
  user: User,
  question: Question,
  report_id: Int,
  other_remarks: Remarks,
) -> ProofOnly<Bool> fails nothing {
  claim result

  // This doesn't ask access.stet, or a mistake there would change the rule along with the code.
  owner = db.remarks.get(report_id)?.owner else return proof_only(true)
  if owner == user.id or user.role >= Role.cataloger.rank() { return proof_only(true) }

  before = outcome(() => reply_to(db, user, question))
  db.remarks.put(report_id, Private(owner, other_remarks))
  after = outcome(() => reply_to(db, user, question))
  proof_only(identical(before, after))
}

// That covers a turn that's added, as well as one that says something else.
pub fn turns_change_no_reply(
  edit db: State,
  user: User,
  question: Question,
  report_id: Int,
  place: Int,
  other_turn: Turn,
) -> ProofOnly<Bool> fails nothing {
  claim result

  owner = db.reports.get(report_id)?.collector_id else return proof_only(true)
  if owner == user.id or user.role >= Role.cataloger.rank() { return proof_only(true) }

  before = outcome(() => reply_to(db, user, question))
  db.turns.put((report_id, place), Private(owner, other_turn))
  after = outcome(() => reply_to(db, user, question))
  proof_only(identical(before, after))
}
