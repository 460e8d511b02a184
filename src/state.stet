// What the server saves. rules.stet says how it may change, and access.stet who may see it.
import server/members
import server/saved_state
import server/store
import ../share/features { DesignName }
import ../share/numbers { Number }
import ./identity { Fingerprint, IndexKey, Issue }
import ./roles { Role }
import ./rules

// A form shows the message that follows each `where`.
pub type UserName = Text
  where not it.is_blank() and it.char_count() <= 100, "Enter a name of up to 100 characters."

// A stamp in the catalog.
pub data Entry { number: Number, fingerprint: Fingerprint }

pub data EntryIndexes { fingerprint: store.Index<IndexKey>, issue: store.Index<Issue> }

pub EntryIndexes is store.Indexes<(Int, Int), Entry> {
  fn add_keys(edit self, position: (Int, Int), entry: Entry) {
    @fingerprint.add_unique(entry.fingerprint.index_key())
    if position.1 == 0 { @issue.add_unique(entry.fingerprint.issue()) }
  }
}

pub type State {
  // By user id. Show these to others, and not email addresses.
  pub names: store.Table<Text, UserName> = store.Table(),

  // How the catalog spells each design, by its key.
  pub designs: store.Table<Text, DesignName> = store.Table(),

  // By their number's position.
  pub entries: store.Table<(Int, Int), Entry, store.InMemory, EntryIndexes> = store.Table(),
}

pub State is store.Tables

pub const database = saved_state.Database<State>.new()

// Users sign in with an email address that they've shown is theirs. Their session is in a cookie.
pub const store_options: saved_state.Options = saved_state.Options {
  members: members.Options {
    token_transport: :cookie,
    names: :confirmed_emails,
    // So that an admin who leaves can be removed by another. Any admin can then demote or disable
    // the rest, so say that in your README.
    top_role: Role.admin.rank(),
  },
}

pub State is saved_state.Stored {
  keeps_members = true
  keeps_jobs = true
  staff_role = Role.cataloger.rank()  // The lowest rank for an export that takes `Staff`.

  // These two run after every change, whichever mutation made it. If a rule is broken, nothing is
  // saved. A rule that's followed by `proved require` is also proved for every mutation.
  fn rules(before: State, after: State, edit tx: saved_state.Tx) {
    // A new table won't compile until it's listed here, as a reminder to give it a rule.
    State { names: _, designs: _, entries: _ } = after
    is_cataloger = tx.role >= Role.cataloger.rank()

    own_name = is_cataloger or rules.only_own_name_changes(before, after, tx.user_id)
    tx.guard_rule("only a cataloger can set someone else's name", own_name)

    permanent = tx.keeps_rule(
      "a published number is never changed or reused",
      rules.numbers_are_permanent(before, after),
    )
    proved require permanent

    by_cataloger = tx.keeps_rule(
      "only a cataloger can change the catalog",
      is_cataloger or rules.catalog_is_unchanged(before, after),
    )
    proved require by_cataloger
  }

  fn invariants(before: State, after: State, edit checks: saved_state.Checks) {
    distinct = checks.keeps_rule(
      "identical features have one entry",
      rules.entries_are_distinct(before, after),
    )
    proved require distinct

    grouped = checks.keeps_rule(
      "each design and value has a main number of its own",
      rules.main_numbers_match_issues(before, after),
    )
    proved require grouped

    checks.guard_rule("no number or letter is skipped", rules.numbers_have_no_gaps(before, after))
  }
}
