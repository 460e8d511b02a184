// What each rule in state.stet means. Each function is given the data as it was before a change and
// as it is after, and says whether that change keeps the rule.
import ./state { State }

pub fn only_own_name_changes(before: State, after: State, user_id: Str) -> Bool {
  after.names.all_changes(before.names, (id, _, _) => id == user_id)
}

// ## Numbers

pub fn numbers_are_permanent(before: State, after: State) -> Bool {
  after.entries.all_old_rows(before.entries, _ => false)
}

pub fn catalog_is_unchanged(before: State, after: State) -> Bool {
  after.entries.all_changes(before.entries, (_, _, _) => false)
    and after.designs.all_changes(before.designs, (_, _, _) => false)
}

pub fn entries_are_distinct(before: State, after: State) -> Bool {
  after.entries.all_new_values(
    before.entries,
    entry => entry.fingerprint.index_key(),
    key => after.entries.count_by(it => it.fingerprint, key) <= 1,
  )
}

pub fn main_numbers_match_issues(before: State, after: State) -> Bool {
  after.entries.all_changes(before.entries, (position, _, new_entry) => {
    entry = new_entry else return true
    first = after.entries.get((entry.number.main, 0)) else return false
    position == entry.number.position()
      and first.fingerprint.issue() == entry.fingerprint.issue()
      and after.entries.count_by(it => it.issue, entry.fingerprint.issue()) <= 1
  })
}

pub fn numbers_have_no_gaps(before: State, after: State) -> Bool {
  after.entries.all_changes(before.entries, ((main, variety), _, _) => {
    if variety > 0 { return after.entries.has((main, variety - 1)) }
    main == 1 or after.entries.has((main - 1, 0))
  })
}
