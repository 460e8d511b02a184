// Who else has reported an entry's stamp. Anyone may read this, and it gives no credit.
import ./access
import ./account
import ./state { Entry, State }

const max_named = 10

// `more` counts those who come after the ones that are named.
pub data Others { names: List<Text>, more: Int }

pub fn Others.new(db: State, entry: Entry) -> Others {
  ids = account_ids(db, entry)
  named = min(ids.size, max_named)
  Others { names: ids[..named].map(id => account.name_of(db, id)), more: ids.size - named }
}

// Two people may share a name, so this goes by account. Each has the place of its earliest report.
fn account_ids(db: State, entry: Entry) -> List<Text> {
  finder_id = access.finder_id(db, entry)
  Set.of(access.reporter_ids(db, entry).filter(id => id != finder_id)).into_list()
}
