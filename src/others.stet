// Who else has reported an entry's stamp. Anyone may read this, and it gives no credit.
import ./access
import ./account
import ./state { Entry, State }
import ./vocabulary { has_reported }

const max_named = 10

// `more` counts those who come after the ones that are named.
pub data Others { names: List<Text>, more: Int }

pub fn Others.new(db: State, entry: Entry) -> Others {
  // Up to ten are shown, by the names that they have now, and the rest are counted.
  spec accounts = account_ids(db, entry)
  claim result.names.size == min(accounts.size, 10)
  claim result.names.size + result.more == accounts.size
  claim every i, name in result.names { name == (db.names.row(accounts[i]) else "") }

  ids = account_ids(db, entry)
  named = min(ids.size, max_named)
  Others { names: ids[..named].map(id => account.name_of(db, id)), more: ids.size - named }
}

// Two people may share a name, so this goes by account. Each has the place of its earliest report.
fn account_ids(db: State, entry: Entry) -> List<Text> {
  // Nobody is left out, and nobody is there for another stamp or a report that's still private.
  claim every id: Text {
    result.has(id)
      == (db.reports.row(entry.report_id)?.collector_id != id
        and has_reported(db, id, entry.fingerprint))
  }

  claim every j in 0..result.size {
    every i in 0..j { result[i] != result[j] }
  }

  finder_id = access.finder_id(db, entry)
  Set.of(access.reporter_ids(db, entry).filter(id => id != finder_id)).into_list()
}
