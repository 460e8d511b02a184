// The latest changes to the catalog, and who has found the most. Anyone may read these.
import ./access
import ./account
import ./catalog
import ./catalog { Stamp }
import ./history
import ./state { Entry, Event, State }

const page_size = 20
const max_finders = 10

pub data Item { key id: Int, stamp: Stamp, event: Event, at: Moment }

// `older` is what to pass as `before` for the following page, if there is one.
pub data News { items: List<Item>, older: Text? }

export query news(db: State, before: Text?) -> News by anyone {
  newest_first = db.notices.all().reversed()
  page = newest_first.page(before else "", page_size, (id, notice) => Item {
    id,
    stamp: Stamp(db, catalog.entry(db, notice.number)),
    event: notice.event,
    at: notice.at,
  })

  News { items: page.items, older: page.next }
}

pub data Finder { name: Text, entry_count: Int }

export query top_finders(db: State) -> List<Finder> by anyone {
  var finders =
    entry_counts(db).map((id, entry_count) => Finder { name: account.name_of(db, id), entry_count })
  finders.sort_by(finder => -finder.entry_count)
  finders.truncate(max_finders)
  finders
}

// A withdrawn entry doesn't count. Two people may share a name, so this counts by account.
fn entry_counts(db: State) -> Map<Text, Int> {
  claim every id: Text {
    (result.get(id) else 0) == db.entries.all().values().count(entry => counts_for(db, entry, id))
  }

  var counts = Map<Text, Int>()
  entries = db.entries.all().values()
  for done, entry in entries {
    invariant every id: Text {
      (counts.get(id) else 0) == entries[..done].count(it => counts_for(db, it, id))
    }

    if history.stands(db, entry.number) {
      counts.get_or_insert(access.finder_id(db, entry), 0) += 1
    }
  }

  counts
}

spec fn counts_for(db: State, entry: Entry, collector_id: Text) -> Bool {
  db.reports.row(entry.report_id)?.collector_id == collector_id
    and not history.is_withdrawn(db, entry.number)
}
