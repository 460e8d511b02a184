// Searching and sorting the published list, which anyone may do.
import calls
import text_search
import extra/data_table { Query, ServerPage }
import extra/text_order
import ../share/face_value
import ../share/face_value { Cents }
import ../share/numbers { Number }
import ./catalog
import ./catalog { Stamp }
import ./identity { design_key }
import ./state { State }

// `stamps` and `varieties` count only the entries that stand.
pub data Totals { stamps: Int, varieties: Int, withdrawn: Int }
pub data Listing { page: ServerPage<Stamp>, totals: Totals }

export query list(db: State, query: Query) -> Listing by anyone {
  short = ShortQuery.of(query) else fail calls.invalid("That search is too long.")
  stamps = catalog.all_stamps(db)
  totals = Totals {
    stamps: stamps.count(it => it.withdrawal is none and it.number.variety == 0),
    varieties: stamps.count(it => it.withdrawal is none and it.number.variety > 0),
    withdrawn: stamps.count(it => it.withdrawal is not none),
  }

  Listing { page: page_for(short, stamps), totals }
}

// Anyone can send a query, and each of its bytes is work for every entry. The page's longest is
// about half of this.
type ShortQuery = Query where it.search.size + it.filter.size + it.sort.size <= 2_000

fn page_for(query: ShortQuery, take stamps: List<Stamp>) -> ServerPage<Stamp> {
  filter_by(edit stamps, query.filter_values("paper"), it => it.features.paper.name)
  filter_by(edit stamps, query.filter_values("watermark"), it => it.features.watermark.name)
  filter_by(edit stamps, query.filter_values("status"), it => it.status())
  terms =
    query.search_words().filter(word => word != "no" and word != "no.").map(word => Term(word))
  if not terms.is_empty() { stamps.retain(stamp => has_all(stamp, terms)) }

  sort(edit stamps, query.order("number"))
  query.page_of(stamps)
}

fn filter_by(edit stamps: List<Stamp>, wanted: [Text], value_of: fn(Stamp) -> Text) {
  if not wanted.is_empty() { stamps.retain(stamp => wanted.has(value_of(stamp))) }
}

// A word of a search, and what it would mean as a number, a value or part of a design's name.
data Term { word: Text, number: Number?, value: Cents?, key: Text }

fn Term.new(word: Str) -> Term {
  Term {
    word,
    number: Number.parse(word.strip_prefix("no.") else word),
    value: face_value.parse(word),
    key: design_key(word),
  }
}

// A number or a value has to match whole, so that 1 finds 1a and not 12, and 5c doesn't find 25c.
fn has_all(stamp: Stamp, terms: [Term]) -> Bool {
  Stamp { number, features, finder, .. } = stamp
  key = design_key(features.design)
  prose = "{features.design} {features.paper.label} {features.watermark.label} {finder}"
  terms.all(term => {
    term.number == number
      or term.number == (Number { main: number.main })
      or term.value == features.value
      or (term.value is none and key.contains(term.key))
      or text_search.contains(prose, term.word)
  })
}

// The stamps come in the order of their numbers, which breaks any tie.
fn sort(edit stamps: List<Stamp>, order: data_table.Sort) {
  match order.field {
    "design" => text_order.sort_by(edit stamps, it => it.features.design)
    "value" => stamps.sort_by(it => it.features.value)
    "paper" => text_order.sort_by(edit stamps, it => it.features.paper.label)
    "watermark" => text_order.sort_by(edit stamps, it => it.features.watermark.label)
    "perforation" => stamps.sort_by(it => it.features.perforation.gauges())
    "finder" => text_order.sort_by(edit stamps, it => it.finder)
    else => {}
  }

  if order.is_descending { stamps.reverse() }
}
