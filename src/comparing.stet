// Compares a description with the catalog. Anyone may, and nothing is saved.
import ../share/features { DesignName, Feature, Features }
import ./catalog { Stamp }
import ./history
import ./identity
import ./identity { Fingerprint }
import ./likeness
import ./numbering
import ./numbering { Verdict }
import ./state { State }

const max_neighbors = 4

pub data Neighbor { stamp: Stamp, differences: List<Feature> }

// If the design isn't listed, `similar_designs` has the listed ones that may have been meant.
pub data Comparison {
  find: Features,
  verdict: Verdict,
  closest: List<Neighbor>,
  similar_designs: List<Text>,
}

export query compare(db: State, features: Features) -> Comparison by anyone {
  find = identity.checked_fingerprint(features)
  spelling = db.designs.get(find.design_key) else features.design
  similar = similar_designs(db, find.design_key, [copy features.design, copy spelling])
  meant = similar.filter((key, _) => is_listed(db, key)).values()
  Comparison {
    find: find.named(spelling),
    verdict: numbering.judge(db, find),
    closest: closest(db, find, similar),
    similar_designs: if is_listed(db, find.design_key) { [] } else { meant },
  }
}

// For a screen whose description may be incomplete.
export query compare_if_described(db: State, features: Features?) -> Comparison? by anyone {
  compare(db, try features)
}

// The catalog's names that are similar to the find's, by their keys. The find's `spellings` all
// have its key, but may not all have "and" as a word.
fn similar_designs(db: State, design_key: Str, spellings: [DesignName]) -> Map<Text, Text> {
  without_and = spellings.map(name => likeness.key_without_and(name))
  var similar = Map<Text, Text>()
  for row in db.designs.all() {
    (key, name) = (row.key(), row.value())

    // Making a key is slow, and most names have no "and" to leave out.
    shortened = if key.contains("and") { likeness.key_without_and(name) } else { copy key }
    if likeness.are_similar(design_key, key) or without_and.has(shortened) { similar[key] = name }
  }

  similar
}

// A design whose entries have all been withdrawn was probably misnamed, so it's never suggested.
fn is_listed(db: State, design_key: Text) -> Bool {
  entries = db.entries.all_by(it => it.fingerprint).under(design_key).values()
  entries.any(entry => history.stands(db, entry.number))
}

// An entry that has neither a similar design nor the same value isn't close at all.
fn closest(db: State, find: Fingerprint, similar: Map<Text, Text>) -> List<Neighbor> {
  var nearby = db.entries.all().values()
  nearby.retain(it => similar.has(it.fingerprint.design_key) or it.fingerprint.value == find.value)
  nearby.sort_by(
    it => likeness.distance(find, it.fingerprint, similar.has(it.fingerprint.design_key))
  )
  nearby.truncate(max_neighbors)
  nearby.map(entry => Neighbor {
    stamp: Stamp(db, entry),
    differences: likeness.differences(find, entry.fingerprint),
  })
}

export query design_names(db: State) -> List<Text> by anyone {
  db.designs.all().to_list().filter(((key, _)) => is_listed(db, key)).map(((_, name)) => Text(name))
}
