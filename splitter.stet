// Applies dated attribute changes to the versioned rows of a warehouse dimension.

pub module

import ./history { History }
import ./rows

pub type SurrogateKey = rows.SurrogateKey
pub type Row = rows.Row
pub type BadRows = rows.BadRows

pub type Dimension {
  histories: Map<Text, History>,
  // The key that the next new version gets. Save it with the rows, for the next `load`.
  pub readonly next_key: SurrogateKey,
}

// Takes all the versions of some natural keys, in any order. `next_key` has to be above every key
// that the warehouse has ever used, including those of rows that were deleted or aren't loaded.
pub fn Dimension.load(versions: [Row], next_key: SurrogateKey) -> Dimension fails BadRows {
  var keys = Set<SurrogateKey>()
  for row in versions {
    if row.key >= next_key { fail :key_not_below_next(row.key) }
    if not keys.add(row.key) { fail :duplicate_key(row.key) }
  }

  var histories = Map<Text, History>()
  for (natural_key, group) in take versions.group_by(row => row.natural_key).into_list() {
    histories[natural_key] = History.of(group)
  }

  Dimension { histories, next_key }
}

// Returns a natural key's versions from the earliest to the latest. An unknown key has none.
pub fn Dimension.versions_of(self, natural_key: Str) -> List<Row> {
  history = @histories.get(natural_key) else return []
  history.rows()
}
