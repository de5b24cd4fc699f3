import ./tests/helpers { ann_rows, change, day, fact, key, record }

// The claims say nothing unless a warehouse can start out as a mirror, and go on from there.
test "the proved loader follows a dimension through each kind of call" {
  var warehouse = Warehouse { rows: Map.of(ann_rows(), row => (row.key, row)), facts: Map() }
  var dimension = warehouse.load(key(10))
  warehouse.add_fact(edit dimension, fact(1, "03-20", 1))
  warehouse.apply(edit dimension, change("ann", "03-10", "region", "North"), may_split: true)
  warehouse.apply(edit dimension, change("ann", "08-01", "tier", none), may_split: false)
  warehouse.add_member(edit dimension, "bob", day("09-01"), Map())

  rows = warehouse.rows.values().sorted_by(row => row.valid_from)
  expect rows == dimension.versions_of("ann") + dimension.versions_of("bob")
  expect warehouse.facts.values() == [fact(1, "03-20", 10)]
}

test "the proved loader follows a dimension through an extract" {
  var warehouse = Warehouse { rows: Map.of(ann_rows(), row => (row.key, row)), facts: Map() }
  var dimension = warehouse.load(key(10))
  warehouse.add_fact(edit dimension, fact(1, "03-20", 1))
  night = [record("bob", "10-01", [("tier", "gold")]), record("ann", "03-15", [("tier", "gold")])]
  warehouse.apply_extract(edit dimension, night, may_split: true)

  rows = warehouse.rows.values().sorted_by(row => row.valid_from)
  expect rows == dimension.versions_of("ann") + dimension.versions_of("bob")
  expect warehouse.facts.values() == [fact(1, "03-20", 10)]
}

test "the proved loader follows a dimension through an earlier start" {
  var warehouse = Warehouse { rows: Map.of(ann_rows(), row => (row.key, row)), facts: Map() }
  var dimension = warehouse.load(key(10))
  warehouse.add_member(edit dimension, "bob", day("08-01"), Map())
  for natural_key in ["ann", "bob"] {
    warehouse.start_earlier(edit dimension, natural_key, day("07-20"))
  }

  warehouse.add_fact(edit dimension, fact(1, "07-20", 10))

  expect warehouse.rows.values() == ann_rows() + dimension.versions_of("bob")
  expect warehouse.rows[key(10)].valid_from == day("07-20")
  expect warehouse.facts.values() == [fact(1, "07-20", 10)]

  warehouse.apply(edit dimension, change("bob", "08-01", "region", "South"), may_split: false)
  warehouse.start_earlier(edit dimension, "bob", day("07-10"))
  expect warehouse.rows.size == 6
  for row in dimension.versions_of("bob") { expect warehouse.rows[row.key] == row }
}
