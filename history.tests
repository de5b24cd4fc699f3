import ./tests/helpers { ann_rows, fact, moved, version }

test "replacing the rows lists each different version once, and moves each fact once" {
  var history = History.of(ann_rows())
  for sale in [fact(1, "09-09", 3), fact(2, "08-01", 3), fact(3, "07-31", 3), fact(4, "02-01", 1)] {
    history.add_fact(sale)
  }

  shortened = version("ann", 3, "07-01", "08-01", "West", "gold")
  new_rows: List<Row> = [
    version("ann", 10, "08-01", "09-01", "North", "basic"),
    version("ann", 11, "09-01", none, "South", "basic"),
  ]
  rows = ann_rows()[..2] + [shortened] + new_rows
  start = each(0..=2)
  reassigned: List<Reassignment> = [moved(2, 3, 10), moved(1, 3, 11)]
  expect history.replace_tail(start, rows[start..])
    == Outcome { rewritten: [shortened], new_rows, reassigned }
  expect history.rows() == rows
  expect history.facts().map(sale => Int(sale.key)) == [11, 10, 3, 1]
}

test "a version whose attributes are just in another order is left as it was" {
  var history = History.of(ann_rows()), rows = ann_rows()
  rows[1].attributes = Map.of_pairs([("tier", "gold"), ("region", "East")])
  expect history.replace_tail(start: 0, rows) == Outcome {}
  expect history.rows()[1].attributes.keys() == ["region", "tier"]
}
