import splitter { Change, Dimension, Outcome }
import ./helpers { ann, ann_rows, change, changing, day, fact, key, moved, version }

test "a change closes the open version and starts a new one" {
  var dimension = ann()
  closed = version("ann", 3, "07-01", "09-01", "West", "gold")
  opened = changing(version("ann", 10, "09-01", none, "South", "gold"), ["region"])
  outcome = dimension.apply(change("ann", "09-01", "region", "South"))
  expect outcome == Outcome { rewritten: [closed], new_rows: [opened] }
  expect dimension.versions_of("ann") == ann_rows()[..2] + [closed, opened]
  expect dimension.next_key == key(11)
}

test "facts from the change's date onward move to the new version" {
  var dimension = ann([fact(1, "08-31", 3), fact(2, "09-01", 3), fact(3, "12-31", 3)])
  outcome = dimension.apply(change("ann", "09-01", "region", "South"))
  expect outcome.reassigned == [moved(2, 3, 10), moved(3, 3, 10)]
  expect dimension.facts_of("ann").map(sale => Int(sale.key)) == [3, 10, 10]

  dimension.add_fact(fact(4, "10-01", 10))
  expect dimension.add_fact(fact(5, "10-01", 3)) fails :outside_version(_, _)
}

test "a change on the open version's first day rewrites it, and takes no key" {
  var dimension = ann([fact(1, "07-01", 3)])
  outcome = dimension.apply(change("ann", "07-01", "region", "South"))
  rewritten = changing(version("ann", 3, "07-01", none, "South", "gold"), ["region"])
  expect outcome == Outcome { rewritten: [rewritten] }
  expect dimension.next_key == key(10)
}

test "one change can add an attribute and make another NULL" {
  var dimension = ann()
  values = Map<Text, Text?>.of_pairs([("city", "Oslo"), ("tier", none)])
  outcome = dimension.apply(Change { natural_key: "ann", date: day("09-01"), values })
  expect outcome.new_rows[0].attributes == Map.of_pairs([("region", "West"), ("city", "Oslo")])
}

test "a change inside a closed version is refused, from its first day to its last" {
  var dimension = ann()
  late = change("ann", each("04-01", "05-15", "06-30"), "region", "South")
  expect dimension.apply(late) fails :inside_closed_version(key(2))
  expect dimension.versions_of("ann") == ann_rows() and dimension.next_key == key(10)
}

test "a change needs a known natural key, a date that it has a version for, and a value" {
  var dimension = Dimension.load(ann_rows()[1..], key(10))
  good = change("ann", "09-01", "region", "South")
  expect dimension.apply(Change { ..good, natural_key: "Ann" }) fails :unknown_natural_key
  expect dimension.apply(Change { ..good, values: Map() }) fails :no_values
  early = Change { ..good, date: day("03-31") }
  expect dimension.apply(early) fails :before_first_version(day("04-01"))
}

test "keys run out, and don't wrap around" {
  var dimension = Dimension.load(ann_rows(), key(Int.max_value() - 1))
  _ = dimension.apply(change("ann", "09-01", "region", "South"))
  expect dimension.apply(change("ann", "10-01", "region", "North")) fails :out_of_keys
  expect dimension.apply(change("ann", "09-01", "region", "North")).new_rows.is_empty()
}
