import splitter { Dimension }
import ./helpers { ann, ann_rows, change, day, fact, key, moved, version }

test "a new member gets the next key, and then takes facts and changes" {
  var dimension = ann()
  bob = version("bob", 10, "02-01", none, "North", "basic")
  expect dimension.add_member("bob", day("02-01"), bob.attributes) == bob
  expect dimension.versions_of("bob") == [bob]

  dimension.add_fact(fact(1, "06-01", 10))
  outcome = dimension.apply(change("bob", "05-01", "region", "South"))
  expect outcome.reassigned == [moved(1, 10, 11)]
  expect dimension.versions_of("ann") == ann_rows()
}

test "a new member and its facts leave the other members as they were" {
  sales = [fact(1, "02-01", 1), fact(2, "08-01", 3)]
  var dimension = ann(sales)
  _ = dimension.add_member("bob", day("02-01"), Map())
  dimension.add_fact(fact(3, "08-01", 10))
  expect dimension.versions_of("ann") == ann_rows() and dimension.facts_of("ann") == sales
  expect dimension.facts_of("bob") == [fact(3, "08-01", 10)] and dimension.next_key == key(11)
}

test "a member can't be added over one that has versions" {
  var dimension = ann()
  expect dimension.add_member("ann", day("09-01"), Map()) fails :natural_key_exists
  expect dimension.versions_of("ann") == ann_rows() and dimension.next_key == key(10)
}

test "a member can't be added once the keys have run out" {
  var dimension = Dimension.load([], key(Int.max_value()))
  expect dimension.add_member("bob", day("02-01"), Map()) fails :out_of_keys
  expect dimension.versions_of("bob").is_empty()
}
