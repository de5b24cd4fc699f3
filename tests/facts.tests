import splitter { FactId }
import ./helpers { ann, change, day, fact, key }

test "a version covers its first day, and not its valid_to" {
  dimension = ann()
  expect dimension.key_on("ann", day("01-01")) == key(1)
  expect dimension.key_on("ann", day("03-31")) == key(1)
  expect dimension.key_on("ann", day("04-01")) == key(2)
  expect dimension.key_on("ann", day("12-31")) == key(3)
}

test "there's no key before the first version, or for an unknown natural key" {
  eve = day("01-01").plus_days(-1) else panic("that's a date")
  expect ann().key_on("ann", eve) is none
  expect ann().key_on("bob", day("05-01")) is none
}

test "facts come back in the order they were added" {
  facts = [fact(7, "08-01", 3), fact(5, "01-01", 1), fact(6, "04-01", 2)]
  expect ann(facts).facts_of("ann") == facts
  expect ann(facts).facts_of("bob").is_empty()
}

test "a fact that points to the wrong version is refused, and its id stays free" {
  var dimension = ann()
  wrong = fact(1, each("03-31", "07-01"), 2)
  expect dimension.add_fact(wrong) fails :outside_version(FactId(1), key(2))
  expect dimension.add_fact(fact(1, "05-01", 9)) fails :unknown_key(FactId(1), key(9))

  dimension.add_fact(fact(1, "05-01", 2))
  expect dimension.facts_of("ann") == [fact(1, "05-01", 2)]
}

test "two facts can't share an id" {
  var dimension = ann([fact(1, "05-01", 2)])
  expect dimension.add_fact(fact(1, "08-01", 3)) fails :duplicate_id(FactId(1))
}

test "two facts can't share an id, even under different natural keys" {
  var dimension = ann([fact(1, "05-01", 2)])
  _ = dimension.add_member("bob", day("02-01"), Map())
  expect dimension.add_fact(fact(1, "05-01", 10)) fails :duplicate_id(FactId(1))
  expect dimension.facts_of("bob").is_empty()
}

test "a fact's id stays taken once the fact has moved" {
  var dimension = ann([fact(1, "10-01", 3)])
  _ = dimension.apply(change("ann", "09-01", "region", "South"))
  expect dimension.add_fact(fact(1, "08-01", 3)) fails :duplicate_id(FactId(1))
}
