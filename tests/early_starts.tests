import splitter { Change, Dimension, Fault, Outcome, Row }
import time { Date }
import ./helpers { change, changing, day, fact, key, moved, record, version }

fn row(natural_key: Str, number: Int, from: Str, to: Str?, region: Str) -> Row {
  attributes = Map<Text, Text>.of_pairs([("region", region)])
  Row { ..version(number, from, to, region), natural_key, attributes }
}

fn ann_rows() -> List<Row> {
  [row("ann", 1, "01-01", "06-01", "East"), row("ann", 2, "06-01", none, "West")]
}

fn bob_from(date: Str) -> Row { row("bob", 3, date, none, "North") }

fn move_bob(date: Str, region: Str) -> Change {
  Change { ..change(date, "region", region), natural_key: "bob" }
}

// Ann's first version is closed, and Bob's is open.
fn customers(next_key: Int = 4) -> Dimension {
  var dimension = Dimension.load(ann_rows() + [bob_from("08-01")], key(next_key))
  dimension.add_fact(fact(601, "08-20", 3))
  dimension
}

// Bob has just this version, and all else is as `customers` made it.
fn has_bob_as(dimension: Dimension, bob: Row, next_key: Int = 4) -> Bool {
  dimension.versions_of("bob") == [bob]
    and dimension.facts_of("bob") == [fact(601, "08-20", 3)]
    and dimension.versions_of("ann") == ann_rows()
    and dimension.facts_of("ann").is_empty()
    and dimension.versions_of("cy").is_empty()
    and dimension.next_key == key(next_key)
}

fn is_untouched(dimension: Dimension) -> Bool { has_bob_as(dimension, bob_from("08-01")) }

test "an early sale can be added once its member starts earlier" {
  var dimension = customers()
  expect dimension.key_on("bob", day("07-20")) is none
  expect dimension.start_earlier("bob", day("07-20")) == Outcome { rewritten: [bob_from("07-20")] }
  expect has_bob_as(dimension, bob_from("07-20"))
  expect dimension.key_on("bob", day("07-20")) == key(3)
  expect dimension.key_on("bob", day("07-19")) is none

  dimension.add_fact(fact(602, "07-20", 3))
  expect dimension.facts_of("bob") == [fact(601, "08-20", 3), fact(602, "07-20", 3)]
}

test "a date that any version covers changes nothing, even if that version is closed" {
  var dimension = customers()
  (natural_key, date) =
    each(("bob", "08-01"), ("bob", "09-05"), ("ann", "07-04"), ("ann", "01-01"), ("ann", "05-31"))
  expect dimension.start_earlier(natural_key, day(date)) == Outcome {} and is_untouched(dimension)
}

test "a member can start earlier more than once, but never later" {
  var dimension = customers()
  _ = dimension.start_earlier("bob", day("07-20"))
  for date in ["07-20", "07-25"] {
    expect dimension.start_earlier("bob", day(date)) == Outcome {}
    expect has_bob_as(dimension, bob_from("07-20"))
  }

  leap_day = Date { year: 2024, month: 2, day: 29 }
  bob = Row { ..bob_from("07-20"), valid_from: leap_day }
  expect dimension.start_earlier("bob", leap_day) == Outcome { rewritten: [bob] }
  expect has_bob_as(dimension, bob)
}

test "an unknown natural key can't start earlier" {
  var dimension = customers()
  expect dimension.start_earlier("cy", day("07-20")) fails :unknown_natural_key
  expect is_untouched(dimension)
}

test "a closed first version can't start earlier" {
  var dimension = customers()
  new_years_eve = Date { year: 2025, month: 12, day: 31 }
  expect dimension.start_earlier("ann", new_years_eve) fails :first_version_closed(key(1))
  expect is_untouched(dimension)

  _ = dimension.apply(move_bob("09-01", "South"))
  expect dimension.start_earlier("bob", day("07-20")) fails :first_version_closed(key(3))
}

test "a change in the added days cuts the version, and one before them is refused" {
  var dimension = customers()
  _ = dimension.start_earlier("bob", day("07-20"))
  dimension.add_fact(fact(602, "07-20", 3))
  expect dimension.apply(move_bob("07-19", "South")) fails :before_first_version(day("07-20"))
  expect dimension.apply(move_bob("07-25", "South")) == Outcome {
    rewritten: [row("bob", 3, "07-20", "07-25", "North")],
    new_rows: [changing(row("bob", 4, "07-25", none, "South"), ["region"])],
    reassigned: [moved(601, 3, 4)],
  }
}

test "a change on the old first day moves back with its version" {
  var dimension = customers()
  _ = dimension.apply(move_bob("08-01", "West"))
  bob = changing(row("bob", 3, "07-20", none, "West"), ["region"])
  expect dimension.start_earlier("bob", day("07-20")) == Outcome { rewritten: [bob] }
  expect dimension.apply(move_bob("07-25", "South")).new_rows
    == [changing(row("bob", 4, "07-25", none, "South"), ["region"])]
}

fn too_early(first_day: Str) -> List<Fault> {
  [Fault { place: 0, reason: :before_first_version(day(first_day)) }]
}

test "an extract goes by the new first day" {
  var dimension = customers()
  north = record("bob", "07-22", [("region", "North")])
  expect dimension.apply_extract([north]) fails :at_fault(too_early("08-01"))

  _ = dimension.start_earlier("bob", day("07-20"))
  expect dimension.apply_extract([north]) == Outcome {}

  earlier = record("bob", "07-19", [("region", "North")])
  expect dimension.apply_extract([earlier]) fails :at_fault(too_early("07-20"))
}

test "a member can start earlier when no keys are left" {
  var dimension = customers(next_key: Int.max_value())
  expect dimension.start_earlier("bob", day("07-20")) == Outcome { rewritten: [bob_from("07-20")] }
  expect has_bob_as(dimension, bob_from("07-20"), next_key: Int.max_value())
}
