import splitter { Dimension, Fault, Outcome, Row }
import ./helpers {
  change, changing, day, east_then_west, fact, key, loaded, moved, record, tables_of, version,
}

fn bob_from(date: Str) -> Row { version("bob", 3, date, none, "North") }

// Ann's first version is closed, and Bob's is open.
fn customers(next_key: Int = 4) -> Dimension {
  sales = [fact(501, "03-20", 1), fact(601, "08-20", 3)]
  loaded(east_then_west() + [bob_from("08-01")], key(next_key), sales)
}

// Bob has just this version, and all else is as `customers` made it.
fn has_bob_as(dimension: Dimension, bob: Row, next_key: Int = 4) -> Bool {
  dimension.versions_of("bob") == [bob]
    and dimension.facts_of("bob") == [fact(601, "08-20", 3)]
    and dimension.versions_of("ann") == east_then_west()
    and dimension.facts_of("ann") == [fact(501, "03-20", 1)]
    and dimension.versions_of("cy").is_empty()
    and dimension.next_key == key(next_key)
}

fn is_untouched(dimension: Dimension) -> Bool { has_bob_as(dimension, bob_from("08-01")) }

test "an early sale can be added once its member starts earlier" {
  var dimension = customers()
  expect dimension.key_on("bob", day("07-20")) is none
  expect dimension.start_earlier("bob", day("07-20")) == Outcome { rewritten: [bob_from("07-20")] }
  expect has_bob_as(dimension, bob_from("07-20"))
  expect dimension.key_on("bob", day("07-20")) == key(3)
  expect dimension.key_on("bob", day("07-19")) is none

  dimension.add_fact(fact(602, "07-20", 3))
  expect dimension.facts_of("bob") == [fact(601, "08-20", 3), fact(602, "07-20", 3)]
}

test "a date that any version covers changes nothing, even if that version is closed" {
  var dimension = customers()
  (natural_key, date) =
    each(("bob", "08-01"), ("bob", "09-05"), ("ann", "07-04"), ("ann", "01-01"), ("ann", "05-31"))
  expect dimension.start_earlier(natural_key, day(date)) == Outcome {} and is_untouched(dimension)
}

test "a member can start earlier more than once, but never later" {
  var dimension = customers()
  _ = dimension.start_earlier("bob", day("07-20"))
  for date in ["07-20", "07-25"] {
    expect dimension.start_earlier("bob", day(date)) == Outcome {}
    expect has_bob_as(dimension, bob_from("07-20"))
  }

  leap_day = "2024-02-29"
  bob = bob_from(leap_day)
  expect dimension.start_earlier("bob", day(leap_day)) == Outcome { rewritten: [bob] }
  expect has_bob_as(dimension, bob)
}

test "an unknown natural key can't start earlier" {
  var dimension = customers()
  expect dimension.start_earlier("cy", day("07-20")) fails :unknown_natural_key
  expect is_untouched(dimension)
}

test "a change in the added days cuts the version, and one before them is refused" {
  var dimension = customers()
  _ = dimension.start_earlier("bob", day("07-20"))
  dimension.add_fact(fact(602, "07-20", 3))
  early = change("bob", "07-19", "region", "South")
  expect dimension.apply(early) fails :before_first_version(day("07-20"))
  expect dimension.apply(change("bob", "07-25", "region", "South")) == Outcome {
    rewritten: [version("bob", 3, "07-20", "07-25", "North")],
    new_rows: [changing(version("bob", 4, "07-25", none, "South"), ["region"])],
    reassigned: [moved(601, 3, 4)],
  }
}

fn too_early(first_day: Str) -> List<Fault> {
  [Fault { place: 0, reason: :before_first_version(day(first_day)) }]
}

test "an extract goes by the new first day" {
  var dimension = customers()
  north = record("bob", "07-22", [("region", "North")])
  expect dimension.apply_extract([north]) fails :at_fault(too_early("08-01"))

  _ = dimension.start_earlier("bob", day("07-20"))
  expect dimension.apply_extract([north]) == Outcome {}

  earlier = record("bob", "07-19", [("region", "North")])
  expect dimension.apply_extract([earlier]) fails :at_fault(too_early("07-20"))
}

test "a change on the old first day stays there, and stops an older record or correction" {
  var dimension = customers()
  _ = dimension.apply(change("bob", "08-01", "region", "West"))
  west = changing(version("bob", 3, "08-01", none, "West"), ["region"])
  front = version("bob", 4, "07-20", "08-01", "West")
  expect dimension.start_earlier("bob", day("07-20")) == Outcome { new_rows: [front] }
  expect dimension.versions_of("bob") == [front, west] and dimension.next_key == key(5)
  if each(false, true) { dimension = tables_of(dimension).load() }

  outcome = if each(false, true) {
    south = record("bob", "07-25", [("region", "South")])
    faults: List<Fault> = [Fault { place: 0, reason: :inside_closed_version(key(4)) }]
    expect dimension.apply_extract([south]) fails :at_fault(faults)
    dimension.apply_extract_splitting_closed([south])
  } else {
    south = change("bob", "07-25", "region", "South")
    expect dimension.apply(south) fails :inside_closed_version(key(4))
    dimension.apply_splitting_closed(south)
  }

  expect outcome == Outcome {
    rewritten: [version("bob", 4, "07-20", "07-25", "West")],
    new_rows: [changing(version("bob", 5, "07-25", "08-01", "South"), ["region"])],
  }

  expect dimension.versions_of("bob") == outcome.rewritten + outcome.new_rows + [west]
  expect dimension.facts_of("bob") == [fact(601, "08-20", 3)]
}

test "a closed first version stays as it is, and a new one goes in front" {
  var dimension = customers()
  front = version("ann", 4, "2025-12-20", "01-01", "East")
  expect dimension.start_earlier("ann", day("2025-12-20")) == Outcome { new_rows: [front] }
  expect dimension.versions_of("ann") == [front] + east_then_west() and dimension.next_key == key(5)
  expect dimension.facts_of("ann") == [fact(501, "03-20", 1)]
  expect dimension.key_on("ann", day("2025-12-20")) == key(4)
  dimension.add_fact(fact(502, "2025-12-20", 4))

  for covered in ["2025-12-20", "2025-12-25"] {
    expect dimension.start_earlier("ann", day(covered)) == Outcome {}
  }

  expect dimension.start_earlier("ann", day("2025-12-01"))
    == Outcome { new_rows: [version("ann", 5, "2025-12-01", "2025-12-20", "East")] }
}

test "a correction in the added days is carried past the values that a member was first given" {
  var dimension = customers()
  _ = dimension.start_earlier("ann", day("2025-12-20"))
  dimension.add_fact(fact(502, "2025-12-28", 4))
  north = change("ann", "2025-12-25", "region", "North")
  expect dimension.apply_splitting_closed(north) == Outcome {
    rewritten: [
      version("ann", 4, "2025-12-20", "2025-12-25", "East"),
      version("ann", 1, "01-01", "06-01", "North"),
    ],
    new_rows: [changing(version("ann", 5, "2025-12-25", "01-01", "North"), ["region"])],
    reassigned: [moved(502, 4, 5)],
  }

  expect dimension.versions_of("ann").last() == east_then_west()[1]
}

test "a member that an extract brought in with two versions can take an early sale" {
  var dimension = customers()
  records = [
    record("cy", "08-01", [("region", "North")]),
    record("cy", "08-02", [("region", "South")]),
  ]
  expect dimension.apply_extract(records).new_rows.map(added => added.key) == [key(4), key(5)]
  expect dimension.start_earlier("cy", day("07-20"))
    == Outcome { new_rows: [version("cy", 6, "07-20", "08-01", "North")] }
  dimension.add_fact(fact(701, "07-20", 6))
  expect dimension.facts_of("cy") == [fact(701, "07-20", 6)]
}

test "when no keys are left, only a start that needs a new version is refused" {
  var dimension = customers(next_key: Int.max_value())
  expect dimension.start_earlier("ann", day("2025-12-20")) fails :out_of_keys
  expect dimension.start_earlier("ann", day("03-01")) == Outcome {}
  expect has_bob_as(dimension, bob_from("08-01"), next_key: Int.max_value())
  expect dimension.start_earlier("bob", day("07-20")) == Outcome { rewritten: [bob_from("07-20")] }
  expect has_bob_as(dimension, bob_from("07-20"), next_key: Int.max_value())
}

test "the last key can go to a version in front" {
  var dimension = customers(next_key: Int.max_value() - 1)
  expect dimension.start_earlier("ann", day("2025-12-20"))
    == Outcome { new_rows: [version("ann", Int.max_value() - 1, "2025-12-20", "01-01", "East")] }
  expect dimension.start_earlier("ann", day("2025-12-19")) fails :out_of_keys
}
