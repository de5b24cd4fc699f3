import splitter { Dimension, Fact, Fault, Outcome, Record, Row }
import ./helpers { change, changing, day, fact, key, loaded, moved, record, version }

fn old_rows() -> List<Row> {
  [
    version("ann", 1, "01-01", "06-01", "East", "basic"),
    version("ann", 2, "06-01", none, "East", "gold"),
  ]
}

fn old_facts() -> List<Fact> {
  [fact(501, "03-20", 1), fact(502, "07-04", 2), fact(503, "09-09", 2)]
}

// Ann has been in the East all year, and reached the gold tier in June.
fn customers(next_key: Int = 3) -> Dimension { loaded(old_rows(), key(next_key), old_facts()) }

fn is_untouched(dimension: Dimension, next_key: Int = 3) -> Bool {
  dimension.versions_of("ann") == old_rows()
    and dimension.facts_of("ann") == old_facts()
    and dimension.versions_of("bob").is_empty()
    and dimension.versions_of("cy").is_empty()
    and dimension.next_key == key(next_key)
}

fn whole(date: Str, region: Str, tier: Str) -> Record {
  record("ann", date, [("region", region), ("tier", tier)])
}

fn one_night() -> List<Record> {
  [
    whole("09-01", "West", "platinum"),
    record("bob", "08-01", [("region", "North")]),
    whole("07-01", "West", "gold"),
  ]
}

test "an empty extract gives an empty outcome" {
  var dimension = customers()
  expect dimension.apply_extract([]) == Outcome {} and is_untouched(dimension)
}

test "records that match change nothing, and don't stop a correction" {
  var dimension = customers()
  same = record("ann", "06-01", [("region", "East"), ("tier", "gold"), ("phone", none)])
  nightly = day("06-01").through(day("12-31")).map(date => Record { ..same, date })
  expect dimension.apply_extract(nightly + [whole("02-01", "East", "basic")]) == Outcome {}
  expect is_untouched(dimension)

  _ = dimension.apply_splitting_closed(change("ann", "03-10", "region", "West"))
  expect dimension.versions_of("ann").last() == version("ann", 2, "06-01", none, "West", "gold")
}

test "a night's records give one net outcome, and taking them again changes nothing" {
  var dimension = customers()
  expect dimension.apply_extract(one_night()) == Outcome {
    rewritten: [version("ann", 2, "06-01", "07-01", "East", "gold")],
    new_rows: [
      changing(version("ann", 3, "07-01", "09-01", "West", "gold"), ["region"]),
      version("bob", 4, "08-01", none, "North"),
      changing(version("ann", 5, "09-01", none, "West", "platinum"), ["tier"]),
    ],
    reassigned: [moved(502, 2, 3), moved(503, 2, 5)],
  }

  expect dimension.apply_extract(one_night()) == Outcome {} and dimension.next_key == key(6)
}

test "only the attributes that differed stop a correction" {
  var dimension = customers()
  _ = dimension.apply_extract(one_night())
  _ = dimension.apply_splitting_closed(change("ann", "06-15", "tier", "silver"))
  expect dimension.versions_of("ann")[2..] == [
    changing(version("ann", 6, "06-15", "07-01", "East", "silver"), ["tier"]),
    changing(version("ann", 3, "07-01", "09-01", "West", "silver"), ["region"]),
    changing(version("ann", 5, "09-01", none, "West", "platinum"), ["tier"]),
  ]
}

test "every fault is listed, and none of the extract is taken" {
  var dimension = customers()
  records = [
    record("ann", "07-01", [("region", "West")]),
    record("ann", "03-10", [("region", "West")]),
    record("bob", "08-01", []),
    record("ann", "2025-12-01", [("region", "East")]),
    record("cy", "08-01", [("region", "North")]),
  ]

  expect dimension.apply_extract(records) fails :at_fault([
    Fault { place: 1, reason: :inside_closed_version(key(1)) },
    Fault { place: 2, reason: :no_values },
    Fault { place: 3, reason: :before_first_version(day("01-01")) },
  ])
  expect is_untouched(dimension)
}

test "a late record splits with permission, and a later one then differs from what it carried" {
  var dimension = customers()
  records = [whole("08-01", "East", "gold"), whole("03-10", "West", "basic")]
  expect dimension.apply_extract_splitting_closed(records) == Outcome {
    rewritten: [
      version("ann", 1, "01-01", "03-10", "East", "basic"),
      version("ann", 2, "06-01", "08-01", "West", "gold"),
    ],
    new_rows: [
      changing(version("ann", 3, "03-10", "06-01", "West", "basic"), ["region"]),
      changing(version("ann", 4, "08-01", none, "East", "gold"), ["region"]),
    ],
    reassigned: [moved(501, 1, 3), moved(503, 2, 4)],
  }

  expect dimension.apply_extract(records) == Outcome {}
  expect dimension.apply_extract_splitting_closed(records) == Outcome {}
}

test "a version that's altered and then put back isn't listed" {
  var dimension = customers()
  records = [record("ann", "03-10", [("region", none)]), whole("04-10", "East", "basic")]
  expect dimension.apply_extract_splitting_closed(records).rewritten
    == [version("ann", 1, "01-01", "03-10", "East", "basic")]
  expect dimension.versions_of("ann").last() == old_rows()[1]
}

test "permission doesn't excuse the other faults" {
  var dimension = customers()
  early = whole("2025-12-31", "East", "basic")
  records = [whole("03-10", "West", "basic"), early, record("ann", "02-01", [])]
  expect dimension.apply_extract_splitting_closed(records) fails :at_fault([
    Fault { place: 1, reason: :before_first_version(day("01-01")) },
    Fault { place: 2, reason: :no_values },
  ])
  expect is_untouched(dimension)
}

test "two records for one day count as one" {
  var dimension = customers()
  records = [
    record("ann", "07-01", [("region", "West"), ("tier", none)]),
    record("ann", "07-01", [("region", "East")]),
  ]

  east = version("ann", 3, "07-01", none, "East")
  expect dimension.apply_extract(records) == Outcome {
    rewritten: [version("ann", 2, "06-01", "07-01", "East", "gold")],
    new_rows: [changing(east, ["tier"])],
    reassigned: [moved(502, 2, 3), moved(503, 2, 3)],
  }
}

test "repeats are merged before they're judged, and are at fault at the last one's place" {
  var dimension = customers()
  west = whole("03-10", "West", "basic")
  expect dimension.apply_extract([west, record("bob", "08-01", []), west]) fails :at_fault([
    Fault { place: 1, reason: :no_values },
    Fault { place: 2, reason: :inside_closed_version(key(1)) },
  ])

  mended = [west, whole("03-10", "East", "basic"), record("ann", "03-10", [])]
  expect dimension.apply_extract(mended) == Outcome {}
}

test "records of one date take their keys by place, which for repeats is the last" {
  var dimension = customers()
  bob = record("bob", "08-01", [("phone", none)])
  outcome = dimension.apply_extract([bob, whole("08-01", "West", "gold"), bob])
  expect outcome.new_rows.map(row => "{row.key} {row.natural_key}") == ["3 ann", "4 bob"]
  expect outcome.new_rows[1].attributes.is_empty()
}

test "a record on a version's first day rewrites it, and needs no key" {
  next_key = each(3, Int.max_value())
  var dimension = customers(next_key)
  expect dimension.apply_extract([record("ann", "06-01", [("tier", "platinum")])]) == Outcome {
    rewritten: [changing(version("ann", 2, "06-01", none, "East", "platinum"), ["tier"])],
  }

  expect dimension.next_key == key(next_key)
}

test "an extract is refused if the keys would run out, unless a record is at fault" {
  var two_left = customers(Int.max_value() - 2), three_left = customers(Int.max_value() - 3)
  expect two_left.apply_extract(one_night()) fails :out_of_keys
  expect two_left.apply_extract(one_night() + [record("cy", "12-01", [])]) fails :at_fault([
    Fault { place: 3, reason: :no_values },
  ])
  expect is_untouched(two_left, Int.max_value() - 2)

  expect three_left.apply_extract(one_night()).new_rows.size == 3
  expect three_left.next_key == key(Int.max_value())
}
