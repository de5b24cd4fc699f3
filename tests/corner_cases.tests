// Answers that could easily change by accident. Each test starts from `east_then_west`.

import splitter { Change, Dimension, FactId, Outcome, Row }
import ./helpers {
  change, changing, day, east_then_west, fact, key, loaded, moved, record, tables_of, version,
}

fn customers() -> Dimension { loaded(east_then_west(), key(3)) }

fn with_attribute(row: Row, name: Str, value: Str) -> Row {
  var extended = copy row
  extended.attributes[name] = value
  extended
}

test "a closed version's own value is a change that needs permission, but a record that matches" {
  var dimension = customers()
  east = change("ann", "03-10", "region", "East")
  expect dimension.apply(east) fails :inside_closed_version(key(1))
  expect dimension.apply_extract([record("ann", "03-10", [("region", "East")])]) == Outcome {}
  expect dimension.apply_splitting_closed(east) == Outcome {
    rewritten: [version("ann", 1, "01-01", "03-10", "East")],
    new_rows: [changing(version("ann", 3, "03-10", "06-01", "East"), ["region"])],
  }
}

test "after a change in the future, an earlier one needs permission and stops short of it" {
  var dimension = customers()
  north = changing(version("ann", 3, "2062-01-01", none, "North"), ["region"])
  expect dimension.apply(change("ann", "2062-01-01", "region", "North")).new_rows == [north]

  south = change("ann", "09-01", "region", "South")
  expect dimension.apply(south) fails :inside_closed_version(key(2))
  expect dimension.apply_splitting_closed(south) == Outcome {
    rewritten: [version("ann", 2, "06-01", "09-01", "West")],
    new_rows: [changing(version("ann", 4, "09-01", "2062-01-01", "South"), ["region"])],
  }

  expect dimension.versions_of("ann").last() == north
}

test "case and spaces count in natural keys, attribute names and values" {
  var dimension = customers()
  records = [
    record("Ann", "07-01", [("region", "West")]),
    record("ann", "07-01", [("region", "West ")]),
    record("ann", "08-01", [("Region", "West ")]),
  ]

  with_both = with_attribute(version("ann", 5, "08-01", none, "West "), "Region", "West ")
  expect dimension.apply_extract(records) == Outcome {
    rewritten: [version("ann", 2, "06-01", "07-01", "West")],
    new_rows: [
      version("Ann", 3, "07-01", none, "West"),
      changing(version("ann", 4, "07-01", "08-01", "West "), ["region"]),
      changing(with_both, ["Region"]),
    ],
  }
}

test "empty text isn't NULL" {
  var dimension = customers()
  blank = changing(with_attribute(version("ann", 3, "07-01", none, "West"), "phone", ""), ["phone"])
  expect dimension.apply_extract([record("ann", "07-01", [("phone", "")])]).new_rows == [blank]
  expect dimension.apply_extract([record("ann", "08-01", [("phone", none)])]) == Outcome {
    rewritten: [Row { ..blank, valid_to: day("08-01") }],
    new_rows: [changing(version("ann", 4, "08-01", none, "West"), ["phone"])],
  }
}

test "a call that's wrong in two ways is refused for the one that's checked first" {
  var dimension = loaded(east_then_west(), key(Int.max_value()), [fact(501, "03-20", 1)])
  before = tables_of(dimension)
  empty = Change { natural_key: "cy", date: day("03-10"), values: Map() }
  expect dimension.apply(empty) fails :no_values

  north = change("ann", "03-10", "region", "North")
  expect dimension.apply(north) fails :inside_closed_version(key(1))
  expect dimension.apply_splitting_closed(north) fails :out_of_keys
  expect dimension.add_member("ann", day("03-10"), Map()) fails :natural_key_exists
  expect dimension.start_earlier("cy", day("03-10")) fails :unknown_natural_key
  expect dimension.add_fact(fact(501, "03-20", 9)) fails :duplicate_id(FactId(501))
  expect tables_of(dimension) == before
}

test "an extract that cuts two versions lists its moves by date, and then as the facts were added" {
  sales = [
    fact(504, "09-09", 2),
    fact(503, "04-20", 1),
    fact(502, "09-09", 2),
    fact(501, "03-09", 1),
  ]
  var dimension = loaded(east_then_west(), key(3), sales)
  records = [
    record("ann", "08-01", [("region", "South")]),
    record("ann", "03-10", [("region", "North")]),
  ]

  expect dimension.apply_extract_splitting_closed(records) == Outcome {
    rewritten: [
      version("ann", 1, "01-01", "03-10", "East"),
      version("ann", 2, "06-01", "08-01", "West"),
    ],
    new_rows: [
      changing(version("ann", 3, "03-10", "06-01", "North"), ["region"]),
      changing(version("ann", 4, "08-01", none, "South"), ["region"]),
    ],
    reassigned: [moved(503, 1, 3), moved(504, 2, 4), moved(502, 2, 4)],
  }
}

test "a record on the first day of a version in front is a change, and stops an older one" {
  var dimension = customers()
  expect dimension.start_earlier("ann", day("2025-12-20")).new_rows
    == [version("ann", 3, "2025-12-20", "01-01", "East")]

  gold: List<Row> = [
    changing(version("ann", 3, "2025-12-20", "01-01", "East", "gold"), ["tier"]),
    version("ann", 1, "01-01", "06-01", "East", "gold"),
    version("ann", 2, "06-01", none, "West", "gold"),
  ]

  promotion = record("ann", "2025-12-20", [("tier", "gold")])
  expect dimension.apply_extract_splitting_closed([promotion]) == Outcome { rewritten: gold }
  expect dimension.start_earlier("ann", day("2025-12-01"))
    == Outcome { new_rows: [version("ann", 4, "2025-12-01", "2025-12-20", "East", "gold")] }

  silver = version("ann", 5, "2025-12-10", "2025-12-20", "East", "silver")
  expect dimension.apply_splitting_closed(change("ann", "2025-12-10", "tier", "silver"))
    == Outcome {
      rewritten: [version("ann", 4, "2025-12-01", "2025-12-10", "East", "gold")],
      new_rows: [changing(silver, ["tier"])],
    }

  expect dimension.versions_of("ann")[2..] == gold
}
