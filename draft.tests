import ./tests/helpers { ann_rows, changing, key, record, version }

// New versions get the keys from 10 on.
fn drafted(original: List<Row>, records: [Record]) -> List<Row> {
  var draft = Draft.new(start: 0, original), next_key = 10
  for next in records {
    if draft.add(next, key(next_key)) { next_key += 1 }
  }

  draft.finish()
  draft.rows
}

test "records that match do nothing, and NULL matches a missing attribute" {
  records = [
    record("ann", "01-01", [("region", "East"), ("phone", none)]),
    record("ann", "08-01", [("region", "West"), ("tier", "gold")]),
  ]

  expect drafted(ann_rows(), records) == ann_rows()
}

test "just the differences are applied, and each is carried up to that attribute's next change" {
  records = [record("ann", "03-10", [("region", "North"), ("tier", "basic")])]
  expect drafted(ann_rows(), records) == [
    version("ann", 1, "01-01", "03-10", "East", "basic"),
    changing(version("ann", 10, "03-10", "04-01", "North", "basic"), ["region"]),
    version("ann", 2, "04-01", "07-01", "North", "gold"),
    ann_rows()[2],
  ]
}

test "a record is compared with what earlier records have carried up to it" {
  records = [
    record("ann", "03-10", [("region", "North")]),
    record("ann", "04-01", [("region", "East")]),
    record("ann", "05-01", [("region", "East")]),
  ]

  expect drafted(ann_rows(), records)[2..] == [changing(ann_rows()[1], ["region"]), ann_rows()[2]]
}

test "a later change is marked if any value that's carried up to it would have hidden it" {
  records = [
    record("ann", "05-01", [("region", "West")]),
    record("ann", "06-01", [("region", "North")]),
  ]

  expect drafted(ann_rows(), records).last() == changing(ann_rows()[2], ["region"])
}

test "a new member starts with its earliest record" {
  records = [
    record("ann", "02-01", [("region", "East"), ("tier", "basic"), ("phone", none)]),
    record("ann", "03-01", [("region", "West"), ("tier", "basic")]),
  ]

  expect drafted([], records) == [
    version("ann", 10, "02-01", "03-01", "East", "basic"),
    changing(version("ann", 11, "03-01", none, "West", "basic"), ["region"]),
  ]
}
