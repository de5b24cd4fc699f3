import ./tests/helpers { record }

test "repeats count as one at the last place, and each attribute's last value wins" {
  records = [
    record("ann", "07-01", [("region", "West"), ("tier", "gold"), ("phone", "555")]),
    record("bob", "07-01", [("region", "North")]),
    record("ann", "07-02", [("region", "South")]),
    record("ann", "07-01", [("region", "East"), ("phone", none)]),
    record("ann", "07-01", []),
  ]

  merged = record("ann", "07-01", [("region", "East"), ("tier", "gold"), ("phone", none)])
  expect merge_repeats(records) == [
    Entry { place: 4, record: merged },
    Entry { place: 1, record: records[1] },
    Entry { place: 2, record: records[2] },
  ]
}
