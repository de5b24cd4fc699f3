// A call's work mustn't depend on the versions before its dates, or on the facts of a version that
// it doesn't cut. The bytes that it allocates stand in for its time, since they never vary.

import sim
import splitter { Change, Dimension, Fact, FactId, Record, Row }
import time { Date }
import ./helpers { day, first_of, key, version }

type Month = Int where 1 <= it <= 9
type Region = east | west | north

// Each has permission, so it can do all that a plain one can.
type Call = change(Month, Region) | extract(List<(Month, Region)>) | sale(Month)

fn record_of(month: Month, region: Region) -> Record {
  Record {
    natural_key: "ann",
    date: first_of(month),
    values: Map.of_pairs([("region", region.name)]),
  }
}

// Ann has `count` one-day versions before 2026, with a fact each. She has as many facts in May,
// whose version a call may rewrite but can't cut.
fn ann_with(count: Size) -> Dimension {
  var rows: List<Row> = [
    version("ann", 1, "01-01", "05-01", "east", "basic"),
    version("ann", 2, "05-01", "06-01", "east", "gold"),
    version("ann", 3, "06-01", none, "west", "gold"),
  ]

  new_year = day("01-01").day_number()
  for back in 1..=count {
    valid_from = Date.from_day_number(new_year - back)
    valid_to = Date.from_day_number(new_year - back + 1)
    rows.push(Row { ..rows[0], key: key(-back), valid_from, valid_to })
  }

  var dimension = Dimension.load(rows, next_key: key(4))
  for number, row in rows[3..] {
    dimension.add_fact(Fact { id: FactId(-2 * number - 1), date: row.valid_from, key: row.key })
    dimension.add_fact(Fact { id: FactId(-2 * number - 2), date: day("05-15"), key: key(2) })
  }

  dimension
}

// Returns the bytes that the changes and extracts allocate.
fn work_of(calls: [Call], edit dimension: Dimension) -> Int {
  var bytes = 0
  for number, call in calls {
    match call {
      :change(month, region) => {
        Record { natural_key, date, values } = record_of(month, region)
        bytes += sim.bytes_allocated(() => {
          _ = dimension.apply_splitting_closed(Change { natural_key, date, values })
        })
      }
      :extract(lines) => {
        records = lines.map(((month, region)) => record_of(month, region))
        bytes += sim.bytes_allocated(() => {
          _ = dimension.apply_extract_splitting_closed(records)
        })
      }
      :sale(month) => {
        found = dimension.key_on("ann", first_of(month)) else panic("a version covers the date")
        dimension.add_fact(Fact { id: FactId(number), date: first_of(month), key: found })
      }
    }
  }

  bytes
}

test "a call does no more work for a member that has more versions and facts" (calls: List<Call>) {
  // Both counts are just over a power of two, so that no list has to grow in one and not the other.
  var small = ann_with(70), large = ann_with(280)
  expect work_of(calls, edit large) <= work_of(calls, edit small)
}
