// The versions of one natural key.

import idmap { Id, IdMap }
import ./rows { BadRows, Row }

pub type History {
  versions: IdMap<Row>,
  // The versions from the earliest to the latest. A split moves a version's position, but not its
  // id.
  order: List<Id<Row>>,
}
  claim every id in @order { @versions.has(id) }
  claim is_unbroken(@order.map(id => @versions.at(id)))

// Each version has at least one day and ends where the next begins, and only the last is open.
pub spec fn is_unbroken(rows: [Row]) -> Bool {
  rows.size > 0 and rows[rows.size - 1].valid_to is none and every i in 1..rows.size {
    rows[i - 1].valid_from < rows[i].valid_from and rows[i - 1].valid_to == rows[i].valid_from
  }
}

// Takes the rows of one natural key, in any order.
pub fn History.of(take rows: List<Row>) -> History fails BadRows {
  require rows.size > 0

  rows.sort_by(row => row.valid_from)
  check_unbroken(rows)

  var versions = IdMap<Row>.new(), order = List<Id<Row>>()
  for at, row in rows {
    invariant order.size == at
    invariant every i in 0..at { identical(versions.get(order[i]), some(rows[i])) }

    order.push(versions.add(row))
  }

  History { versions, order }
}

fn check_unbroken(rows: [Row]) fails BadRows {
  require rows.size > 0
  claim succeeds == is_unbroken(rows)

  for at, row in rows {
    if row.valid_to is some(end) and end <= row.valid_from { fail :covers_no_days(row.key) }
    if at == 0 { continue }

    earlier = rows[at - 1]
    end = earlier.valid_to else fail :overlap(earlier.key, row.key)
    if end > row.valid_from { fail :overlap(earlier.key, row.key) }
    if end < row.valid_from { fail :gap(earlier.key, row.key) }
  }

  last = rows[rows.size - 1]
  if last.is_closed() { fail :no_open_version(last.key) }
}

// Returns the versions from the earliest to the latest.
pub fn History.rows(self) -> List<Row> { @order.map(id => @versions.at(id)) }
