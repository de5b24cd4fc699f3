// Makes a History from rows, which has no facts yet.

part of history

pub fn History.new(first: Row) -> History {
  require not first.is_closed()
  claim identical(result.rows(), [first]) and result.facts().is_empty()

  var versions = IdMap<Row>.new()
  id = versions.add(first)
  History { versions, order: [id] }
}

// Takes the rows of one natural key, in any order.
pub fn History.of(take rows: List<Row>) -> History fails BadRows {
  require rows.size > 0
  proved require rules.has_distinct_keys(rows)
  proved require every row in rows { row.natural_key == rows[0].natural_key }
  claim succeeds == rules.all_fit(old rows)
  claim if succeeds {
    is_permutation(result.rows(), old rows) and result.facts().is_empty()
  }

  rows.sort_by(row => row.valid_from)
  proof lemmas.order_makes_no_difference(rows, old rows)
  proof lemmas.sorted_rows_fit_if_unbroken(rows)
  check_unbroken(rows)
  History.of_unbroken(rows)
}

// Takes the rows of one natural key, from the earliest to the latest.
pub fn History.of_unbroken(rows: [Row]) -> History {
  proved require rules.is_unbroken(rows) and rules.has_distinct_keys(rows)
  claim identical(result.rows(), rows) and result.facts().is_empty()

  var versions = IdMap<Row>.new(), order = List<Id<Row>>()
  for at, row in rows {
    invariant order.size == at
    invariant every i in 0..at { identical(versions.get(order[i]), some(rows[i])) }

    order.push(versions.add(row))
  }

  prove identical(order.map(id => versions.at(id)), rows)
  History { versions, order }
}

fn check_unbroken(rows: [Row]) fails BadRows {
  require rows.size > 0
  claim succeeds == rules.is_unbroken(rows)

  for at, row in rows {
    if row.valid_to is some(end) and end <= row.valid_from { fail :covers_no_days(row.key) }
    if at == 0 { continue }

    earlier = rows[at - 1]
    end = earlier.valid_to else fail :overlap(earlier.key, row.key)
    if end > row.valid_from { fail :overlap(earlier.key, row.key) }
    if end < row.valid_from { fail :gap(earlier.key, row.key) }
  }

  last = rows[rows.size - 1]
  if last.is_closed() { fail :no_open_version(last.key) }
}
