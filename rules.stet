// The terms that the claims are written in. None of this is compiled.

import time { Date }
import ./rows { Fact, Row }

// Each version has at least one day and ends where the next begins, and only the last is open.
pub spec fn is_unbroken(rows: [Row]) -> Bool {
  rows.size > 0 and rows[rows.size - 1].valid_to is none and every i in 1..rows.size {
    rows[i - 1].valid_from < rows[i].valid_from and rows[i - 1].valid_to == rows[i].valid_from
  }
}

pub spec fn is_true_on(row: Row, date: Date) -> Bool {
  match row.valid_to {
    some(end) => row.valid_from <= date < end
    none => row.valid_from <= date
  }
}

// A report that joins by date would count this day's sales twice.
pub spec fn has_two_versions_on(rows: [Row], date: Date) -> Bool {
  any j in 0..rows.size {
    any i in 0..j { is_true_on(rows[i], date) and is_true_on(rows[j], date) }
  }
}

pub spec fn points_to_its_version(fact: Fact, rows: [Row]) -> Bool {
  any row in rows { row.key == fact.key and is_true_on(row, fact.date) }
}

pub spec fn has_distinct_keys(rows: [Row]) -> Bool {
  every j in 0..rows.size {
    every i in 0..j { rows[i].key != rows[j].key }
  }
}

pub spec fn keeps_closed_versions(before: [Row], after: [Row]) -> Bool {
  every i, row in before {
    row.valid_to is none or (i < after.size and identical(after[i], row))
  }
}

// Each version that began before `date` is as it was, except that it ends by that date.
pub spec fn keeps_days_before(date: Date, before: [Row], after: [Row]) -> Bool {
  every i, row in before {
    end = if is_true_on(row, date) { some(date) } else { row.valid_to }
    row.valid_from >= date or (i < after.size and identical(after[i], Row { ..row, valid_to: end }))
  }
}

pub proof fn unbroken_rows_never_overlap(rows: [Row]) {
  require is_unbroken(rows)
  claim every j in 0..rows.size {
    every i in 0..j {
      rows[i].valid_to is some(end) and rows[i].valid_from < end <= rows[j].valid_from
    }
  }

  claim every date: Date { not has_two_versions_on(rows, date) }
}
