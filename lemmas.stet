// What each step of a load or a change does to a list of versions, and proofs that the steps add up
// to the rules. None of this is compiled.

import time { Date }
import ./rows { Change, Outcome, Row, SurrogateKey }
import ./rules {
  all_belong_to, all_fit, covers, fills_in_changed, fits_among, has_distinct_keys,
  has_two_versions_on, is_carried, is_in_date_order, is_marked, is_named, is_true_on, is_unbroken,
  keeps_closed_versions, keeps_days_before, keeps_versions, lists, lists_rows_once, reports_rows,
  rows_of, takes_effect,
}

pub proof fn unbroken_rows_never_overlap(rows: [Row]) {
  require is_unbroken(rows)
  claim every j in 0..rows.size {
    every i in 0..j {
      rows[i].valid_to is some(end) and rows[i].valid_from < end <= rows[j].valid_from
    }
  }

  claim every date: Date { not has_two_versions_on(rows, date) }
}

pub proof fn every_day_is_covered_from_the_first(rows: [Row], date: Date) {
  require is_unbroken(rows)
  claim covers(rows, date) == (rows[0].valid_from <= date)

  if rows.size > 1 { every_day_is_covered_from_the_first(rows[1..], date) }
}

// A change in the open version comes after every closed one, so it leaves those alone.
pub proof fn closed_versions_are_past(date: Date, before: [Row], after: [Row]) {
  require is_unbroken(before) and keeps_days_before(date, before, after)
  require any row in before { is_true_on(row, date) and row.valid_to is none }
  claim keeps_closed_versions(before, after)

  unbroken_rows_never_overlap(before)
}

// Only rows of one natural key bear on each other, so `load` can check each group by itself.
pub proof fn group_fits(natural_key: Text, rows: [Row]) {
  claim every row in rows_of(natural_key, rows) {
    row.natural_key == natural_key
      and fits_among(row, rows_of(natural_key, rows)) == fits_among(row, rows)
  }

  claim if all_fit(rows) { all_fit(rows_of(natural_key, rows)) }
}

pub proof fn groups_fit(rows: [Row]) {
  require every row in rows { all_fit(rows_of(row.natural_key, rows)) }
  claim all_fit(rows)
}

pub proof fn order_makes_no_difference(a: [Row], b: [Row]) {
  require is_permutation(a, b)
  claim all_fit(a) == all_fit(b)
}

// Once a group is sorted, comparing each row with the next is as good as comparing every two.
pub proof fn sorted_rows_fit_if_unbroken(rows: [Row]) {
  require rows.size > 0 and has_distinct_keys(rows)
  require every row in rows { row.natural_key == rows[0].natural_key }
  require every j in 0..rows.size {
    every i in 0..j { rows[i].valid_from <= rows[j].valid_from }
  }

  claim all_fit(rows) == is_unbroken(rows)

  prove if is_unbroken(rows) { all_fit(rows) } by { unbroken_rows_never_overlap(rows) }
}

// The values have been carried to the versions between `first` and `end`, and no others.
pub spec fn is_carried_until(
  end: Int,
  values: Map<Text, Text?>,
  first: Int,
  before: [Row],
  after: [Row],
  altered: [Row],
) -> Bool {
  after.size == before.size
    and (every i in 0..before.size {
      if first < i < end {
        after[i].has_place_of(before[i])
          and is_carried(values, before, first, i, after[i])
          and is_marked(values, before, first, i, after[i])
          and (identical(after[i], before[i]) or lists(altered, after[i]))
      } else {
        identical(after[i], before[i])
      }
    })
    and is_in_date_order(altered)
    and every row in altered {
      any i in 0..after.size {
        first < i < end and identical(after[i], row) and not identical(before[i], row)
      }
    }
}

pub spec fn is_revised(position: Int, revised: Row, before: [Row], after: [Row]) -> Bool {
  after.size == before.size and every i in 0..before.size {
    identical(after[i], if i == position { revised } else { before[i] })
  }
}

pub spec fn is_cut(position: Int, later_part: Row, before: [Row], after: [Row]) -> Bool {
  0 <= position < before.size
    and after.size == before.size + 1
    and (every i in 0..position { identical(after[i], before[i]) })
    and identical(after[position], Row { ..before[position], valid_to: later_part.valid_from })
    and identical(after[position + 1], later_part)
    and every i in position + 1..before.size { identical(after[i + 1], before[i]) }
}

// The only key that can be new is `key`, and then only if a version was added.
pub spec fn adds_only(
  key: SurrogateKey,
  is_added: Bool,
  outcome: Outcome,
  before: [Row],
  after: [Row],
) -> Bool {
  outcome.new_rows.size == Int(is_added)
    and (every row in outcome.new_rows { row.key == key })
    and every row in after {
      (is_added and row.key == key) or any was in before { was.key == row.key }
    }
}

pub proof fn rewriting_applies_the_change(
  change: Change,
  position: Int,
  before: [Row],
  middle: [Row],
  after: [Row],
  carried: [Row],
  outcome: Outcome,
) {
  require is_unbroken(before) and all_belong_to(change.natural_key, before)
  require 0 <= position < before.size
  require before[position].valid_from == change.date
  require is_carried_until(before.size, change.values, position, before, middle, carried)
  require after.size == before.size and is_revised(position, after[position], middle, after)
  require after[position].has_place_of(before[position])
  require is_carried(change.values, before, position, position, after[position])
  require is_named(change, before[position], after[position])
  require identical(outcome.rewritten, [after[position]] + carried) and outcome.new_rows.size == 0
  claim keeps_versions(before, after)
  claim all_belong_to(change.natural_key, after)
  claim all_belong_to(change.natural_key, outcome.rewritten)
  claim keeps_days_before(change.date, before, after)
  claim takes_effect(change, before, after)
  claim fills_in_changed(change, before, after)
  claim reports_rows(outcome, before, after)
  claim every key: SurrogateKey { adds_only(key, false, outcome, before, after) }

  unbroken_rows_never_overlap(before)
}

pub proof fn cutting_applies_the_change(
  change: Change,
  position: Int,
  before: [Row],
  middle: [Row],
  after: [Row],
  carried: [Row],
  outcome: Outcome,
) {
  require is_unbroken(before) and all_belong_to(change.natural_key, before)
  require 0 <= position < before.size
  require is_true_on(before[position], change.date) and before[position].valid_from < change.date
  require is_carried_until(before.size, change.values, position, before, middle, carried)
  require after.size == before.size + 1 and is_cut(position, after[position + 1], middle, after)
  require after[position + 1].natural_key == before[position].natural_key
  require after[position + 1].valid_from == change.date
  require after[position + 1].valid_to == before[position].valid_to
  require is_carried(change.values, before, position, position, after[position + 1])
  require is_named(change, before[position], after[position + 1])
  require identical(outcome.rewritten, [after[position]] + carried)
  require identical(outcome.new_rows, [after[position + 1]])
  claim keeps_versions(before, after)
  claim all_belong_to(change.natural_key, after)
  claim all_belong_to(change.natural_key, outcome.rewritten)
  claim keeps_days_before(change.date, before, after)
  claim takes_effect(change, before, after)
  claim fills_in_changed(change, before, after)
  claim reports_rows(outcome, before, after)
  claim adds_only(after[position + 1].key, true, outcome, before, after)

  unbroken_rows_never_overlap(before)
  prove every i in position + 2..after.size { identical(after[i], middle[i - 1]) }
}

pub proof fn cut_stays_unbroken(position: Int, later_part: Row, before: [Row], after: [Row]) {
  require is_unbroken(before) and has_distinct_keys(before)
  require is_cut(position, later_part, before, after)
  require before[position].valid_from < later_part.valid_from
  require is_true_on(before[position], later_part.valid_from)
  require before[position].valid_to == later_part.valid_to
  require every row in before { row.key != later_part.key }
  claim is_unbroken(after) and has_distinct_keys(after)

  prove every i in position + 2..after.size { identical(after[i], before[i - 1]) }
}

pub proof fn rows_are_listed_once(
  change: Change,
  position: Int,
  before: [Row],
  middle: [Row],
  carried: [Row],
  outcome: Outcome,
) {
  require is_unbroken(before) and has_distinct_keys(before) and 0 <= position < before.size
  require is_true_on(before[position], change.date)
  require is_carried_until(before.size, change.values, position, before, middle, carried)
  require outcome.rewritten.size > 0 and identical(outcome.rewritten[1..], carried)
  require outcome.rewritten[0].key == before[position].key
  require outcome.rewritten[0].valid_from == before[position].valid_from
  require outcome.new_rows.size <= 1
  require every row in outcome.new_rows {
    every was in before { was.key != row.key }
  }

  claim lists_rows_once(outcome, change.date, before)

  unbroken_rows_never_overlap(before)
  prove every row in carried { not lists(before, row) }
  prove every row in carried {
    any i in position + 1..before.size { row.has_place_of(before[i]) }
  }

  prove is_in_date_order(outcome.rewritten)
  prove has_distinct_keys(outcome.rewritten)
}
