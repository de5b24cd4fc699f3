// The terms that the claims are written in. None of this is compiled.
//
// Some look like copies of the code, as `is_true_on` does of `Row.covers`. They mustn't call it or
// be merged with it, since one slip would then change both the code and what judges it.

import time { Date }
import ./rows { Change, Fact, FactId, Outcome, Reassignment, Record, Row, SurrogateKey }

// Each version has at least one day and ends where the next begins, and only the last is open.
pub spec fn is_unbroken(rows: [Row]) -> Bool {
  rows.size > 0 and rows[rows.size - 1].valid_to is none and every i in 1..rows.size {
    rows[i - 1].valid_from < rows[i].valid_from and rows[i - 1].valid_to == rows[i].valid_from
  }
}

pub spec fn is_true_on(row: Row, date: Date) -> Bool {
  match row.valid_to {
    some(end) => row.valid_from <= date < end
    none => row.valid_from <= date
  }
}

// A report that joins by date would count this day's sales twice.
pub spec fn has_two_versions_on(rows: [Row], date: Date) -> Bool {
  any j in 0..rows.size {
    any i in 0..j { is_true_on(rows[i], date) and is_true_on(rows[j], date) }
  }
}

pub spec fn points_to_its_version(fact: Fact, rows: [Row]) -> Bool {
  any row in rows { row.key == fact.key and is_true_on(row, fact.date) }
}

pub spec fn has_distinct_keys(rows: [Row]) -> Bool {
  every j in 0..rows.size {
    every i in 0..j { rows[i].key != rows[j].key }
  }
}

// What `load` asks of a warehouse's rows, which may be in any order.
pub spec fn are_sound(rows: [Row], next_key: SurrogateKey) -> Bool {
  has_distinct_keys(rows) and (every row in rows { row.key < next_key }) and all_fit(rows)
}

pub spec fn all_fit(rows: [Row]) -> Bool {
  every row in rows { fits_among(row, rows) }
}

// A version covers a day, and no other of its natural key begins inside it. If it's closed, one
// begins where it ends.
pub spec fn fits_among(row: Row, rows: [Row]) -> Bool {
  is_true_on(row, row.valid_from)
    and (every other in rows {
      other.natural_key != row.natural_key
        or other.key == row.key
        or not is_true_on(row, other.valid_from)
    })
    and (row.valid_to is none or any next in rows {
      next.natural_key == row.natural_key and next.valid_from == row.valid_to
    })
}

pub spec fn rows_of(natural_key: Text, rows: [Row]) -> [Row] {
  rows.filter(row => row.natural_key == natural_key)
}

pub spec fn has_distinct_ids(facts: [Fact]) -> Bool {
  every j in 0..facts.size {
    every i in 0..j { facts[i].id != facts[j].id }
  }
}

pub spec fn has_id(facts: [Fact], id: FactId) -> Bool {
  any fact in facts { fact.id == id }
}

pub spec fn keeps_closed_versions(before: [Row], after: [Row]) -> Bool {
  every row in before { row.valid_to is none or lists(after, row) }
}

// No version is dropped, or given another key or first day.
pub spec fn keeps_versions(before: [Row], after: [Row]) -> Bool {
  opaque
  every was in before {
    any row in after { row.key == was.key and row.valid_from == was.valid_from }
  }
}

// Giving this first version an earlier day would neither alter a closed one nor redate a change.
pub spec fn can_move_back(first: Row) -> Bool {
  first.valid_to is none and first.changed.is_empty()
}

// The first version begins on `date`, and nothing else is different.
pub spec fn starts_on(date: Date, before: [Row], after: [Row]) -> Bool {
  after.size == before.size and every i, was in before {
    identical(after[i], if i == 0 { Row { ..was, valid_from: date } } else { was })
  }
}

// The versions are as they were, behind a new one from `date` that has the old first one's values
// and changes nothing.
pub spec fn has_one_in_front(key: SurrogateKey, date: Date, before: [Row], after: [Row]) -> Bool {
  before.size > 0
    and is_behind_one(before, after)
    and after[0].key == key
    and after[0].valid_from == date
    and after[0].valid_to == before[0].valid_from
    and identical(after[0].attributes, before[0].attributes)
    and after[0].changed.is_empty()
}

pub spec fn is_behind_one(before: [Row], after: [Row]) -> Bool {
  after.size == before.size + 1 and every i, was in before { identical(after[i + 1], was) }
}

pub spec fn covers(rows: [Row], date: Date) -> Bool {
  any row in rows { is_true_on(row, date) }
}

pub spec fn all_belong_to(natural_key: Str, rows: [Row]) -> Bool {
  every row in rows { row.natural_key == natural_key }
}

// Each version that began before `date` is as it was, except that it ends by that date.
pub spec fn keeps_days_before(date: Date, before: [Row], after: [Row]) -> Bool {
  opaque
  every i, row in before {
    end = if is_true_on(row, date) { some(date) } else { row.valid_to }
    row.valid_from >= date or (i < after.size and identical(after[i], Row { ..row, valid_to: end }))
  }
}

// No version after `first`, up to and including `last`, changes this attribute.
pub spec fn is_steady(rows: [Row], first: Int, last: Int, name: Text) -> Bool {
  every i in 1..rows.size {
    if first < i <= last {
      not rows[i].changed.has(name)
        and rows[i].attributes.get(name) == rows[i - 1].attributes.get(name)
    }
  }
}

// `revised` is version `i` once a change to version `first` has been carried forward.
pub spec fn is_carried(
  values: Map<Text, Text?>,
  rows: [Row],
  first: Int,
  i: Int,
  revised: Row,
) -> Bool {
  0 <= i < rows.size and every name: Text {
    if values.get(name) is some(value) and is_steady(rows, first, i, name) {
      revised.attributes.get(name) == value
    } else {
      revised.attributes.get(name) == rows[i].attributes.get(name)
    }
  }
}

// `revised` is a version after `first`. It keeps its `changed`, and gains an attribute only if it's
// the next to change that, to the very value that's carried up to it.
pub spec fn is_marked(
  values: Map<Text, Text?>,
  rows: [Row],
  first: Int,
  i: Int,
  revised: Row,
) -> Bool {
  opaque
  0 <= i < rows.size and every name: Text {
    is_next = is_steady(rows, first, i - 1, name) and not is_steady(rows, first, i, name)
    revised.changed.has(name)
      == (rows[i].changed.has(name)
        or (is_next and values.get(name) is some(value) and rows[i].attributes.get(name) == value))
  }
}

// The version that begins on the change's date has the change's attributes in `changed`, along with
// any that it had if it began there already.
pub spec fn is_named(change: Change, was: Row, revised: Row) -> Bool {
  every name: Text {
    revised.changed.has(name)
      == (change.values.has(name) or (was.valid_from == change.date and was.changed.has(name)))
  }
}

// What a change does to `changed`, from its date on.
pub spec fn fills_in_changed(change: Change, before: [Row], after: [Row]) -> Bool {
  opaque
  every first, row in before {
    if is_true_on(row, change.date) {
      added = Int(row.valid_from < change.date)
      after.size == before.size + added
        and is_named(change, row, after[first + added])
        and every i in first + 1..before.size {
          is_marked(change.values, before, first, i, after[i + added])
        }
    }
  }
}

// From the change's date on, each of its values holds until that attribute's next change, and every
// other value is as it was.
pub spec fn takes_effect(change: Change, before: [Row], after: [Row]) -> Bool {
  opaque
  every first, row in before {
    if is_true_on(row, change.date) {
      added = Int(row.valid_from < change.date)
      after.size == before.size + added
        and after[first + added].valid_from == change.date
        and every i in first..before.size {
          after[i + added].valid_to == before[i].valid_to
            and is_carried(change.values, before, first, i, after[i + added])
        }
    }
  }
}

// A version begins on `date` and changes the attribute, as its values or its `changed` show.
pub spec fn changes_on(rows: [Row], date: Date, name: Text) -> Bool {
  opaque
  any i in 0..rows.size { rows[i].valid_from == date and changes_at(rows, i, name) }
}

// The values that a member was first given aren't changes.
pub spec fn changes_at(rows: [Row], i: Int, name: Text) -> Bool {
  0 <= i < rows.size
    and (rows[i].changed.has(name)
      or (i > 0 and rows[i].attributes.get(name) != rows[i - 1].attributes.get(name)))
}

// On `date` the attribute has this value, where none is NULL.
pub spec fn has_value_on(rows: [Row], date: Date, name: Text, value: Text?) -> Bool {
  opaque
  any row in rows { is_true_on(row, date) and row.attributes.get(name) == value }
}

// On every day from `date` on, the attribute has the value that it had.
pub spec fn keeps_values_from(date: Date, name: Text, before: [Row], after: [Row]) -> Bool {
  opaque
  every day: Date {
    every value: Text? {
      day < date or has_value_on(after, day, name, value) == has_value_on(before, day, name, value)
    }
  }
}

pub spec fn is_empty(outcome: Outcome) -> Bool {
  outcome.rewritten.is_empty() and outcome.new_rows.is_empty() and outcome.reassigned.is_empty()
}

// The outcome has every version that's new or different, as it now is.
pub spec fn reports_rows(outcome: Outcome, before: [Row], after: [Row]) -> Bool {
  opaque
  (every row in after {
    lists(before, row) or lists(outcome.rewritten, row) or lists(outcome.new_rows, row)
  })
    and (every row in outcome.rewritten {
      lists(after, row) and any was in before { was.key == row.key }
    })
    and every row in outcome.new_rows { lists(after, row) }
}

// The outcome rewrites the version that covered `date`, and then only later ones that are
// different, in date order. No key comes up twice.
pub spec fn lists_rows_once(outcome: Outcome, date: Date, before: [Row]) -> Bool {
  opaque
  rewritten = outcome.rewritten
  rewritten.size > 0
    and (any was in before { is_true_on(was, date) and was.key == rewritten[0].key })
    and (every row in rewritten[1..] { not lists(before, row) })
    and is_in_date_order(rewritten)
    and has_distinct_keys(rewritten + outcome.new_rows)
}

// The outcome rewrites only versions that are different, and adds only those whose keys are new.
// Each list is in date order, and has no key twice.
pub spec fn lists_net_rows(outcome: Outcome, before: [Row]) -> Bool {
  opaque
  (every row in outcome.rewritten { not before.has(row) })
    and (every row in outcome.new_rows { not has_key(before, row.key) })
    and is_in_date_order(outcome.rewritten)
    and is_in_date_order(outcome.new_rows)
    and has_distinct_keys(outcome.rewritten)
    and has_distinct_keys(outcome.new_rows)
}

// `after` equals `rows`, and a row that equals an old version is that very version, down to the
// order of its attributes.
pub spec fn are_equal_reusing_old(before: [Row], rows: [Row], after: [Row]) -> Bool {
  after.size == rows.size
    and every i in 0..rows.size { is_equal_reusing_old(before, rows[i], after[i]) }
}

pub spec fn is_equal_reusing_old(before: [Row], row: Row, stored: Row) -> Bool {
  opaque
  stored == row and every was in before { was != row or identical(stored, was) }
}

pub spec fn is_in_date_order(rows: [Row]) -> Bool {
  every j in 0..rows.size {
    every i in 0..j { rows[i].valid_from < rows[j].valid_from }
  }
}

pub spec fn lists(rows: [Row], row: Row) -> Bool {
  any listed in rows { identical(listed, row) }
}

// No fact is lost, and the list has just those whose keys are different, once each.
pub spec fn reports_facts(reassigned: [Reassignment], before: [Fact], after: [Fact]) -> Bool {
  opaque
  lists_moves(reassigned, before, after)
    and reassigned.all_distinct(move => move.fact)
    and every move in reassigned { is_made(move, before, after) }
}

// The facts are the same but for their keys, and each whose key is different is in the list.
pub spec fn lists_moves(reassigned: [Reassignment], before: [Fact], after: [Fact]) -> Bool {
  opaque
  after.size == before.size and every i, was in before {
    after[i] == Fact { ..was, key: after[i].key }
      and (after[i].key == was.key or reassigned.has(move_of(was, after[i])))
  }
}

// The move takes one of the facts from the key that it had to the different one that it has.
pub spec fn is_made(move: Reassignment, before: [Fact], after: [Fact]) -> Bool {
  opaque
  move.from != move.to
    and after.size == before.size
    and any i in 0..before.size { move == move_of(before[i], after[i]) }
}

spec fn move_of(before: Fact, after: Fact) -> Reassignment {
  Reassignment { fact: before.id, from: before.key, to: after.key }
}

// Two records of an extract count as one.
pub spec fn is_repeat(a: Record, b: Record) -> Bool {
  a.natural_key == b.natural_key and a.date == b.date
}

// A record and its repeats count at the place of the last.
pub spec fn is_last(records: [Record], place: Int) -> Bool {
  0 <= place < records.size
    and every later in place + 1..records.size { not is_repeat(records[later], records[place]) }
}

// The value that counts for an attribute on a record's date, or none if no repeat names it.
pub spec fn last_value(records: [Record], natural_key: Text, date: Date, name: Text) -> (Text?)? {
  claim (result is none) == every record in records {
    record.natural_key != natural_key or record.date != date or not record.values.has(name)
  }

  claim result is none or any record in records {
    record.natural_key == natural_key and record.date == date and record.values.get(name) == result
  }

  last = records.last() else return none
  if last.natural_key == natural_key and last.date == date and last.values.has(name) {
    last.values.get(name)
  } else {
    last_value(records[..records.size - 1], natural_key, date, name)
  }
}

// Neither the record nor any of its repeats names an attribute.
pub spec fn names_nothing(records: [Record], record: Record) -> Bool {
  every name: Text {
    last_value(records, record.natural_key, record.date, name) is none
  }
}

// The version has each value that counts on the record's date.
pub spec fn has_last_values(row: Row, records: [Record], record: Record) -> Bool {
  every name: Text {
    if last_value(records, record.natural_key, record.date, name) is some(value) {
      row.attributes.get(name) == value
    }
  }
}

// The version has each of the values, where none is NULL.
pub spec fn has_values(row: Row, values: Map<Text, Text?>) -> Bool {
  every name: Text {
    if values.get(name) is some(value) { row.attributes.get(name) == value }
  }
}

// The version that covers the record's date has its values.
pub spec fn is_true_in(record: Record, rows: [Row]) -> Bool {
  any row in rows {
    is_true_on(row, record.date) and has_values(row, record.values)
  }
}

// What an extract leaves alone in one natural key's versions.
pub spec fn keeps_history(records: [Record], before: [Row], after: [Row]) -> Bool {
  keeps_versions(before, after)
    and (before.size == 0 or (after.size > 0 and after[0].valid_from == before[0].valid_from))
    and alters_only(records, before, after)
    and forgets_no_change(before, after)
}

// On every day, each attribute has the value that it had, or one that a record gave it in time.
pub spec fn alters_only(records: [Record], before: [Row], after: [Row]) -> Bool {
  opaque
  every row in after {
    every was in before {
      every name: Text {
        not is_true_on(was, row.valid_from)
          or row.attributes.get(name) == was.attributes.get(name)
          or is_given(records, before, row, name)
      }
    }
  }
}

// The row's value is that of a record that's dated by its first day, and no version that there was
// before changed the attribute in between.
pub spec fn is_given(records: [Record], before: [Row], row: Row, name: Text) -> Bool {
  any record in records {
    record.natural_key == row.natural_key
      and record.values.get(name) == some(row.attributes.get(name))
      and record.date <= row.valid_from
      and every i in 0..before.size {
        not (record.date < before[i].valid_from <= row.valid_from and changes_at(before, i, name))
      }
  }
}

// Each change that the versions showed still shows, and so still stops an older correction.
pub spec fn forgets_no_change(before: [Row], after: [Row]) -> Bool {
  opaque
  every j in 0..before.size {
    every i in 0..after.size {
      every name: Text {
        if after[i].valid_from == before[j].valid_from and changes_at(before, j, name) {
          changes_at(after, i, name)
        }
      }
    }
  }
}

pub spec fn has_key(rows: [Row], key: SurrogateKey) -> Bool {
  any row in rows { row.key == key }
}
