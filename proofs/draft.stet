// What always holds of a Draft, and the proofs that each step keeps it so.

part of draft

// The rows are the first `reached` original versions, perhaps cut, and end where those do.
spec fn is_laid_out(original: [Row], reached: Int, rows: [Row]) -> Bool {
  0 <= reached <= original.size
    and (original.size == 0 or (rules.is_unbroken(original) and reached > 0 and rows.size > 0))
    and rules.has_distinct_keys(original)
    and rules.has_distinct_keys(rows)
    and (every i in 1..rows.size {
      rows[i - 1].valid_from < rows[i].valid_from and rows[i - 1].valid_to == rows[i].valid_from
    })
    and (if reached > 0 {
      rows[0].valid_from == original[0].valid_from
        and rows[rows.size - 1].valid_to == original[reached - 1].valid_to
        and rules.is_true_on(original[reached - 1], rows[rows.size - 1].valid_from)
    } else {
      rows.size == 0 or rows[rows.size - 1].valid_to is none
    })
    and (every j in 0..reached {
      any row in rows {
        row.key == original[j].key and row.valid_from == original[j].valid_from
      }
    })
    and every j in reached..original.size { not rules.has_key(rows, original[j].key) }
}

spec fn is_one_member(original: [Row], rows: [Row]) -> Bool {
  original.size == 0
    or (rules.all_belong_to(original[0].natural_key, original)
      and rules.all_belong_to(original[0].natural_key, rows))
}

spec fn are_all_true_in(taken: [Record], rows: [Row]) -> Bool {
  opaque
  every record in taken { rules.is_true_in(record, rows) }
}

// The last row differs from its original version only in what's being carried.
spec fn is_carrying(
  taken: [Record],
  original: [Row],
  reached: Int,
  rows: [Row],
  carried: Map<Text, List<Text?>>,
) -> Bool {
  opaque
  if 0 < reached <= original.size and rows.size > 0 {
    last = rows[rows.size - 1]
    every name: Text {
      if carried.get(name) is some(values) {
        values.has(last.attributes.get(name)) and rules.is_given(taken, original, last, name)
      } else {
        last.attributes.get(name) == original[reached - 1].attributes.get(name)
      }
    }
  }
}

// Nothing is altered until a record differs, and then no version that had ended by its date.
spec fn spares_the_past(
  taken: [Record],
  original: [Row],
  reached: Int,
  rows: [Row],
  carried: Map<Text, List<Text?>>,
) -> Bool {
  opaque
  0 <= reached <= original.size
    and (if every record in taken { rules.is_true_in(record, original) } {
      identical(rows, original[..reached]) and carried.is_empty()
    })
    and every j in 0..reached {
      if original[j].valid_to is some(end) and not differs_before(end, taken, original) {
        j < rows.size and identical(rows[j], original[j])
      }
    }
}

// The first row marks each value that it's given, since the version before it may have that one
// too.
spec fn marks_the_first(original: [Row], rows: [Row]) -> Bool {
  if original.size > 0 and rows.size > 0 {
    every name: Text {
      rows[0].changed.has(name) or rows[0].attributes.get(name) == original[0].attributes.get(name)
    }
  }
}

pub spec fn differs_before(date: Date, records: [Record], rows: [Row]) -> Bool {
  any record in records { record.date < date and not rules.is_true_in(record, rows) }
}

spec fn alters_just_the_last(before: [Row], after: [Row]) -> Bool {
  0 < after.size <= before.size + 1 and every i in 0..after.size - 1 {
    identical(after[i], Row { ..before[i], valid_to: after[i].valid_to })
  }
}

spec fn is_remembered(
  values: Map<Text, Text?>,
  before: Map<Text, List<Text?>>,
  after: Map<Text, List<Text?>>,
) -> Bool {
  every name: Text {
    if values.get(name) is some(value) {
      after.get(name) is some(given) and given.has(value)
    } else {
      identical(after.get(name), before.get(name))
    }
  }
}

proof fn record_is_carried(
  taken: [Record],
  record: Record,
  original: [Row],
  reached: Int,
  before: [Row],
  after: [Row],
  carried: Map<Text, List<Text?>>,
  now_carried: Map<Text, List<Text?>>,
  values: Map<Text, Text?>,
) {
  require is_laid_out(original, reached, before) and before.size > 0 and after.size > 0
  require is_carrying(taken, original, reached, before, carried)
  require is_remembered(values, carried, now_carried)

  spec was = before[before.size - 1]
  spec last = after[after.size - 1]

  require rules.is_true_on(was, record.date)
  require was.natural_key == last.natural_key == record.natural_key
  require last.valid_from == if values.is_empty() { was.valid_from } else { record.date }
  require every name: Text {
    if values.get(name) is some(value) {
      last.attributes.get(name) == value and record.values.get(name) == some(value)
    } else {
      last.attributes.get(name) == was.attributes.get(name)
    }
  }

  claim is_carrying(taken + [record], original, reached, after, now_carried)

  if reached > 0 {
    lemmas.unbroken_rows_never_overlap(original)
    prove every name: Text {
      if now_carried.has(name) { rules.is_given(taken + [record], original, last, name) }
    } by {
      if values.has(name) {
        prove identical((taken + [record])[taken.size], record)
      } else {
        stays_given(taken, original, was, last, name)
        more_are_given(taken, taken + [record], original, last, name)
      }
    }
  }
}

proof fn carrying_goes_on(
  taken: [Record],
  original: [Row],
  reached: Int,
  before: [Row],
  after: [Row],
  carried: Map<Text, List<Text?>>,
  now_carried: Map<Text, List<Text?>>,
) {
  require is_laid_out(original, reached, before) and is_one_member(original, before)
  require 0 < reached < original.size and after.size > 0
  require is_carrying(taken, original, reached, before, carried)

  spec previous = before[before.size - 1]
  spec last = after[after.size - 1]

  require last.has_place_of(original[reached])
  require every name: Text {
    if carried.has(name) and not rules.changes_at(original, reached, name) {
      identical(now_carried.get(name), carried.get(name))
        and last.attributes.get(name) == previous.attributes.get(name)
    } else {
      not now_carried.has(name)
        and last.attributes.get(name) == original[reached].attributes.get(name)
    }
  }

  claim is_carrying(taken, original, reached + 1, after, now_carried)

  lemmas.unbroken_rows_never_overlap(original)
  prove every name: Text {
    if now_carried.has(name) { rules.is_given(taken, original, last, name) }
  } by {
    stays_given(taken, original, previous, last, name)
  }
}

// A step only alters the values of the last row, and `is_carrying` accounts for those.
proof fn still_alters_only(
  taken: [Record],
  now_taken: [Record],
  original: [Row],
  reached: Int,
  before: [Row],
  after: [Row],
  carried: Map<Text, List<Text?>>,
) {
  require rules.alters_only(taken, original, before) and taken.is_prefix_of(now_taken)
  require is_laid_out(original, reached, after) and alters_just_the_last(before, after)
  require is_carrying(now_taken, original, reached, after, carried)
  claim rules.alters_only(now_taken, original, after)

  if reached > 0 {
    lemmas.unbroken_rows_never_overlap(original)
    prove every i in 0..after.size - 1 {
      every name: Text {
        if rules.is_given(taken, original, before[i], name) {
          rules.is_given(now_taken, original, after[i], name)
        }
      }
    }
  }
}

proof fn still_remembers(original: [Row], reached: Int, before: [Row], after: [Row]) {
  require rules.forgets_no_change(original, before)
  require is_laid_out(original, reached, after) and alters_just_the_last(before, after)
  require if reached > 0 and after[after.size - 1].valid_from == original[reached - 1].valid_from {
    every name: Text {
      if rules.changes_at(original, reached - 1, name) {
        rules.changes_at(after, after.size - 1, name)
      }
    }
  }

  claim rules.forgets_no_change(original, after)

  if reached > 0 {
    lemmas.unbroken_rows_never_overlap(original)
    prove every i in 0..after.size - 1 {
      every name: Text {
        rules.changes_at(after, i, name) == rules.changes_at(before, i, name)
      }
    }
  }
}

proof fn record_spares_the_past(
  taken: [Record],
  record: Record,
  original: [Row],
  reached: Int,
  before: [Row],
  after: [Row],
  carried: Map<Text, List<Text?>>,
  now_carried: Map<Text, List<Text?>>,
) {
  require spares_the_past(taken, original, reached, before, carried)
  require is_laid_out(original, reached, before) and 0 < before.size <= after.size

  spec last = before[before.size - 1]

  require rules.is_true_on(last, record.date)
  require every earlier in taken { earlier.date < record.date }
  require every i in 0..before.size - 1 { identical(after[i], before[i]) }
  require if rules.has_values(last, record.values) {
    identical(after, before) and identical(now_carried, carried)
  }

  claim spares_the_past(taken + [record], original, reached, after, now_carried)

  now_taken = taken + [record]
  prove every date: Date {
    if differs_before(date, taken, original) { differs_before(date, now_taken, original) }
  }

  prove if every each_one in now_taken { rules.is_true_in(each_one, original) } {
    every each_one in taken { rules.is_true_in(each_one, original) }
  }

  if reached > 0 {
    lemmas.unbroken_rows_never_overlap(original)
    prove rules.is_true_on(original[reached - 1], record.date)
    prove rules.is_true_in(record, original)
      == rules.has_values(original[reached - 1], record.values)
  }
}

proof fn carrying_spares_the_past(
  taken: [Record],
  original: [Row],
  reached: Int,
  before: [Row],
  after: [Row],
  carried: Map<Text, List<Text?>>,
  now_carried: Map<Text, List<Text?>>,
) {
  require spares_the_past(taken, original, reached, before, carried)
    and are_all_true_in(taken, before)
  require is_laid_out(original, reached, before) and 0 < reached < original.size
  require after.size == before.size + 1 and identical(after[..before.size], before)
  require if carried.is_empty() {
    identical(after[before.size], original[reached]) and now_carried.is_empty()
  }

  claim spares_the_past(taken, original, reached + 1, after, now_carried)

  prove every i in 0..before.size {
    before[i].valid_to is some(end) and end <= original[reached].valid_from
  }

  prove every record in taken { record.date < original[reached].valid_from }
}

// A record's value reaches a later row, if no original version changes the attribute on the way.
proof fn stays_given(taken: [Record], original: [Row], row: Row, later: Row, name: Text) {
  require rules.is_given(taken, original, row, name)
  require later.natural_key == row.natural_key and row.valid_from <= later.valid_from
  require later.attributes.get(name) == row.attributes.get(name)
  require every i in 0..original.size {
    not (row.valid_from < original[i].valid_from <= later.valid_from
      and rules.changes_at(original, i, name))
  }

  claim rules.is_given(taken, original, later, name)
}

proof fn more_are_given(taken: [Record], more: [Record], original: [Row], row: Row, name: Text) {
  require rules.is_given(taken, original, row, name) and taken.is_prefix_of(more)
  claim rules.is_given(more, original, row, name)
}

// No version that ended before a record differed has been altered.
spec fn keeps_ended(taken: [Record], before: [Row], after: [Row]) -> Bool {
  every was in before {
    if was.valid_to is some(end) and not differs_before(end, taken, before) {
      rules.lists(after, was)
    }
  }
}

proof fn finishing_keeps_history(draft: Draft) {
  require draft.is_finished()
  claim rules.is_unbroken(draft.rows) and rules.has_distinct_keys(draft.rows)
  claim rules.keeps_history(draft.taken, draft.original, draft.rows)
  claim every record in draft.taken { rules.is_true_in(record, draft.rows) }
  claim keeps_ended(draft.taken, draft.original, draft.rows)
}

// The rows go from the original versions' first day to the open end.
spec fn covers_same_days(original: [Row], rows: [Row]) -> Bool {
  original.size > 0 and rules.is_unbroken(rows) and rows[0].valid_from == original[0].valid_from
}

// Each of these lemmas carries what's known of a draft's tail over to the member's whole history.
proof fn splice_is_unbroken(start: Int, original: [Row], rows: [Row], before: [Row]) {
  spec after = tails.spliced(start, rows, before)

  require start > 0 and tails.is_tail(start, original, before) and rules.is_unbroken(before)
  require covers_same_days(original, rows) and rules.keeps_versions(original, rows)
  require rules.has_distinct_keys(before) and rules.has_distinct_keys(rows)
  require every i in 0..start { not rules.has_key(rows, before[i].key) }

  claim rules.is_unbroken(after) and rules.has_distinct_keys(after)
  claim rules.keeps_versions(before, after)

  tails.splicing_replaces_just_the_tail(start, rows, before)
}

proof fn splice_alters_only(
  taken: [Record],
  start: Int,
  original: [Row],
  rows: [Row],
  before: [Row],
) {
  spec after = tails.spliced(start, rows, before)

  require start > 0 and tails.is_tail(start, original, before) and rules.is_unbroken(before)
  require covers_same_days(original, rows) and rules.alters_only(taken, original, rows)
  require every record in taken { rules.is_true_in(record, rows) }

  claim rules.alters_only(taken, before, after)

  tails.splicing_replaces_just_the_tail(start, rows, before)
  lemmas.unbroken_rows_never_overlap(before)
  lemmas.unbroken_rows_never_overlap(rows)
  prove every record in taken { before[start].valid_from <= record.date }
  prove every i in start + 1..before.size {
    every name: Text {
      rules.changes_at(before, i, name) == rules.changes_at(original, i - start, name)
    }
  }

  prove every row in rows {
    every name: Text {
      if rules.is_given(taken, original, row, name) { rules.is_given(taken, before, row, name) }
    }
  }

  prove every i in 0..after.size {
    every j in 0..before.size {
      if rules.is_true_on(before[j], after[i].valid_from) {
        if i < start { j == i } else { j >= start }
      }
    }
  }
}

proof fn splice_forgets_no_change(start: Int, original: [Row], rows: [Row], before: [Row]) {
  spec after = tails.spliced(start, rows, before)

  require start > 0 and tails.is_tail(start, original, before) and rules.is_unbroken(before)
  require covers_same_days(original, rows) and rules.is_unbroken(after)
  require rules.forgets_no_change(original, rows) and marks_the_first(original, rows)

  claim rules.forgets_no_change(before, after)

  tails.splicing_replaces_just_the_tail(start, rows, before)
  lemmas.unbroken_rows_never_overlap(before)
  lemmas.unbroken_rows_never_overlap(after)
  prove every j in 0..before.size {
    every i in 0..after.size {
      every name: Text {
        if after[i].valid_from == before[j].valid_from and rules.changes_at(before, j, name) {
          rules.changes_at(after, i, name)
        }
      }
    }
  } by {
    if j < start {
      // A version before the tail is where it was, and so is the one before it.
      prove i == j
    } else if j == start {
      prove i == start
      prove if rules.changes_at(original, 0, name) { rules.changes_at(rows, 0, name) }
    } else {
      prove i > start and rules.changes_at(original, j - start, name)
      prove rules.changes_at(rows, i - start, name)
    }
  }
}

proof fn splice_has_the_records(
  taken: [Record],
  start: Int,
  original: [Row],
  rows: [Row],
  before: [Row],
) {
  spec after = tails.spliced(start, rows, before)

  require start > 0 and tails.is_tail(start, original, before) and rules.is_unbroken(before)
  require covers_same_days(original, rows) and keeps_ended(taken, original, rows)
  require every record in taken { rules.is_true_in(record, rows) }

  claim every record in taken { rules.is_true_in(record, after) }
  claim keeps_ended(taken, before, after)

  tails.splicing_replaces_just_the_tail(start, rows, before)
  lemmas.unbroken_rows_never_overlap(before)
  lemmas.unbroken_rows_never_overlap(rows)
  prove every record in taken { before[start].valid_from <= record.date }
  prove every record in taken {
    if rules.is_true_in(record, before) { rules.is_true_in(record, original) }
  }
}
