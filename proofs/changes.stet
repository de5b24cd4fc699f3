// The lemmas behind proved.stet's laws about later changes and earlier starts.

part of proved

// What `is_applied` says of the versions of the change's natural key.
spec fn is_step(change: Change, before: [Row], after: [Row]) -> Bool {
  rules.is_unbroken(before)
    and rules.is_unbroken(after)
    and rules.keeps_days_before(change.date, before, after)
    and rules.takes_effect(change, before, after)
    and rules.fills_in_changed(change, before, after)
    and any row in before { rules.is_true_on(row, change.date) }
}

// The same for one attribute, once it's known that version `first` covered the change's date.
spec fn is_step_at(first: Int, name: Text, change: Change, before: [Row], after: [Row]) -> Bool {
  0 <= first < before.size and rules.is_true_on(before[first], change.date) and {
    added = Int(before[first].valid_from < change.date)
    after.size == before.size + added
      and after[first + added].valid_from == change.date
      and (if change.values.get(name) is some(value) {
        after[first + added].attributes.get(name) == value
      })
      and rules.changes_at(after, first + added, name)
        == (change.values.has(name) or (added == 0 and rules.changes_at(before, first, name)))
      and (every i in 0..first + added {
        after[i].valid_from == before[i].valid_from
          and rules.changes_at(after, i, name) == rules.changes_at(before, i, name)
      })
      and every i in first + 1..before.size {
        after[i + added].valid_from == before[i].valid_from
          and after[i + added].valid_to == before[i].valid_to
          and rules.changes_at(after, i + added, name) == rules.changes_at(before, i, name)
          and (rules.is_steady(before, first, i, name)
            or after[i + added].attributes.get(name) == before[i].attributes.get(name))
      }
  }
}

proof fn step_is_at(first: Int, name: Text, change: Change, before: [Row], after: [Row]) {
  require is_step(change, before, after)
  require 0 <= first < before.size and rules.is_true_on(before[first], change.date)
  claim is_step_at(first, name, change, before, after)

  lemmas.unbroken_rows_never_overlap(before)
  added = Int(before[first].valid_from < change.date)
  prove after.size == before.size + added and after[first + added].valid_from == change.date
  prove every i in 0..first + added {
    after[i].valid_from == before[i].valid_from
      and identical(after[i].attributes, before[i].attributes)
      and identical(after[i].changed, before[i].changed)
  }

  prove every i in first..before.size {
    after[i + added].valid_to == before[i].valid_to
      and rules.is_carried(change.values, before, first, i, after[i + added])
  }

  prove rules.is_named(change, before[first], after[first + added])
  prove every i in first + 1..before.size {
    after[i + added].valid_from == before[i].valid_from
      and rules.changes_at(after, i + added, name) == rules.changes_at(before, i, name)
  } by {
    carrying_hides_no_change(
      change.values,
      before,
      first,
      i,
      after[i + added - 1],
      after[i + added],
      name,
    )
  }
}

// Where carrying a value makes two neighbours equal, `changed` takes over from their difference.
proof fn carrying_hides_no_change(
  values: Map<Text, Text?>,
  rows: [Row],
  first: Int,
  i: Int,
  previous: Row,
  revised: Row,
  name: Text,
) {
  require 0 <= first < i < rows.size
  require rules.is_carried(values, rows, first, i - 1, previous)
  require rules.is_carried(values, rows, first, i, revised)
  require rules.is_marked(values, rows, first, i, revised)
  claim rules.changes_at(rows, i, name)
    == (revised.changed.has(name) or revised.attributes.get(name) != previous.attributes.get(name))
}

proof fn rows_remember(change: Change, before: [Row], after: [Row], date: Date, name: Text) {
  require is_step(change, before, after)
  claim rules.changes_on(after, date, name)
    == (rules.changes_on(before, date, name) or (date == change.date and change.values.has(name)))

  if before.find_where(row => rules.is_true_on(row, change.date)) is some(first) {
    step_is_at(first, name, change, before, after)
    positions_remember(first, change, before, after, date, name)
  }
}

proof fn positions_remember(
  first: Int,
  change: Change,
  before: [Row],
  after: [Row],
  date: Date,
  name: Text,
) {
  require is_step_at(first, name, change, before, after)
  claim rules.changes_on(after, date, name)
    == (rules.changes_on(before, date, name) or (date == change.date and change.values.has(name)))
}

proof fn change_is_shown(change: Change, before: [Row], after: [Row], name: Text) {
  require is_step(change, before, after) and change.values.has(name)
  claim rules.changes_on(after, change.date, name)
  claim rules.has_value_on(after, change.date, name, change.values[name])

  if before.find_where(row => rules.is_true_on(row, change.date)) is some(first) {
    step_is_at(first, name, change, before, after)
  }
}

proof fn later_change_is_spared(
  correction: Change,
  before: Dimension,
  after: Dimension,
  outcome: Outcome,
  natural_key: Text,
  date: Date,
  name: Text,
) {
  require splitter.is_applied(correction, before, after, outcome)
  require before.accepts(correction, may_split: true) and correction.date < date
  require rules.changes_on(before.versions_of(natural_key), date, name)
  claim rules.changes_on(after.versions_of(natural_key), date, name)
  claim rules.keeps_values_from(
    date,
    name,
    before.versions_of(natural_key),
    after.versions_of(natural_key),
  )

  earlier = before.versions_of(natural_key)
  now = after.versions_of(natural_key)
  if natural_key == correction.natural_key {
    rows_remember(correction, earlier, now, date, name)
    if earlier.find_where(row => rules.is_true_on(row, correction.date)) is some(first) {
      step_is_at(first, name, correction, earlier, now)
      later_values_stay(first, correction, earlier, now, date, name)
    }
  }
}

proof fn extract_spares_a_change(
  records: [Record],
  before: Dimension,
  after: Dimension,
  outcome: Outcome,
  natural_key: Text,
  date: Date,
  name: Text,
) {
  spec earlier = before.versions_of(natural_key)
  spec now = after.versions_of(natural_key)

  require splitter.is_extract_applied(records, before, after, outcome)
  require every record in records { record.date < date }
  require rules.changes_on(earlier, date, name)

  claim rules.changes_on(now, date, name)
  claim rules.keeps_values_from(date, name, earlier, now)

  prove rules.keeps_history(records, earlier, now)
  prove every day: Date {
    every value: Text? {
      if date <= day and rules.has_value_on(earlier, day, name, value) {
        rules.has_value_on(now, day, name, value)
      }
    }
  } by {
    an_extract_undoes_nothing(records, before, after, outcome, natural_key, name, day, value)
  }

  no_other_value_appears(date, name, earlier, now)
}

proof fn start_spares_a_change(
  member: Text,
  first_day: Date,
  before: Dimension,
  after: Dimension,
  outcome: Outcome,
  natural_key: Text,
  date: Date,
  name: Text,
) {
  spec earlier = before.versions_of(natural_key)
  spec now = after.versions_of(natural_key)

  require splitter.is_started(member, first_day, before, after, outcome)
  require rules.changes_on(earlier, date, name)

  claim rules.changes_on(now, date, name)
  claim rules.keeps_values_from(date, name, earlier, now)

  if natural_key == member and not rules.covers(earlier, first_day) {
    // A version that moves back is the only one, and shows no change.
    prove not rules.can_move_back(earlier[0])
    front_spares_a_change(before.next_key, first_day, earlier, now, date, name)
  }
}

proof fn start_covers_its_date(
  natural_key: Text,
  date: Date,
  before: Dimension,
  after: Dimension,
  outcome: Outcome,
) {
  require splitter.is_started(natural_key, date, before, after, outcome)
  claim after.versions_of(natural_key).size > 0
    and after.versions_of(natural_key)[0].valid_from <= date
  claim every name: Text { after.facts_of(name) == before.facts_of(name) }

  if before.versions_of(natural_key).size > 0 {
    lemmas.every_day_is_covered_from_the_first(before.versions_of(natural_key), date)
  }
}

proof fn front_spares_a_change(
  key: SurrogateKey,
  first_day: Date,
  before: [Row],
  after: [Row],
  date: Date,
  name: Text,
) {
  require rules.is_unbroken(before) and rules.is_unbroken(after)
  require rules.has_one_in_front(key, first_day, before, after)
  require rules.changes_on(before, date, name)
  claim rules.changes_on(after, date, name)
  claim rules.keeps_values_from(date, name, before, after)

  lemmas.unbroken_rows_never_overlap(before)
  prove every i in 0..before.size {
    rules.changes_at(after, i + 1, name) == rules.changes_at(before, i, name)
  }

  same_tails(before, 0, after, 1, name)
}

// Each day has just one value, so if the old ones are all still there, there's no other.
proof fn no_other_value_appears(date: Date, name: Text, before: [Row], after: [Row]) {
  require rules.is_unbroken(before) and rules.is_unbroken(after)
  require rules.changes_on(before, date, name)
  require every day: Date {
    every value: Text? {
      if date <= day and rules.has_value_on(before, day, name, value) {
        rules.has_value_on(after, day, name, value)
      }
    }
  }

  claim rules.keeps_values_from(date, name, before, after)

  lemmas.unbroken_rows_never_overlap(before)
  lemmas.unbroken_rows_never_overlap(after)
  prove every day: Date {
    every value: Text? {
      if date <= day and rules.has_value_on(after, day, name, value) {
        rules.has_value_on(before, day, name, value)
      }
    }
  } by {
    lemmas.every_day_is_covered_from_the_first(before, day)
    if before.first_where(row => rules.is_true_on(row, day)) is some(was) {
      prove rules.has_value_on(before, day, name, was.attributes.get(name))
      prove rules.has_value_on(after, day, name, was.attributes.get(name))
    }
  }
}

proof fn later_values_stay(
  first: Int,
  correction: Change,
  before: [Row],
  after: [Row],
  date: Date,
  name: Text,
) {
  require rules.is_unbroken(before) and rules.is_unbroken(after)
  require is_step_at(first, name, correction, before, after)
  require correction.date < date and rules.changes_on(before, date, name)
  claim rules.keeps_values_from(date, name, before, after)

  lemmas.unbroken_rows_never_overlap(before)
  added = Int(before[first].valid_from < correction.date)
  if before.find_where(row => row.valid_from == date) is some(stop) {
    prove first < stop and rules.changes_at(before, stop, name)

    // The correction is carried no further than the version that has the later change.
    prove every i in stop..before.size { not rules.is_steady(before, first, i, name) }
    same_tails(before, stop, after, stop + added, name)
  }
}

proof fn same_tails(a: [Row], a_start: Int, b: [Row], b_start: Int, name: Text) {
  require rules.is_unbroken(a) and rules.is_unbroken(b)
  require 0 <= a_start < a.size and 0 <= b_start and a.size - a_start == b.size - b_start
  require every i in a_start..a.size {
    b[i - a_start + b_start].valid_from == a[i].valid_from
      and b[i - a_start + b_start].valid_to == a[i].valid_to
      and b[i - a_start + b_start].attributes.get(name) == a[i].attributes.get(name)
  }

  claim rules.keeps_values_from(a[a_start].valid_from, name, a, b)

  lemmas.unbroken_rows_never_overlap(a)
  lemmas.unbroken_rows_never_overlap(b)
  prove every i in b_start..b.size {
    a[i - b_start + a_start].valid_from == b[i].valid_from
      and a[i - b_start + a_start].valid_to == b[i].valid_to
      and a[i - b_start + a_start].attributes.get(name) == b[i].attributes.get(name)
  }
}

proof fn kept_values_add_up(date: Date, name: Text, a: [Row], b: [Row], c: [Row]) {
  require rules.keeps_values_from(date, name, a, b) and rules.keeps_values_from(date, name, b, c)
  claim rules.keeps_values_from(date, name, a, c)
}

proof fn kept_value_is_on_its_date(
  date: Date,
  name: Text,
  value: Text?,
  before: [Row],
  after: [Row],
) {
  require rules.keeps_values_from(date, name, before, after)
    and rules.has_value_on(before, date, name, value)
  claim rules.has_value_on(after, date, name, value)
}

proof fn value_is_spared(
  records: [Record],
  natural_key: Text,
  before: [Row],
  after: [Row],
  name: Text,
  day: Date,
  value: Text?,
) {
  require rules.is_unbroken(before) and rules.is_unbroken(after)
  require rules.all_belong_to(natural_key, after) and rules.keeps_history(records, before, after)
  require rules.has_value_on(before, day, name, value)
  require every record in records {
    if record.natural_key == natural_key and record.values.has(name) and record.date <= day {
      any date: Date {
        record.date < date <= day and rules.changes_on(before, date, name)
      }
    }
  }

  claim rules.has_value_on(after, day, name, value)

  lemmas.unbroken_rows_never_overlap(before)
  lemmas.unbroken_rows_never_overlap(after)
  if after.find_last_where(row => row.valid_from <= day) is some(at) {
    prove rules.is_true_on(after[at], day)

    // Versions are only ever cut, so the one that covers the day lies inside the one that did.
    prove every was in before {
      was.valid_from > day or was.valid_from <= after[at].valid_from
    }

    prove not rules.is_given(records, before, after[at], name)
  }
}
