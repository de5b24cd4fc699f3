// The lemmas behind proved.stet's laws that an extract undoes no later change.

part of proved

proof fn extract_spares_a_change(
  records: [Record],
  before: Dimension,
  after: Dimension,
  outcome: Outcome,
  natural_key: Text,
  date: Date,
  name: Text,
) {
  spec earlier = before.versions_of(natural_key)
  spec now = after.versions_of(natural_key)

  require splitter.is_extract_applied(records, before, after, outcome)
  require every record in records { record.date < date }
  require rules.changes_on(earlier, date, name)

  claim rules.changes_on(now, date, name)
  claim rules.keeps_values_from(date, name, earlier, now)

  prove rules.keeps_history(records, earlier, now)
  prove every day: Date {
    every value: Text? {
      if date <= day and rules.has_value_on(earlier, day, name, value) {
        rules.has_value_on(now, day, name, value)
      }
    }
  } by {
    an_extract_undoes_nothing(records, before, after, outcome, natural_key, name, day, value)
  }

  no_other_value_appears(date, name, earlier, now)
}

// Each day has just one value, so if the old ones are all still there, there's no other.
proof fn no_other_value_appears(date: Date, name: Text, before: [Row], after: [Row]) {
  require rules.is_unbroken(before) and rules.is_unbroken(after)
  require rules.changes_on(before, date, name)
  require every day: Date {
    every value: Text? {
      if date <= day and rules.has_value_on(before, day, name, value) {
        rules.has_value_on(after, day, name, value)
      }
    }
  }

  claim rules.keeps_values_from(date, name, before, after)

  lemmas.unbroken_rows_never_overlap(before)
  lemmas.unbroken_rows_never_overlap(after)
  prove every day: Date {
    every value: Text? {
      if date <= day and rules.has_value_on(after, day, name, value) {
        rules.has_value_on(before, day, name, value)
      }
    }
  } by {
    lemmas.every_day_is_covered_from_the_first(before, day)
    if before.first_where(row => rules.is_true_on(row, day)) is some(was) {
      prove rules.has_value_on(before, day, name, was.attributes.get(name))
      prove rules.has_value_on(after, day, name, was.attributes.get(name))
    }
  }
}

proof fn value_is_spared(
  records: [Record],
  natural_key: Text,
  before: [Row],
  after: [Row],
  name: Text,
  day: Date,
  value: Text?,
) {
  require rules.is_unbroken(before) and rules.is_unbroken(after)
  require rules.all_belong_to(natural_key, after) and rules.keeps_history(records, before, after)
  require rules.has_value_on(before, day, name, value)
  require every record in records {
    if record.natural_key == natural_key and record.values.has(name) and record.date <= day {
      any date: Date {
        record.date < date <= day and rules.changes_on(before, date, name)
      }
    }
  }

  claim rules.has_value_on(after, day, name, value)

  lemmas.unbroken_rows_never_overlap(before)
  lemmas.unbroken_rows_never_overlap(after)
  if after.find_last_where(row => row.valid_from <= day) is some(at) {
    prove rules.is_true_on(after[at], day)

    // Versions are only ever cut, so the one that covers the day lies inside the one that did.
    prove every was in before {
      was.valid_from > day or was.valid_from <= after[at].valid_from
    }

    prove not rules.is_given(records, before, after[at], name)
  }
}
