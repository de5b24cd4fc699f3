// The lemmas behind proved.stet's laws about single changes.

part of proved

// What `is_applied` says of the versions of the change's natural key.
spec fn is_step(change: Change, before: [Row], after: [Row]) -> Bool {
  rules.is_unbroken(before)
    and rules.is_unbroken(after)
    and rules.keeps_days_before(change.date, before, after)
    and rules.takes_effect(change, before, after)
    and rules.fills_in_changed(change, before, after)
    and any row in before { rules.is_true_on(row, change.date) }
}

// The same for one attribute, once it's known that version `first` covered the change's date.
spec fn is_step_at(first: Int, name: Text, change: Change, before: [Row], after: [Row]) -> Bool {
  0 <= first < before.size and rules.is_true_on(before[first], change.date) and {
    added = Int(before[first].valid_from < change.date)
    after.size == before.size + added
      and after[first + added].valid_from == change.date
      and (if change.values.get(name) is some(value) {
        after[first + added].attributes.get(name) == value
      })
      and rules.changes_at(after, first + added, name)
        == (change.values.has(name) or (added == 0 and rules.changes_at(before, first, name)))
      and (every i in 0..first + added {
        after[i].valid_from == before[i].valid_from
          and rules.changes_at(after, i, name) == rules.changes_at(before, i, name)
      })
      and every i in first + 1..before.size {
        after[i + added].valid_from == before[i].valid_from
          and after[i + added].valid_to == before[i].valid_to
          and rules.changes_at(after, i + added, name) == rules.changes_at(before, i, name)
          and (rules.is_steady(before, first, i, name)
            or after[i + added].attributes.get(name) == before[i].attributes.get(name))
      }
  }
}

proof fn step_is_at(first: Int, name: Text, change: Change, before: [Row], after: [Row]) {
  require is_step(change, before, after)
  require 0 <= first < before.size and rules.is_true_on(before[first], change.date)
  claim is_step_at(first, name, change, before, after)

  lemmas.unbroken_rows_never_overlap(before)
  added = Int(before[first].valid_from < change.date)
  prove after.size == before.size + added and after[first + added].valid_from == change.date
  prove every i in 0..first + added {
    after[i].valid_from == before[i].valid_from
      and identical(after[i].attributes, before[i].attributes)
      and identical(after[i].changed, before[i].changed)
  }

  prove every i in first..before.size {
    after[i + added].valid_to == before[i].valid_to
      and rules.is_carried(change.values, before, first, i, after[i + added])
  }

  prove rules.is_named(change, before[first], after[first + added])
  prove every i in first + 1..before.size {
    after[i + added].valid_from == before[i].valid_from
      and rules.changes_at(after, i + added, name) == rules.changes_at(before, i, name)
  } by {
    carrying_hides_no_change(
      change.values,
      before,
      first,
      i,
      after[i + added - 1],
      after[i + added],
      name,
    )
  }
}

// Where carrying a value makes two neighbours equal, `changed` takes over from their difference.
proof fn carrying_hides_no_change(
  values: Map<Text, Text?>,
  rows: [Row],
  first: Int,
  i: Int,
  previous: Row,
  revised: Row,
  name: Text,
) {
  require 0 <= first < i < rows.size
  require rules.is_carried(values, rows, first, i - 1, previous)
  require rules.is_carried(values, rows, first, i, revised)
  require rules.is_marked(values, rows, first, i, revised)
  claim rules.changes_at(rows, i, name)
    == (revised.changed.has(name) or revised.attributes.get(name) != previous.attributes.get(name))
}

proof fn rows_remember(change: Change, before: [Row], after: [Row], date: Date, name: Text) {
  require is_step(change, before, after)
  claim rules.changes_on(after, date, name)
    == (rules.changes_on(before, date, name) or (date == change.date and change.values.has(name)))

  if before.find_where(row => rules.is_true_on(row, change.date)) is some(first) {
    step_is_at(first, name, change, before, after)
    positions_remember(first, change, before, after, date, name)
  }
}

proof fn positions_remember(
  first: Int,
  change: Change,
  before: [Row],
  after: [Row],
  date: Date,
  name: Text,
) {
  require is_step_at(first, name, change, before, after)
  claim rules.changes_on(after, date, name)
    == (rules.changes_on(before, date, name) or (date == change.date and change.values.has(name)))
}

proof fn change_is_shown(change: Change, before: [Row], after: [Row], name: Text) {
  require is_step(change, before, after) and change.values.has(name)
  claim rules.changes_on(after, change.date, name)
  claim rules.has_value_on(after, change.date, name, change.values[name])

  if before.find_where(row => rules.is_true_on(row, change.date)) is some(first) {
    step_is_at(first, name, change, before, after)
  }
}

proof fn later_change_is_spared(
  correction: Change,
  before: Dimension,
  after: Dimension,
  outcome: Outcome,
  natural_key: Text,
  date: Date,
  name: Text,
) {
  require splitter.is_applied(correction, before, after, outcome)
  require before.accepts(correction, may_split: true) and correction.date < date
  require rules.changes_on(before.versions_of(natural_key), date, name)
  claim rules.changes_on(after.versions_of(natural_key), date, name)
  claim rules.keeps_values_from(
    date,
    name,
    before.versions_of(natural_key),
    after.versions_of(natural_key),
  )

  earlier = before.versions_of(natural_key)
  now = after.versions_of(natural_key)
  if natural_key == correction.natural_key {
    rows_remember(correction, earlier, now, date, name)
    if earlier.find_where(row => rules.is_true_on(row, correction.date)) is some(first) {
      step_is_at(first, name, correction, earlier, now)
      later_values_stay(first, correction, earlier, now, date, name)
    }
  }
}

proof fn later_values_stay(
  first: Int,
  correction: Change,
  before: [Row],
  after: [Row],
  date: Date,
  name: Text,
) {
  require rules.is_unbroken(before) and rules.is_unbroken(after)
  require is_step_at(first, name, correction, before, after)
  require correction.date < date and rules.changes_on(before, date, name)
  claim rules.keeps_values_from(date, name, before, after)

  lemmas.unbroken_rows_never_overlap(before)
  added = Int(before[first].valid_from < correction.date)
  if before.find_where(row => row.valid_from == date) is some(stop) {
    prove first < stop and rules.changes_at(before, stop, name)

    // The correction is carried no further than the version that has the later change.
    prove every i in stop..before.size { not rules.is_steady(before, first, i, name) }
    same_tails(before, stop, after, stop + added, name)
  }
}
