// The lemmas behind proved.stet's laws about earlier starts.

part of proved

proof fn start_spares_a_change(
  member: Text,
  first_day: Date,
  before: Dimension,
  after: Dimension,
  outcome: Outcome,
  natural_key: Text,
  date: Date,
  name: Text,
) {
  spec earlier = before.versions_of(natural_key)
  spec now = after.versions_of(natural_key)

  require splitter.is_started(member, first_day, before, after, outcome)
  require rules.changes_on(earlier, date, name)

  claim rules.changes_on(now, date, name)
  claim rules.keeps_values_from(date, name, earlier, now)

  if natural_key == member and not rules.covers(earlier, first_day) {
    // A version that moves back is the only one, and shows no change.
    prove not rules.can_move_back(earlier[0])
    front_spares_a_change(before.next_key, first_day, earlier, now, date, name)
  }
}

proof fn start_covers_its_date(
  natural_key: Text,
  date: Date,
  before: Dimension,
  after: Dimension,
  outcome: Outcome,
) {
  require splitter.is_started(natural_key, date, before, after, outcome)
  claim after.versions_of(natural_key).size > 0
    and after.versions_of(natural_key)[0].valid_from <= date
  claim every name: Text { after.facts_of(name) == before.facts_of(name) }

  if before.versions_of(natural_key).size > 0 {
    lemmas.every_day_is_covered_from_the_first(before.versions_of(natural_key), date)
  }
}

proof fn front_spares_a_change(
  key: SurrogateKey,
  first_day: Date,
  before: [Row],
  after: [Row],
  date: Date,
  name: Text,
) {
  require rules.is_unbroken(before) and rules.is_unbroken(after)
  require rules.has_one_in_front(key, first_day, before, after)
  require rules.changes_on(before, date, name)
  claim rules.changes_on(after, date, name)
  claim rules.keeps_values_from(date, name, before, after)

  lemmas.unbroken_rows_never_overlap(before)
  prove every i in 0..before.size {
    rules.changes_at(after, i + 1, name) == rules.changes_at(before, i, name)
  }

  same_tails(before, 0, after, 1, name)
}
