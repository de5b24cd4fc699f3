// Lemmas about `rules.keeps_values_from`, for any kind of call.

part of proved

// Two histories that end in the same versions have the same values from where those begin.
proof fn same_tails(a: [Row], a_start: Int, b: [Row], b_start: Int, name: Text) {
  require rules.is_unbroken(a) and rules.is_unbroken(b)
  require 0 <= a_start < a.size and 0 <= b_start and a.size - a_start == b.size - b_start
  require every i in a_start..a.size {
    b[i - a_start + b_start].valid_from == a[i].valid_from
      and b[i - a_start + b_start].valid_to == a[i].valid_to
      and b[i - a_start + b_start].attributes.get(name) == a[i].attributes.get(name)
  }

  claim rules.keeps_values_from(a[a_start].valid_from, name, a, b)

  lemmas.unbroken_rows_never_overlap(a)
  lemmas.unbroken_rows_never_overlap(b)
  prove every i in b_start..b.size {
    a[i - b_start + a_start].valid_from == b[i].valid_from
      and a[i - b_start + a_start].valid_to == b[i].valid_to
      and a[i - b_start + a_start].attributes.get(name) == b[i].attributes.get(name)
  }
}

proof fn kept_values_add_up(date: Date, name: Text, a: [Row], b: [Row], c: [Row]) {
  require rules.keeps_values_from(date, name, a, b) and rules.keeps_values_from(date, name, b, c)
  claim rules.keeps_values_from(date, name, a, c)
}

proof fn kept_value_is_on_its_date(
  date: Date,
  name: Text,
  value: Text?,
  before: [Row],
  after: [Row],
) {
  require rules.keeps_values_from(date, name, before, after)
    and rules.has_value_on(before, date, name, value)
  claim rules.has_value_on(after, date, name, value)
}
