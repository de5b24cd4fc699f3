// Laws that span several calls. This file is only here for its proofs, and users can't import it.

// This is here and not in splitter.stet, so that a user's build doesn't have to repeat the proofs.
must not panic

part proofs/proved/changes, proofs/proved/earlier_starts, proofs/proved/extracts
part proofs/proved/kept_values

import time { Date }
import ./lemmas
import ./rules
import ./splitter {
  BadExtract, BadFact, Change, Dimension, Fact, FactId, Outcome, Record, Refusal, Row, SurrogateKey,
}
import ./warehouse

// A join on the surrogate key never finds two rows, of one customer or of two.
pub proof fn one_version_for_each_key(dimension: Dimension, a: Text, b: Text) {
  claim every i, row in dimension.versions_of(a) {
    row.key < dimension.next_key
      and every j, other in dimension.versions_of(b) { row.key != other.key or (a == b and i == j) }
  }
}

// A loader that updates a fact by its id never finds two, of one customer or of two.
pub proof fn one_fact_for_each_id(dimension: Dimension, a: Text, b: Text) {
  claim every i, fact in dimension.facts_of(a) {
    every j, other in dimension.facts_of(b) { fact.id != other.id or (a == b and i == j) }
  }
}

// The versions show each attribute changing on just the dates that they did, and on the date of a
// change that names it. So no change is forgotten, and none is made up.
pub proof fn changes_are_remembered(
  change: Change,
  before: Dimension,
  after: Dimension,
  outcome: Outcome,
  date: Date,
  name: Text,
) {
  require splitter.is_applied(change, before, after, outcome)
  require before.accepts(change, may_split: true)
  claim rules.changes_on(after.versions_of(change.natural_key), date, name)
    == (rules.changes_on(before.versions_of(change.natural_key), date, name)
      or (date == change.date and change.values.has(name)))

  own = change.natural_key
  rows_remember(change, before.versions_of(own), after.versions_of(own), date, name)
}

// A call that may come after a change. Each has permission, so it can do all that a plain one can.
pub type Call = correct(Change) | take_extract(List<Record>) | start_earlier(Text, Date)

// An earlier start may have any date.
pub spec fn Call.is_older_than(self, date: Date) -> Bool {
  match self {
    :correct(correction) => correction.date < date
    :take_extract(records) => every record in records { record.date < date }
    :start_earlier(_, _) => true
  }
}

// A change is followed by any number of earlier starts, and of corrections and records that are
// dated before it. An attribute that it named still has its value on its date, and is as it left it
// on every day after that.
pub fn nothing_older_undoes_a_change(
  edit dimension: Dimension,
  change: Change,
  name: Text,
  calls: [Call],
) -> ProofOnly<Bool> fails Refusal {
  proved require change.values.has(name)
  proved require every call in calls { call.is_older_than(change.date) }
  claim succeeds == (old dimension).accepts(change, may_split: true)
  claim if succeeds { result }

  spec own = change.natural_key
  _ = dimension.apply_splitting_closed(change)
  spec changed = dimension.versions_of(own)
  proof change_is_shown(change, (old dimension).versions_of(own), changed, name)
  for call in calls {
    invariant rules.changes_on(dimension.versions_of(own), change.date, name)
    invariant rules.keeps_values_from(change.date, name, changed, dimension.versions_of(own))

    spec before = dimension
    match call {
      :correct(correction) => {
        outcome = dimension.apply_splitting_closed(correction) catch _ { continue }
        proof later_change_is_spared(correction, before, dimension, outcome, own, change.date, name)
      }
      :take_extract(records) => {
        outcome = dimension.apply_extract_splitting_closed(records) catch _ { continue }
        proof extract_spares_a_change(records, before, dimension, outcome, own, change.date, name)
      }
      :start_earlier(member, date) => {
        outcome = dimension.start_earlier(member, date) catch _ { continue }
        proof start_spares_a_change(
          member, date, before, dimension, outcome, own, change.date, name,
        )
      }
    }

    proof kept_values_add_up(
      change.date,
      name,
      changed,
      before.versions_of(own),
      dimension.versions_of(own),
    )
  }

  spec now = dimension.versions_of(own)
  proof kept_value_is_on_its_date(change.date, name, change.values[name], changed, now)
  proof_only(
    rules.has_value_on(now, change.date, name, change.values[name])
      and rules.keeps_values_from(change.date, name, changed, now),
  )
}

// A loader that doesn't know whether a night went in can take it again, with or without permission.
pub fn an_extract_can_be_taken_again(
  edit dimension: Dimension,
  records: [Record],
  may_split: Bool,
  may_split_again: Bool,
) -> ProofOnly<Bool> fails BadExtract {
  claim if fails refusal { (old dimension).can_refuse(refusal, records, may_split) }
  claim if succeeds { result }

  _ = apply_extract(edit dimension, records, may_split)
  spec taken = dimension
  again = apply_extract(edit dimension, records, may_split_again)
  proof_only(rules.is_empty(again) and identical(dimension, taken))
}

pub fn apply_extract(edit dimension: Dimension, records: [Record], may_split: Bool) -> Outcome
    fails BadExtract {
  if may_split {
    dimension.apply_extract_splitting_closed(records)
  } else {
    dimension.apply_extract(records)
  }
}

// An attribute is as it was on a day, if each record that names it is dated after that day, or
// before a change to it that had happened by then.
pub proof fn an_extract_undoes_nothing(
  records: [Record],
  before: Dimension,
  after: Dimension,
  outcome: Outcome,
  natural_key: Text,
  name: Text,
  day: Date,
  value: Text?,
) {
  spec earlier = before.versions_of(natural_key)

  require splitter.is_extract_applied(records, before, after, outcome)
  require rules.has_value_on(earlier, day, name, value)
  require every record in records {
    if record.natural_key == natural_key and record.values.has(name) and record.date <= day {
      any date: Date {
        record.date < date <= day and rules.changes_on(earlier, date, name)
      }
    }
  }

  claim rules.has_value_on(after.versions_of(natural_key), day, name, value)

  value_is_spared(records, natural_key, earlier, after.versions_of(natural_key), name, day, value)
}

// Once a member has been started on a sale's date, it has a key for that date, and the sale is
// accepted unless its id is taken.
pub fn an_early_sale_can_be_added(
  edit dimension: Dimension,
  natural_key: Text,
  id: FactId,
  date: Date,
) fails Refusal | BadFact {
  claim succeeds
    == ((old dimension).accepts_start(natural_key, date) and not (old dimension).has_fact(id))

  // While a key is left, no sale of a known member is too early.
  claim if (old dimension).versions_of(natural_key).size > 0 and (old dimension).has_key_left() {
    succeeds or (old dimension).has_fact(id)
  }

  outcome = dimension.start_earlier(natural_key, date)
  proof start_covers_its_date(natural_key, date, old dimension, dimension, outcome)
  key = dimension.key_on(natural_key, date) else panic("a version covers the date")
  dimension.add_fact(Fact { id, date, key })
}

// No report changes for a day that any member already covered. Just one version is true on it, and
// that has the key and the values that it had.
pub proof fn an_earlier_start_keeps_every_day(
  natural_key: Text,
  date: Date,
  before: Dimension,
  after: Dimension,
  outcome: Outcome,
  member: Text,
  day: Date,
) {
  require splitter.is_started(natural_key, date, before, after, outcome)
  claim every was in before.versions_of(member) {
    if rules.is_true_on(was, day) {
      rules.covers(after.versions_of(member), day) and every row in after.versions_of(member) {
        not rules.is_true_on(row, day)
          or (row.key == was.key and identical(row.attributes, was.attributes))
      }
    }
  }

  earlier = before.versions_of(member)
  now = after.versions_of(member)
  if earlier.find_where(row => rules.is_true_on(row, day)) is some(at) {
    kept = at + now.size - earlier.size
    prove 0 <= kept < now.size
      and rules.is_true_on(now[kept], day)
      and now[kept].key == earlier[at].key
      and identical(now[kept].attributes, earlier[at].attributes)
    lemmas.unbroken_rows_never_overlap(earlier)
  }
}
