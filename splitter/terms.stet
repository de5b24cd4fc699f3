// The terms that the claims in splitter.stet are written in. Those for a single list of rows or
// facts are in rules.stet. None of this is compiled.

part of splitter

// Each natural key has exactly the rows that were given for it, and no facts.
pub spec fn is_loaded(versions: [Row], dimension: Dimension) -> Bool {
  every natural_key: Text {
    is_permutation(dimension.versions_of(natural_key), rules.rows_of(natural_key, versions))
      and dimension.facts_of(natural_key).is_empty()
  }
}

// A change needs a value and a version that covers its date. That version has to be open unless
// splitting is permitted, and cutting it takes a key.
pub spec fn Dimension.accepts(self, change: Change, may_split: Bool) -> Bool {
  change.values.size > 0 and any row in @versions_of(change.natural_key) {
    rules.is_true_on(row, change.date)
      and (may_split or row.valid_to is none)
      and (row.valid_from == change.date or @has_key_left())
  }
}

// The reason is true of the change. A loader may go by it to ask for permission or add a member.
pub spec fn Dimension.has_grounds(self, reason: Refusal, change: Change, may_split: Bool) -> Bool {
  opaque
  versions = @versions_of(change.natural_key)
  match reason {
    :inside_closed_version(key) => not may_split and any row in versions {
      row.key == key and row.valid_to is not none and rules.is_true_on(row, change.date)
    }
    :before_first_version(first_day) =>
      versions.size > 0 and change.date < first_day == versions[0].valid_from
    :unknown_natural_key => versions.is_empty()
    :natural_key_exists => false
    :no_values => change.values.is_empty()
    :out_of_keys => not @has_key_left()
  }
}

// A fact needs an id that no fact of any natural key has, and a version that covers its date.
pub spec fn Dimension.accepts_fact(self, fact: Fact) -> Bool {
  not @has_fact(fact.id)
    and any natural_key: Text { rules.points_to_its_version(fact, @versions_of(natural_key)) }
}

pub spec fn Dimension.has_fact(self, id: FactId) -> Bool {
  any natural_key: Text { rules.has_id(@facts_of(natural_key), id) }
}

pub spec fn Dimension.has_key_left(self) -> Bool { Int(@next_key) < Int.max_value() }

// A member can start on any date, but a version in front takes a key.
pub spec fn Dimension.accepts_start(self, natural_key: Str, date: Date) -> Bool {
  versions = @versions_of(natural_key)
  versions.size > 0
    and (rules.covers(versions, date) or rules.can_move_back(versions[0]) or @has_key_left())
}

// What an accepted `start_earlier` does.
pub spec fn is_started(
  natural_key: Str,
  date: Date,
  before: Dimension,
  after: Dimension,
  outcome: Outcome,
) -> Bool {
  earlier = before.versions_of(natural_key)
  now = after.versions_of(natural_key)
  if rules.covers(earlier, date) {
    rules.is_empty(outcome) and identical(after, before)
  } else {
    earlier.size > 0
      and (if rules.can_move_back(earlier[0]) {
        rules.starts_on(date, earlier, now) and identical(outcome, Outcome { rewritten: [now[0]] })
      } else {
        rules.has_one_in_front(before.next_key, date, earlier, now)
          and identical(outcome, Outcome { new_rows: [now[0]] })
      })
      and after.facts_of(natural_key) == before.facts_of(natural_key)
      and Int(after.next_key) == Int(before.next_key) + outcome.new_rows.size
      and keeps_others(natural_key, before, after)
  }
}

// What an accepted change does.
pub spec fn is_applied(
  change: Change,
  before: Dimension,
  after: Dimension,
  outcome: Outcome,
) -> Bool {
  earlier = before.versions_of(change.natural_key)
  now = after.versions_of(change.natural_key)
  rules.keeps_versions(earlier, now)
    and rules.keeps_days_before(change.date, earlier, now)
    and rules.takes_effect(change, earlier, now)
    and rules.fills_in_changed(change, earlier, now)
    and rules.reports_rows(outcome, earlier, now)
    and rules.lists_rows_once(outcome, change.date, earlier)
    and rules.all_belong_to(change.natural_key, outcome.rewritten)
    and rules.all_belong_to(change.natural_key, outcome.new_rows)
    and rules.reports_facts(
      outcome.reassigned,
      before.facts_of(change.natural_key),
      after.facts_of(change.natural_key),
    )
    and (every row in outcome.new_rows { before.next_key <= row.key < after.next_key })
    and Int(after.next_key) == Int(before.next_key) + outcome.new_rows.size
    and keeps_others(change.natural_key, before, after)
}

// The record at `place` is the last of its repeats, and the reason is the first that's true of
// them. This restates `fault_of` on purpose: if they shared code, one slip would change both.
pub spec fn Dimension.is_at_fault(
  self,
  records: [Record],
  place: Int,
  reason: Refusal,
  may_split: Bool,
) -> Bool {
  opaque
  rules.is_last(records, place) and {
    record = records[place]
    versions = @versions_of(record.natural_key)
    rules.names_nothing(records, record) == (reason is :no_values) and match reason {
      :no_values => true
      :before_first_version(first_day) =>
        versions.size > 0 and record.date < first_day == versions[0].valid_from
      :inside_closed_version(key) => not may_split and any row in versions {
        row.key == key
          and row.valid_to is not none
          and rules.is_true_on(row, record.date)
          and not rules.has_last_values(row, records, record)
      }
      :unknown_natural_key | :natural_key_exists | :out_of_keys => false
    }
  }
}

pub spec fn Dimension.finds_fault(self, records: [Record], may_split: Bool) -> Bool {
  any place in 0..records.size {
    any reason: Refusal { @is_at_fault(records, place, reason, may_split) }
  }
}

// The refusal lists just the records that are at fault. Or there are none, and there are fewer keys
// left than records.
pub spec fn Dimension.can_refuse(
  self,
  refusal: BadExtract,
  records: [Record],
  may_split: Bool,
) -> Bool {
  match refusal {
    :at_fault(faults) => faults.size > 0 and @lists_faults(faults, records, may_split)
    :out_of_keys =>
      not @finds_fault(records, may_split) and Int(@next_key) + records.size > Int.max_value()
  }
}

pub spec fn Dimension.lists_faults(
  self,
  faults: [Fault],
  records: [Record],
  may_split: Bool,
) -> Bool {
  opaque
  is_in_list_order(faults)
    and (every fault in faults { @is_at_fault(records, fault.place, fault.reason, may_split) })
    and every place in 0..records.size {
      every reason: Refusal {
        if @is_at_fault(records, place, reason, may_split) {
          any fault in faults { fault.place == place and fault.reason == reason }
        }
      }
    }
}

spec fn is_in_list_order(faults: [Fault]) -> Bool {
  every j in 0..faults.size {
    every i in 0..j { faults[i].place < faults[j].place }
  }
}

// Each record has values that count, and they're all true on its date.
pub spec fn Dimension.has_taken(self, records: [Record]) -> Bool {
  opaque
  every record in records { @has_values_of(records, record) }
}

spec fn Dimension.has_values_of(self, records: [Record], record: Record) -> Bool {
  not rules.names_nothing(records, record) and any row in @versions_of(record.natural_key) {
    rules.is_true_on(row, record.date) and rules.has_last_values(row, records, record)
  }
}

// What an accepted extract does.
pub spec fn is_extract_applied(
  records: [Record],
  before: Dimension,
  after: Dimension,
  outcome: Outcome,
) -> Bool {
  after.has_taken(records)
    and keeps_histories(records, before, after)
    and is_net(outcome, before, after)
    and has_keys_between(before.next_key, after.next_key, outcome.new_rows)
}

// No member's past is altered but by its own records, and one that has none is untouched.
pub spec fn keeps_histories(records: [Record], before: Dimension, after: Dimension) -> Bool {
  opaque
  every natural_key: Text {
    rules.keeps_history(records, before.versions_of(natural_key), after.versions_of(natural_key))
      and (is_untouched(natural_key, before, after)
        or any record in records { record.natural_key == natural_key })
  }
}

// The rows have the keys from `first` up to `next`, with none skipped.
pub spec fn has_keys_between(first: SurrogateKey, next: SurrogateKey, new_rows: [Row]) -> Bool {
  opaque
  every key: SurrogateKey { rules.has_key(new_rows, key) == (first <= key < next) }
}

pub spec fn is_net(outcome: Outcome, before: Dimension, after: Dimension) -> Bool {
  has_net_rows(outcome.rewritten, outcome.new_rows, before, after)
    and has_net_moves(outcome.reassigned, before, after)
}

// Just the versions that are different or new are listed, once each and as they now are.
pub spec fn has_net_rows(
  rewritten: [Row],
  new_rows: [Row],
  before: Dimension,
  after: Dimension,
) -> Bool {
  opaque
  (every natural_key: Text {
    every row in after.versions_of(natural_key) {
      rules.lists(before.versions_of(natural_key), row)
        or rules.lists(rewritten, row)
        or rules.lists(new_rows, row)
    }
  })
    and (every row in rewritten {
      rules.lists(after.versions_of(row.natural_key), row)
        and rules.has_key(before.versions_of(row.natural_key), row.key)
        and not before.versions_of(row.natural_key).has(row)
    })
    and (every row in new_rows {
      rules.lists(after.versions_of(row.natural_key), row)
        and not rules.has_key(before.versions_of(row.natural_key), row.key)
    })
    and rules.has_distinct_keys(rewritten)
    and rules.has_distinct_keys(new_rows)
}

// No fact is lost, and just those whose keys are different are listed, once each.
pub spec fn has_net_moves(moves: [Reassignment], before: Dimension, after: Dimension) -> Bool {
  opaque
  moves.all_distinct(move => move.fact)
    and (every natural_key: Text {
      rules.lists_moves(moves, before.facts_of(natural_key), after.facts_of(natural_key))
    })
    and every move in moves {
      any natural_key: Text {
        rules.is_made(move, before.facts_of(natural_key), after.facts_of(natural_key))
      }
    }
}

pub spec fn is_untouched(natural_key: Text, before: Dimension, after: Dimension) -> Bool {
  identical(after.histories.get(natural_key), before.histories.get(natural_key))
}

// Every other natural key has the versions and the facts that it had.
pub spec fn keeps_others(natural_key: Str, before: Dimension, after: Dimension) -> Bool {
  every other: Text {
    other == natural_key or identical(after.histories.get(other), before.histories.get(other))
  }
}
