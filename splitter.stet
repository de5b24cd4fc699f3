// Applies dated attribute changes to the versioned rows of a warehouse dimension. This file has all
// the public calls, and splitter/terms.stet defines the terms of their claims.

pub module

part splitter/extracts, splitter/loading, splitter/terms, proofs/splitter

import time { Date }
import ./draft { Draft }
import ./extract { Entry }
import ./history { History }
import ./lemmas
import ./rows
import ./rules
import ./tails

pub type SurrogateKey = rows.SurrogateKey
pub type FactId = rows.FactId
pub type Row = rows.Row
pub type Fact = rows.Fact
pub type Change = rows.Change
pub type Record = rows.Record
pub type Outcome = rows.Outcome
pub type Reassignment = rows.Reassignment
pub type Refusal = rows.Refusal
pub type Fault = rows.Fault
pub type BadExtract = rows.BadExtract
pub type BadRows = rows.BadRows
pub type BadFact = rows.BadFact

// It's unique because a copy would give out the same keys as the original.
pub unique type Dimension {
  histories: Map<Text, History>,
  natural_keys: Map<SurrogateKey, Text>,
  fact_ids: Set<FactId> = Set(),
  // The natural key that each fact belongs to.
  fact_owners: ProofOnly<SpecMap<FactId, Text>> = proof_only(SpecMap<FactId, Text>()),
  // The key that the next new version gets. Save it with the rows, for the next `load`.
  pub readonly next_key: SurrogateKey,
}
  // No two natural keys share a surrogate key, and no key that's in use can be given out.
  claim every natural_key, history in @histories {
    every row in history.rows() { @natural_keys.get(row.key) == natural_key }
  }
  claim every key, natural_key in @natural_keys { key < @next_key and @histories.has(natural_key) }
  claim every natural_key, history in @histories {
    rules.all_belong_to(natural_key, history.rows())
  }
  claim every method { @next_key >= old @next_key }
  // `fact_ids` has just the ids that are in use, and no two natural keys share one.
  claim every natural_key, history in @histories {
    every id in history.fact_ids() { @fact_owners.get(id) == natural_key }
  }
  claim every id: FactId { @fact_ids.has(id) == @fact_owners.has(id) }
  claim every id: FactId {
    if @fact_owners.get(id) is some(natural_key) {
      @histories.get(natural_key) is some(history) and history.fact_ids().has(id)
    }
  }
  // Only the opt-outs can change a closed version.
  claim every pub method except [apply_splitting_closed, apply_extract_splitting_closed] {
    every natural_key: Text {
      rules.keeps_closed_versions((old self).versions_of(natural_key), @versions_of(natural_key))
    }
  }

// Takes all the versions of some natural keys, in any order. `next_key` has to be above every key
// that the warehouse has ever used, including those of rows that were deleted or aren't loaded.
pub fn Dimension.load(versions: [Row], next_key: SurrogateKey) -> Dimension fails BadRows {
  claim succeeds == rules.are_sound(versions, next_key)
  claim if succeeds { is_loaded(versions, result) and result.next_key == next_key }

  natural_keys = natural_keys_of(versions, next_key)
  histories = histories_of(versions)
  prove every natural_key, history in histories {
    every row in history.rows() {
      row.natural_key == natural_key and rules.lists(versions, row)
    }
  }

  Dimension { histories, natural_keys, next_key }
}

// Starts the history of a new customer or product, and returns its first version.
pub fn Dimension.add_member(
  edit self,
  natural_key: Str,
  date: Date,
  attributes: Map<Text, Text>,
) -> Row fails Refusal {
  claim succeeds == ((old self).versions_of(natural_key).is_empty() and (old self).has_key_left())
  claim if succeeds {
    identical(result, Row { key: old @next_key, natural_key, valid_from: date, attributes })
      and Int(@next_key) == Int(old @next_key) + 1
      and identical(@versions_of(natural_key), [result])
      and @facts_of(natural_key).is_empty()
      and keeps_others(natural_key, old self, self)
  } else {
    identical(self, old self)
  }

  if @histories.has(natural_key) { fail :natural_key_exists }

  key = @next_key
  @next_key = rows.key_after(key) else fail :out_of_keys
  @natural_keys[key] = natural_key
  first = Row { key, natural_key, valid_from: date, attributes }
  @histories[natural_key] = History.new(first)
  first
}

// Makes `date` a member's first day, so that a fact on that date has a key. It does nothing if a
// version already covers the date. A first version that's open and has nothing in `changed` moves
// back. Any other stays as it is, and a new version with its values goes in front.
pub fn Dimension.start_earlier(edit self, natural_key: Str, date: Date) -> Outcome fails Refusal {
  spec versions = (old self).versions_of(natural_key)

  claim succeeds == (old self).accepts_start(natural_key, date)
  claim if succeeds {
    is_started(natural_key, date, old self, self, result)
  } else {
    identical(self, old self)
  }

  claim if fails reason {
    if versions.is_empty() {
      reason is :unknown_natural_key
    } else {
      reason is :out_of_keys and not @has_key_left()
    }
  }

  edit history = @histories.get(natural_key) else fail :unknown_natural_key
  prove identical(versions[0], history.row_at(0))
  proof lemmas.every_day_is_covered_from_the_first(versions, date)
  if history.row_at(0).valid_from <= date { return Outcome {} }
  if history.can_move_first_back() { return history.move_first_back(date) }

  key = @next_key
  @next_key = rows.key_after(key) else fail :out_of_keys
  @natural_keys[key] = natural_key
  prove every was in history.rows() { @natural_keys.get(was.key) == natural_key }
  history.put_version_in_front(key, date)
}

// Adds one of the warehouse's facts, so that later changes can reassign it. For a new fact, get its
// key from `key_on`.
pub fn Dimension.add_fact(edit self, fact: Fact) fails BadFact {
  claim succeeds == (old self).accepts_fact(fact)
  claim if succeeds {
    @natural_keys.get(fact.key) is some(owner)
      and @facts_of(owner) == (old self).facts_of(owner) + [fact]
      and identical(@versions_of(owner), (old self).versions_of(owner))
      and @next_key == old @next_key
      and keeps_others(owner, old self, self)
  } else {
    identical(self, old self)
  }

  prove if @fact_owners.get(fact.id) is some(owner) { rules.has_id(@facts_of(owner), fact.id) }
  if @fact_ids.has(fact.id) { fail :duplicate_id(fact.id) }
  natural_key = @natural_keys.get(fact.key) else fail :unknown_key(fact.id, fact.key)
  @histories[natural_key].add_fact(fact)
  _ = @fact_ids.add(fact.id)
  @fact_owners = proof_only(@fact_owners.with_entry(fact.id, natural_key))
}

// Applies a change that's dated in the open version, by closing that version and starting a new
// one. A change that's dated on the open version's first day rewrites it instead.
pub fn Dimension.apply(edit self, change: Change) -> Outcome fails Refusal {
  claim succeeds == (old self).accepts(change, may_split: false)
  claim if fails reason { (old self).has_grounds(reason, change, may_split: false) }
  claim if succeeds {
    is_applied(change, old self, self, result)
  } else {
    identical(self, old self)
  }

  outcome = @apply_change(change, may_split: false)
  spec name = change.natural_key
  proof lemmas.closed_versions_are_past(
    change.date,
    (old self).versions_of(name),
    @versions_of(name),
  )
  outcome
}

// Like `apply`, but also accepts a change that's dated inside a closed version. It cuts that
// version at the date, and carries each value forward until a later version changes that attribute.
pub restricted fn Dimension.apply_splitting_closed(edit self, change: Change) -> Outcome
    fails Refusal {
  weakens "Closed versions are rewritten and their facts are moved, so past reports can change."
  claim succeeds == (old self).accepts(change, may_split: true)
  claim if fails reason { (old self).has_grounds(reason, change, may_split: true) }
  claim if succeeds {
    is_applied(change, old self, self, result)
  } else {
    identical(self, old self)
  }

  @apply_change(change, may_split: true)
}

fn Dimension.apply_change(edit self, change: Change, may_split: Bool) -> Outcome fails Refusal {
  claim succeeds == (old self).accepts(change, may_split)
  claim if fails reason { (old self).has_grounds(reason, change, may_split) }
  claim if succeeds {
    is_applied(change, old self, self, result)
  } else {
    identical(self, old self)
  }

  if change.values.is_empty() { fail :no_values }
  edit history = @histories.get(change.natural_key) else fail :unknown_natural_key
  position =
    history.position_on(change.date) else fail :before_first_version(history.row_at(0).valid_from)

  row = history.row_at(position)
  prove identical((old self).versions_of(change.natural_key)[position], row)
  if row.is_closed() and not may_split { fail :inside_closed_version(row.key) }

  new_key = @next_key
  if row.valid_from < change.date {
    @next_key = rows.key_after(new_key) else fail :out_of_keys
    @natural_keys[new_key] = change.natural_key
  }

  prove every was in history.rows() { @natural_keys.get(was.key) == change.natural_key }
  history.apply(position, change, new_key)
}

// Takes whole records, changed or not, for any natural keys and in any order, and applies what's
// different in them. It takes all of them or none, and refuses one that differs from a closed
// version. An unknown natural key starts a member, so load every member that the records name.
pub fn Dimension.apply_extract(edit self, records: [Record]) -> Outcome fails BadExtract {
  claim if succeeds {
    not (old self).finds_fault(records, may_split: false)
      and is_extract_applied(records, old self, self, result)
  } else {
    identical(self, old self)
  }

  claim if fails refusal { (old self).can_refuse(refusal, records, may_split: false) }
  claim if (old self).has_taken(records) {
    succeeds and rules.is_empty(result) and identical(self, old self)
  }

  @apply_records(records, may_split: false)
}

// Like `apply_extract`, but also accepts a record that differs from a closed version, and applies
// its differences as `apply_splitting_closed` would.
pub restricted fn Dimension.apply_extract_splitting_closed(edit self, records: [Record]) -> Outcome
    fails BadExtract {
  weakens "Closed versions are rewritten and their facts are moved, so past reports can change."
  claim if succeeds {
    not (old self).finds_fault(records, may_split: true)
      and is_extract_applied(records, old self, self, result)
  } else {
    identical(self, old self)
  }

  claim if fails refusal { (old self).can_refuse(refusal, records, may_split: true) }
  claim if (old self).has_taken(records) {
    succeeds and rules.is_empty(result) and identical(self, old self)
  }

  @apply_records(records, may_split: true)
}

// Returns the key of the version that covers a date, if there is one.
pub fn Dimension.key_on(self, natural_key: Str, date: Date) -> SurrogateKey? {
  spec versions = @versions_of(natural_key)

  claim (result is none) == (versions.is_empty() or date < versions[0].valid_from)
  claim if result is some(key) {
    any row in versions { row.key == key and rules.is_true_on(row, date) }
  }

  (try @histories.get(natural_key)).key_on(date)
}

// Returns a natural key's versions from the earliest to the latest. An unknown key has none.
pub fn Dimension.versions_of(self, natural_key: Str) -> List<Row> {
  claim result.is_empty() or rules.is_unbroken(result)
  claim rules.all_belong_to(natural_key, result) and rules.has_distinct_keys(result)
  claim every date: Date { not rules.has_two_versions_on(result, date) }

  history = @histories.get(natural_key) else return []
  proof lemmas.unbroken_rows_never_overlap(history.rows())
  history.rows()
}

// Returns the facts that point to a natural key's versions, in the order they were added.
pub fn Dimension.facts_of(self, natural_key: Str) -> List<Fact> {
  claim rules.has_distinct_ids(result)
  claim every fact in result { rules.points_to_its_version(fact, @versions_of(natural_key)) }

  history = @histories.get(natural_key) else return []
  history.facts()
}
