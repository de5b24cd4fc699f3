// Applies dated attribute changes to the versioned rows of a warehouse dimension.

pub module

part proofs/splitter

import time { Date }
import ./draft { Draft }
import ./extract { Entry }
import ./history { History }
import ./lemmas
import ./rows
import ./rules

pub type SurrogateKey = rows.SurrogateKey
pub type FactId = rows.FactId
pub type Row = rows.Row
pub type Fact = rows.Fact
pub type Change = rows.Change
pub type Record = rows.Record
pub type Outcome = rows.Outcome
pub type Reassignment = rows.Reassignment
pub type Refusal = rows.Refusal
pub type Fault = rows.Fault
pub type BadExtract = rows.BadExtract
pub type BadRows = rows.BadRows
pub type BadFact = rows.BadFact

// It's unique because a copy would give out the same keys as the original.
pub unique type Dimension {
  histories: Map<Text, History>,
  natural_keys: Map<SurrogateKey, Text>,
  fact_ids: Set<FactId> = Set(),
  // The natural key that each fact belongs to.
  fact_owners: ProofOnly<SpecMap<FactId, Text>> = proof_only(SpecMap<FactId, Text>()),
  // The key that the next new version gets. Save it with the rows, for the next `load`.
  pub readonly next_key: SurrogateKey,
}
  // No two natural keys share a surrogate key, and no key that's in use can be given out.
  claim every natural_key, history in @histories {
    every row in history.rows() { @natural_keys.get(row.key) == natural_key }
  }
  claim every key, natural_key in @natural_keys { key < @next_key and @histories.has(natural_key) }
  claim every natural_key, history in @histories {
    rules.all_belong_to(natural_key, history.rows())
  }
  claim every method { @next_key >= old @next_key }
  // `fact_ids` has just the ids that are in use, and no two natural keys share one.
  claim every natural_key, history in @histories {
    every id in history.fact_ids() { @fact_owners.get(id) == natural_key }
  }
  claim every id: FactId { @fact_ids.has(id) == @fact_owners.has(id) }
  claim every id: FactId {
    if @fact_owners.get(id) is some(natural_key) {
      @histories.get(natural_key) is some(history) and history.fact_ids().has(id)
    }
  }
  // Only the opt-outs can change a closed version.
  claim every pub method except [apply_splitting_closed, apply_extract_splitting_closed] {
    every natural_key: Text {
      rules.keeps_closed_versions((old self).versions_of(natural_key), @versions_of(natural_key))
    }
  }

// Takes all the versions of some natural keys, in any order. `next_key` has to be above every key
// that the warehouse has ever used, including those of rows that were deleted or aren't loaded.
pub fn Dimension.load(versions: [Row], next_key: SurrogateKey) -> Dimension fails BadRows {
  claim succeeds == rules.are_sound(versions, next_key)
  claim if succeeds { is_loaded(versions, result) and result.next_key == next_key }

  natural_keys = natural_keys_of(versions, next_key)
  histories = histories_of(versions)
  prove every natural_key, history in histories {
    every row in history.rows() {
      row.natural_key == natural_key and rules.lists(versions, row)
    }
  }

  Dimension { histories, natural_keys, next_key }
}

fn natural_keys_of(versions: [Row], next_key: SurrogateKey) -> Map<SurrogateKey, Text>
    fails BadRows {
  claim succeeds
    == (rules.has_distinct_keys(versions) and every row in versions { row.key < next_key })
  claim if succeeds {
    (every row in versions { result.get(row.key) == row.natural_key })
      and every key, natural_key in result {
        any row in versions { row.key == key and row.natural_key == natural_key }
      }
  }

  var natural_keys = Map<SurrogateKey, Text>()
  for at, row in versions {
    invariant every key, name in natural_keys {
      any done in versions[..at] { done.key == key and done.natural_key == name }
    }

    if row.key >= next_key { fail :key_not_below_next(row.key) }
    if natural_keys.has(row.key) { fail :duplicate_key(row.key) }
    natural_keys[row.key] = row.natural_key
  }

  natural_keys
}

fn histories_of(versions: [Row]) -> Map<Text, History> fails BadRows {
  proved require rules.has_distinct_keys(versions)
  claim succeeds == rules.all_fit(versions)
  claim if succeeds {
    (every row in versions { result.has(row.natural_key) })
      and every natural_key, history in result {
        is_permutation(history.rows(), rules.rows_of(natural_key, versions))
          and history.facts().is_empty()
      }
  }

  var histories = Map<Text, History>()
  groups = versions.group_by(row => row.natural_key)
  for natural_key, group in groups {
    invariant every name, _ in groups { _rest.has(name) or histories.has(name) }
    invariant every name, history in histories {
      is_permutation(history.rows(), rules.rows_of(name, versions))
        and history.facts().is_empty()
        and rules.all_fit(rules.rows_of(name, versions))
    }

    prove identical(group, rules.rows_of(natural_key, versions))
    proof lemmas.group_fits(natural_key, versions)
    histories[natural_key] = History.of(group)
  }

  proof lemmas.groups_fit(versions)
  histories
}

// Starts the history of a new customer or product, and returns its first version.
pub fn Dimension.add_member(
  edit self,
  natural_key: Str,
  date: Date,
  attributes: Map<Text, Text>,
) -> Row fails Refusal {
  claim succeeds == ((old self).versions_of(natural_key).is_empty() and (old self).has_key_left())
  claim if succeeds {
    identical(result, Row { key: old @next_key, natural_key, valid_from: date, attributes })
      and Int(@next_key) == Int(old @next_key) + 1
      and identical(@versions_of(natural_key), [result])
      and @facts_of(natural_key).is_empty()
      and keeps_others(natural_key, old self, self)
  } else {
    identical(self, old self)
  }

  if @histories.has(natural_key) { fail :natural_key_exists }

  key = @next_key
  @next_key = rows.key_after(key) else fail :out_of_keys
  @natural_keys[key] = natural_key
  first = Row { key, natural_key, valid_from: date, attributes }
  @histories[natural_key] = History.new(first)
  first
}

// Makes `date` a member's first day, so that a fact on that date has a key. It does nothing if a
// version already covers the date. A first version that's open and has nothing in `changed` moves
// back. Any other stays as it is, and a new version with its values goes in front.
pub fn Dimension.start_earlier(edit self, natural_key: Str, date: Date) -> Outcome fails Refusal {
  spec versions = (old self).versions_of(natural_key)

  claim succeeds == (old self).accepts_start(natural_key, date)
  claim if succeeds {
    is_started(natural_key, date, old self, self, result)
  } else {
    identical(self, old self)
  }

  claim if fails reason {
    if versions.is_empty() {
      reason is :unknown_natural_key
    } else {
      reason is :out_of_keys and not @has_key_left()
    }
  }

  edit history = @histories.get(natural_key) else fail :unknown_natural_key
  first = history.row_at(0)
  prove identical(versions[0], first)
  proof lemmas.every_day_is_covered_from_the_first(versions, date)
  if first.valid_from <= date { return Outcome {} }
  if not first.is_closed() and first.changed.is_empty() {
    history.start_earlier(date)
    return Outcome { rewritten: [history.row_at(0)] }
  }

  front = Row {
    ..first,
    key: @next_key,
    valid_from: date,
    valid_to: first.valid_from,
    changed: Set(),
  }

  @next_key = rows.key_after(front.key) else fail :out_of_keys
  @natural_keys[front.key] = natural_key
  history.put_in_front(front)
  prove every was in versions { @natural_keys.get(was.key) == natural_key }
  prove every i in 1..history.rows().size { identical(history.rows()[i], versions[i - 1]) }
  prove every i in 0..history.rows().size {
    @natural_keys.get(history.rows()[i].key) == natural_key
  }

  Outcome { new_rows: [front] }
}

// Adds one of the warehouse's facts, so that later changes can reassign it. For a new fact, get its
// key from `key_on`.
pub fn Dimension.add_fact(edit self, fact: Fact) fails BadFact {
  claim succeeds == (old self).accepts_fact(fact)
  claim if succeeds {
    @natural_keys.get(fact.key) is some(owner)
      and @facts_of(owner) == (old self).facts_of(owner) + [fact]
      and identical(@versions_of(owner), (old self).versions_of(owner))
      and @next_key == old @next_key
      and keeps_others(owner, old self, self)
  } else {
    identical(self, old self)
  }

  prove if @fact_owners.get(fact.id) is some(owner) { rules.has_id(@facts_of(owner), fact.id) }
  if @fact_ids.has(fact.id) { fail :duplicate_id(fact.id) }
  natural_key = @natural_keys.get(fact.key) else fail :unknown_key(fact.id, fact.key)
  @histories[natural_key].add_fact(fact)
  _ = @fact_ids.add(fact.id)
  @fact_owners = proof_only(@fact_owners.with_entry(fact.id, natural_key))
}

// Applies a change that's dated in the open version, by closing that version and starting a new
// one. A change that's dated on the open version's first day rewrites it instead.
pub fn Dimension.apply(edit self, change: Change) -> Outcome fails Refusal {
  claim succeeds == (old self).accepts(change, may_split: false)
  claim if fails reason { (old self).has_grounds(reason, change, may_split: false) }
  claim if succeeds {
    is_applied(change, old self, self, result)
  } else {
    identical(self, old self)
  }

  outcome = @apply_change(change, may_split: false)
  spec name = change.natural_key
  proof lemmas.closed_versions_are_past(
    change.date,
    (old self).versions_of(name),
    @versions_of(name),
  )
  outcome
}

// Like `apply`, but also accepts a change that's dated inside a closed version. It cuts that
// version at the date, and carries each value forward until a later version changes that attribute.
pub restricted fn Dimension.apply_splitting_closed(edit self, change: Change) -> Outcome
    fails Refusal {
  weakens "Closed versions are rewritten and their facts are moved, so past reports can change."
  claim succeeds == (old self).accepts(change, may_split: true)
  claim if fails reason { (old self).has_grounds(reason, change, may_split: true) }
  claim if succeeds {
    is_applied(change, old self, self, result)
  } else {
    identical(self, old self)
  }

  @apply_change(change, may_split: true)
}

fn Dimension.apply_change(edit self, change: Change, may_split: Bool) -> Outcome fails Refusal {
  claim succeeds == (old self).accepts(change, may_split)
  claim if fails reason { (old self).has_grounds(reason, change, may_split) }
  claim if succeeds {
    is_applied(change, old self, self, result)
  } else {
    identical(self, old self)
  }

  if change.values.is_empty() { fail :no_values }
  edit history = @histories.get(change.natural_key) else fail :unknown_natural_key
  position =
    history.position_on(change.date) else fail :before_first_version(history.row_at(0).valid_from)

  row = history.row_at(position)
  prove identical((old self).versions_of(change.natural_key)[position], row)
  if row.is_closed() and not may_split { fail :inside_closed_version(row.key) }

  new_key = @next_key
  if row.valid_from < change.date {
    @next_key = rows.key_after(new_key) else fail :out_of_keys
    @natural_keys[new_key] = change.natural_key
  }

  prove every was in history.rows() { @natural_keys.get(was.key) == change.natural_key }
  history.apply(position, change, new_key)
}

// Takes whole records, changed or not, for any natural keys and in any order, and applies what's
// different in them. It takes all of them or none, and refuses one that differs from a closed
// version. An unknown natural key starts a member, so load every member that the records name.
pub fn Dimension.apply_extract(edit self, records: [Record]) -> Outcome fails BadExtract {
  claim if succeeds {
    not (old self).finds_fault(records, may_split: false)
      and is_extract_applied(records, old self, self, result)
  } else {
    identical(self, old self)
  }

  claim if fails refusal { (old self).can_refuse(refusal, records, may_split: false) }
  claim if (old self).has_taken(records) {
    succeeds and rules.is_empty(result) and identical(self, old self)
  }

  @apply_records(records, may_split: false)
}

// Like `apply_extract`, but also accepts a record that differs from a closed version, and applies
// its differences as `apply_splitting_closed` would.
pub restricted fn Dimension.apply_extract_splitting_closed(edit self, records: [Record]) -> Outcome
    fails BadExtract {
  weakens "Closed versions are rewritten and their facts are moved, so past reports can change."
  claim if succeeds {
    not (old self).finds_fault(records, may_split: true)
      and is_extract_applied(records, old self, self, result)
  } else {
    identical(self, old self)
  }

  claim if fails refusal { (old self).can_refuse(refusal, records, may_split: true) }
  claim if (old self).has_taken(records) {
    succeeds and rules.is_empty(result) and identical(self, old self)
  }

  @apply_records(records, may_split: true)
}

fn Dimension.apply_records(edit self, records: [Record], may_split: Bool) -> Outcome
    fails BadExtract {
  claim if succeeds {
    not (old self).finds_fault(records, may_split)
      and is_extract_applied(records, old self, self, result)
  } else {
    identical(self, old self)
  }

  claim if fails refusal { (old self).can_refuse(refusal, records, may_split) }
  claim if (old self).has_taken(records) {
    succeeds and rules.is_empty(result) and identical(self, old self)
  }

  claim may_split or keeps_all_closed(old self, self)

  entries = extract.merge_repeats(records)
  faults = @faults_of(entries, may_split)
  proof faults_are_the_records(self, records, entries, faults, may_split)
  proof taken_entries_match(self, records, entries, may_split)
  if faults.size > 0 { fail :at_fault(faults) }

  // Only drafting shows whether the keys will last, so nothing is changed until it's done.
  var drafts = @start_drafts(entries)
  prove if @has_taken(records) { drafts.is_empty() }
  spec started = drafts
  spec merged = entries
  proof drafts_are_started(self, entries, drafts, may_split)
  next_key = extract.fill_drafts(edit drafts, entries, @next_key) else fail :out_of_keys
  proof filled_drafts_fit(self, merged, started, drafts, next_key)
  spec filled = drafts
  outcome = @apply_drafts(drafts, next_key)
  proof drafts_apply_the_records(records, merged, started, filled, old self, self, may_split)
  proof new_keys_are_in_a_row(merged, started, filled, old self, self, outcome)
  outcome
}

fn Dimension.faults_of(self, entries: [Entry], may_split: Bool) -> List<Fault> {
  proved require entries.all_distinct(entry => entry.place)
  claim are_faults(self, entries, result, may_split) and is_in_list_order(result)

  var faults = List<Fault>()
  for at, entry in entries {
    invariant are_faults(self, entries[..at], faults, may_split)
    invariant faults.all_distinct(fault => fault.place)

    if @fault_of(entry.record, may_split) is some(reason) {
      faults.push(Fault { place: entry.place, reason })
    }
  }

  faults.sort_by(fault => fault.place)
  faults
}

fn Dimension.fault_of(self, record: Record, may_split: Bool) -> Refusal? {
  claim every reason: Refusal {
    (result == reason) == is_against(reason, record, @versions_of(record.natural_key), may_split)
  }

  if record.values.is_empty() { return :no_values }
  history = try @histories.get(record.natural_key)
  position =
    history.position_on(record.date) else return :before_first_version(history.row_at(0).valid_from)

  row = history.row_at(position)
  if may_split or not row.is_closed() or row.matches(record.values) { return none }
  :inside_closed_version(row.key)
}

// Returns a draft for each member that's new or that a record differs from. Most are neither. A
// draft leaves out the versions that end before its member's earliest record, which can't change.
fn Dimension.start_drafts(self, entries: [Entry]) -> Map<Text, Draft> {
  claim are_needed(self, entries, result)

  first_dates = @first_dates(entries)
  var drafts = Map<Text, Draft>()
  for natural_key, date in first_dates {
    invariant every name: Text {
      drafts.has(name) == (first_dates.has(name) and not _rest.has(name))
    }

    invariant every name, started in drafts {
      is_begun(started, @versions_of(name), first_dates[name])
    }

    drafts[natural_key] = @start_draft(natural_key, date)
  }

  drafts
}

// Returns the date of the earliest record of each member that needs a draft.
fn Dimension.first_dates(self, entries: [Entry]) -> Map<Text, Date> {
  claim has_differing(self, entries, result) and are_no_later(result, entries)

  var dates = Map<Text, Date>()
  for at, entry in entries {
    invariant has_differing(self, entries[..at], dates)

    natural_key = entry.record.natural_key
    if not dates.has(natural_key) and not @matches(entry.record) {
      dates[natural_key] = entry.record.date
    }
  }

  // A night's records mostly share one date, and then none has to be looked up again.
  latest = dates.values().max() else return dates
  spec differing = dates
  for at, entry in entries {
    invariant every name: Text { dates.has(name) == differing.has(name) }
    invariant are_no_later(dates, entries[..at]) and every _, date in dates { date <= latest }

    if entry.record.date >= latest { continue }
    edit date = dates.get(entry.record.natural_key) else continue
    if entry.record.date < date { date = entry.record.date }
  }

  dates
}

fn Dimension.start_draft(self, natural_key: Str, date: Date) -> Draft {
  claim is_begun(result, @versions_of(natural_key), date)

  history = @histories.get(natural_key) else return Draft.new([])
  Draft.new(history.rows_from(date))
}

fn Dimension.matches(self, record: Record) -> Bool {
  claim result == rules.is_true_in(record, @versions_of(record.natural_key))

  history = @histories.get(record.natural_key) else return false
  position = history.position_on(record.date) else return false
  prove identical(@versions_of(record.natural_key)[position], history.row_at(position))
  history.row_at(position).matches(record.values)
}

fn Dimension.apply_drafts(
  edit self,
  take drafts: Map<Text, Draft>,
  next_key: SurrogateKey,
) -> Outcome {
  proved require next_key >= @next_key and fit(drafts, self, next_key)
  claim @next_key == next_key and is_net(result, old self, self)
  claim every natural_key: Text {
    is_drafted(natural_key, (old drafts).get(natural_key), old self, self)
  }

  claim if (old drafts).is_empty() and next_key == old @next_key {
    rules.is_empty(result) and identical(self, old self)
  }

  @next_key = next_key
  var outcome = Outcome {}
  proof nothing_is_net(old self, self)
  spec var left = (old drafts).keys()
  for natural_key, finished in take drafts {
    // The outcome is net for the members that are done, and those that are left are untouched.
    invariant @next_key == next_key and is_net(outcome, old self, self)
    invariant every name: Text {
      is_drafted(name, if left.has(name) { none } else { (old drafts).get(name) }, old self, self)
    }

    spec left = left[1..]
    spec before = self
    spec so_far = outcome
    proof draft_can_replace(natural_key, old drafts, old self, self)
    own = @replace_versions(natural_key, finished)
    spec added = own
    outcome.rewritten.append(own.rewritten)
    outcome.new_rows.append(own.new_rows)
    outcome.reassigned.append(own.reassigned)
    proof outcomes_add_up(natural_key, old self, before, self, so_far, added, outcome)
  }

  spec unsorted = outcome
  outcome.new_rows.sort_by(row => row.key)
  proof sorting_keeps_it_net(unsorted, outcome, old self, self)
  outcome
}

fn Dimension.replace_versions(edit self, natural_key: Str, take finished: Draft) -> Outcome {
  spec earlier = (old self).versions_of(natural_key)
  spec versions = (old finished).applied_to(earlier)

  proved require @can_take(natural_key, finished)
  claim lemmas.is_settled(earlier, versions, @versions_of(natural_key))
  claim is_reported(natural_key, result, old self, self)
  claim keeps_others(natural_key, old self, self) and @next_key == old @next_key

  outcome = if edit @histories.get(natural_key) is some(history) {
    kept = history.size() - finished.original.size
    history.replace_rows(kept, finished.into_rows())
  } else {
    @histories[natural_key] = History.of_unbroken(finished.rows)
    Outcome { new_rows: finished.into_rows() }
  }

  spec now = @histories[natural_key].rows()
  proof keys_are_owned(old self)
  proof only_new_rows_need_owners(natural_key, old self, versions, now, outcome)
  record_owner(edit @natural_keys, outcome.new_rows, natural_key)
  outcome
}

fn record_owner(edit natural_keys: Map<SurrogateKey, Text>, new_rows: [Row], natural_key: Str) {
  claim every key: SurrogateKey {
    natural_keys.get(key)
      == if rules.has_key(new_rows, key) { some(natural_key) } else { (old natural_keys).get(key) }
  }

  for row in new_rows { natural_keys[row.key] = natural_key }
}

// Returns the key of the version that covers a date, if there is one.
pub fn Dimension.key_on(self, natural_key: Str, date: Date) -> SurrogateKey? {
  spec versions = @versions_of(natural_key)

  claim (result is none) == (versions.is_empty() or date < versions[0].valid_from)
  claim if result is some(key) {
    any row in versions { row.key == key and rules.is_true_on(row, date) }
  }

  (try @histories.get(natural_key)).key_on(date)
}

// Returns a natural key's versions from the earliest to the latest. An unknown key has none.
pub fn Dimension.versions_of(self, natural_key: Str) -> List<Row> {
  claim result.is_empty() or rules.is_unbroken(result)
  claim rules.all_belong_to(natural_key, result) and rules.has_distinct_keys(result)
  claim every date: Date { not rules.has_two_versions_on(result, date) }

  history = @histories.get(natural_key) else return []
  proof lemmas.unbroken_rows_never_overlap(history.rows())
  history.rows()
}

// Returns the facts that point to a natural key's versions, in the order they were added.
pub fn Dimension.facts_of(self, natural_key: Str) -> List<Fact> {
  claim rules.has_distinct_ids(result)
  claim every fact in result { rules.points_to_its_version(fact, @versions_of(natural_key)) }

  history = @histories.get(natural_key) else return []
  history.facts()
}

// Each natural key has exactly the rows that were given for it, and no facts.
pub spec fn is_loaded(versions: [Row], dimension: Dimension) -> Bool {
  every natural_key: Text {
    is_permutation(dimension.versions_of(natural_key), rules.rows_of(natural_key, versions))
      and dimension.facts_of(natural_key).is_empty()
  }
}

// A change needs a value and a version that covers its date. That version has to be open unless
// splitting is permitted, and cutting it takes a key.
pub spec fn Dimension.accepts(self, change: Change, may_split: Bool) -> Bool {
  change.values.size > 0 and any row in @versions_of(change.natural_key) {
    rules.is_true_on(row, change.date)
      and (may_split or row.valid_to is none)
      and (row.valid_from == change.date or @has_key_left())
  }
}

// The reason is true of the change. A loader may go by it to ask for permission or add a member.
pub spec fn Dimension.has_grounds(self, reason: Refusal, change: Change, may_split: Bool) -> Bool {
  opaque
  versions = @versions_of(change.natural_key)
  match reason {
    :inside_closed_version(key) => not may_split and any row in versions {
      row.key == key and row.valid_to is not none and rules.is_true_on(row, change.date)
    }
    :before_first_version(first_day) =>
      versions.size > 0 and change.date < first_day == versions[0].valid_from
    :unknown_natural_key => versions.is_empty()
    :natural_key_exists => false
    :no_values => change.values.is_empty()
    :out_of_keys => not @has_key_left()
  }
}

// A fact needs an id that no fact of any natural key has, and a version that covers its date.
pub spec fn Dimension.accepts_fact(self, fact: Fact) -> Bool {
  not @has_fact(fact.id)
    and any natural_key: Text { rules.points_to_its_version(fact, @versions_of(natural_key)) }
}

pub spec fn Dimension.has_fact(self, id: FactId) -> Bool {
  any natural_key: Text { rules.has_id(@facts_of(natural_key), id) }
}

pub spec fn Dimension.has_key_left(self) -> Bool { Int(@next_key) < Int.max_value() }

// A member can start on any date, but a version in front takes a key.
pub spec fn Dimension.accepts_start(self, natural_key: Str, date: Date) -> Bool {
  versions = @versions_of(natural_key)
  versions.size > 0
    and (rules.covers(versions, date) or rules.can_move_back(versions[0]) or @has_key_left())
}

// What an accepted `start_earlier` does.
pub spec fn is_started(
  natural_key: Str,
  date: Date,
  before: Dimension,
  after: Dimension,
  outcome: Outcome,
) -> Bool {
  earlier = before.versions_of(natural_key)
  now = after.versions_of(natural_key)
  if rules.covers(earlier, date) {
    rules.is_empty(outcome) and identical(after, before)
  } else {
    earlier.size > 0
      and (if rules.can_move_back(earlier[0]) {
        rules.starts_on(date, earlier, now) and identical(outcome, Outcome { rewritten: [now[0]] })
      } else {
        rules.has_one_in_front(before.next_key, date, earlier, now)
          and identical(outcome, Outcome { new_rows: [now[0]] })
      })
      and after.facts_of(natural_key) == before.facts_of(natural_key)
      and Int(after.next_key) == Int(before.next_key) + outcome.new_rows.size
      and keeps_others(natural_key, before, after)
  }
}

// What an accepted change does.
pub spec fn is_applied(
  change: Change,
  before: Dimension,
  after: Dimension,
  outcome: Outcome,
) -> Bool {
  earlier = before.versions_of(change.natural_key)
  now = after.versions_of(change.natural_key)
  rules.keeps_versions(earlier, now)
    and rules.keeps_days_before(change.date, earlier, now)
    and rules.takes_effect(change, earlier, now)
    and rules.fills_in_changed(change, earlier, now)
    and rules.reports_rows(outcome, earlier, now)
    and rules.lists_rows_once(outcome, change.date, earlier)
    and rules.all_belong_to(change.natural_key, outcome.rewritten)
    and rules.all_belong_to(change.natural_key, outcome.new_rows)
    and rules.reports_facts(
      outcome.reassigned,
      before.facts_of(change.natural_key),
      after.facts_of(change.natural_key),
    )
    and (every row in outcome.new_rows { before.next_key <= row.key < after.next_key })
    and Int(after.next_key) == Int(before.next_key) + outcome.new_rows.size
    and keeps_others(change.natural_key, before, after)
}

// The record at `place` is the last of its repeats, and the reason is the first that's true of
// them.
pub spec fn Dimension.is_at_fault(
  self,
  records: [Record],
  place: Int,
  reason: Refusal,
  may_split: Bool,
) -> Bool {
  opaque
  rules.is_last(records, place) and {
    record = records[place]
    versions = @versions_of(record.natural_key)
    rules.names_nothing(records, record) == (reason is :no_values) and match reason {
      :no_values => true
      :before_first_version(first_day) =>
        versions.size > 0 and record.date < first_day == versions[0].valid_from
      :inside_closed_version(key) => not may_split and any row in versions {
        row.key == key
          and row.valid_to is not none
          and rules.is_true_on(row, record.date)
          and not rules.has_last_values(row, records, record)
      }
      :unknown_natural_key | :natural_key_exists | :out_of_keys => false
    }
  }
}

pub spec fn Dimension.finds_fault(self, records: [Record], may_split: Bool) -> Bool {
  any place in 0..records.size {
    any reason: Refusal { @is_at_fault(records, place, reason, may_split) }
  }
}

// The refusal lists just the records that are at fault. Or there are none, and there are fewer keys
// left than records.
pub spec fn Dimension.can_refuse(
  self,
  refusal: BadExtract,
  records: [Record],
  may_split: Bool,
) -> Bool {
  match refusal {
    :at_fault(faults) => faults.size > 0 and @lists_faults(faults, records, may_split)
    :out_of_keys =>
      not @finds_fault(records, may_split) and Int(@next_key) + records.size > Int.max_value()
  }
}

pub spec fn Dimension.lists_faults(
  self,
  faults: [Fault],
  records: [Record],
  may_split: Bool,
) -> Bool {
  opaque
  is_in_list_order(faults)
    and (every fault in faults { @is_at_fault(records, fault.place, fault.reason, may_split) })
    and every place in 0..records.size {
      every reason: Refusal {
        if @is_at_fault(records, place, reason, may_split) {
          any fault in faults { fault.place == place and fault.reason == reason }
        }
      }
    }
}

spec fn is_in_list_order(faults: [Fault]) -> Bool {
  every j in 0..faults.size {
    every i in 0..j { faults[i].place < faults[j].place }
  }
}

// Each record has values that count, and they're all true on its date.
pub spec fn Dimension.has_taken(self, records: [Record]) -> Bool {
  opaque
  every record in records { @has_values_of(records, record) }
}

spec fn Dimension.has_values_of(self, records: [Record], record: Record) -> Bool {
  not rules.names_nothing(records, record) and any row in @versions_of(record.natural_key) {
    rules.is_true_on(row, record.date) and rules.has_last_values(row, records, record)
  }
}

// What an accepted extract does.
pub spec fn is_extract_applied(
  records: [Record],
  before: Dimension,
  after: Dimension,
  outcome: Outcome,
) -> Bool {
  after.has_taken(records)
    and keeps_histories(records, before, after)
    and is_net(outcome, before, after)
    and has_keys_between(before.next_key, after.next_key, outcome.new_rows)
}

// No member's past is altered but by its own records, and one that has none is untouched.
pub spec fn keeps_histories(records: [Record], before: Dimension, after: Dimension) -> Bool {
  opaque
  every natural_key: Text {
    rules.keeps_history(records, before.versions_of(natural_key), after.versions_of(natural_key))
      and (is_untouched(natural_key, before, after)
        or any record in records { record.natural_key == natural_key })
  }
}

// The rows have the keys from `first` up to `next`, with none skipped.
pub spec fn has_keys_between(first: SurrogateKey, next: SurrogateKey, new_rows: [Row]) -> Bool {
  opaque
  every key: SurrogateKey { rules.has_key(new_rows, key) == (first <= key < next) }
}

pub spec fn is_net(outcome: Outcome, before: Dimension, after: Dimension) -> Bool {
  has_net_rows(outcome.rewritten, outcome.new_rows, before, after)
    and has_net_moves(outcome.reassigned, before, after)
}

// Just the versions that are different or new are listed, once each and as they now are.
pub spec fn has_net_rows(
  rewritten: [Row],
  new_rows: [Row],
  before: Dimension,
  after: Dimension,
) -> Bool {
  opaque
  (every natural_key: Text {
    every row in after.versions_of(natural_key) {
      rules.lists(before.versions_of(natural_key), row)
        or rules.lists(rewritten, row)
        or rules.lists(new_rows, row)
    }
  })
    and (every row in rewritten {
      rules.lists(after.versions_of(row.natural_key), row)
        and rules.has_key(before.versions_of(row.natural_key), row.key)
        and not before.versions_of(row.natural_key).has(row)
    })
    and (every row in new_rows {
      rules.lists(after.versions_of(row.natural_key), row)
        and not rules.has_key(before.versions_of(row.natural_key), row.key)
    })
    and rules.has_distinct_keys(rewritten)
    and rules.has_distinct_keys(new_rows)
}

// No fact is lost, and just those whose keys are different are listed, once each.
pub spec fn has_net_moves(moves: [Reassignment], before: Dimension, after: Dimension) -> Bool {
  opaque
  moves.all_distinct(move => move.fact)
    and (every natural_key: Text {
      rules.lists_moves(moves, before.facts_of(natural_key), after.facts_of(natural_key))
    })
    and every move in moves {
      any natural_key: Text {
        rules.is_made(move, before.facts_of(natural_key), after.facts_of(natural_key))
      }
    }
}

pub spec fn is_untouched(natural_key: Text, before: Dimension, after: Dimension) -> Bool {
  identical(after.histories.get(natural_key), before.histories.get(natural_key))
}

// Every other natural key has the versions and the facts that it had.
pub spec fn keeps_others(natural_key: Str, before: Dimension, after: Dimension) -> Bool {
  every other: Text {
    other == natural_key or identical(after.histories.get(other), before.histories.get(other))
  }
}
