// How a Dimension takes an extract. It finds the faults, drafts each member that differs, and only
// then writes the drafts into the histories.

part of splitter

fn Dimension.apply_records(edit self, records: [Record], may_split: Bool) -> Outcome
    fails BadExtract {
  claim if succeeds {
    not (old self).finds_fault(records, may_split)
      and is_extract_applied(records, old self, self, result)
  } else {
    identical(self, old self)
  }

  claim if fails refusal { (old self).can_refuse(refusal, records, may_split) }
  claim if (old self).has_taken(records) {
    succeeds and rules.is_empty(result) and identical(self, old self)
  }

  claim may_split or keeps_all_closed(old self, self)

  entries = extract.merge_repeats(records)
  faults = @faults_of(entries, may_split)
  proof faults_are_the_records(self, records, entries, faults, may_split)
  proof taken_entries_match(self, records, entries, may_split)
  if faults.size > 0 { fail :at_fault(faults) }

  // Only drafting shows whether the keys will last, so nothing is changed until it's done.
  var drafts = @start_drafts(entries)
  prove if @has_taken(records) { drafts.is_empty() }
  spec started = drafts
  spec merged = entries
  proof drafts_are_started(self, entries, drafts, may_split)
  next_key = extract.fill_drafts(edit drafts, entries, @next_key) else fail :out_of_keys
  proof filled_drafts_can_be_spliced(self, merged, started, drafts, next_key)
  spec filled = drafts
  outcome = @apply_drafts(drafts, next_key)
  proof drafts_apply_the_records(records, merged, started, filled, old self, self, may_split)
  proof new_keys_are_in_a_row(merged, started, filled, old self, self, outcome)
  outcome
}

fn Dimension.faults_of(self, entries: [Entry], may_split: Bool) -> List<Fault> {
  proved require entries.all_distinct(entry => entry.place)
  claim are_faults(self, entries, result, may_split) and is_in_list_order(result)

  var faults = List<Fault>()
  for at, entry in entries {
    invariant are_faults(self, entries[..at], faults, may_split)
    invariant faults.all_distinct(fault => fault.place)

    if @fault_of(entry.record, may_split) is some(reason) {
      faults.push(Fault { place: entry.place, reason })
    }
  }

  faults.sort_by(fault => fault.place)
  faults
}

fn Dimension.fault_of(self, record: Record, may_split: Bool) -> Refusal? {
  claim every reason: Refusal {
    (result == reason) == is_against(reason, record, @versions_of(record.natural_key), may_split)
  }

  if record.values.is_empty() { return :no_values }
  history = try @histories.get(record.natural_key)
  position =
    history.position_on(record.date) else return :before_first_version(history.row_at(0).valid_from)

  row = history.row_at(position)
  if may_split or not row.is_closed() or row.matches(record.values) { return none }
  :inside_closed_version(row.key)
}

// Returns a draft for each member that's new or that a record differs from. Most are neither. A
// draft leaves out the versions that end before its member's earliest record, which can't change.
fn Dimension.start_drafts(self, entries: [Entry]) -> Map<Text, Draft> {
  claim are_needed(self, entries, result)

  var first_dates = @differing_members(entries)
  move_to_earliest(edit first_dates, entries)
  var drafts = Map<Text, Draft>()
  for natural_key, date in first_dates {
    invariant every name: Text {
      drafts.has(name) == (first_dates.has(name) and not _rest.has(name))
    }

    invariant every name, started in drafts {
      is_begun(started, @versions_of(name), first_dates[name])
    }

    drafts[natural_key] = @start_draft(natural_key, date)
  }

  drafts
}

// Returns the members that need a draft, each with the date of a record that differs.
fn Dimension.differing_members(self, entries: [Entry]) -> Map<Text, Date> {
  claim has_differing(self, entries, result)

  var dates = Map<Text, Date>()
  for at, entry in entries {
    invariant has_differing(self, entries[..at], dates)

    natural_key = entry.record.natural_key
    if not dates.has(natural_key) and not @matches(entry.record) {
      dates[natural_key] = entry.record.date
    }
  }

  dates
}

// Moves each member's date back to that of its earliest record, whether or not that one differs.
fn move_to_earliest(edit dates: Map<Text, Date>, entries: [Entry]) {
  claim every name: Text { dates.has(name) == (old dates).has(name) }
  claim are_no_later(dates, entries)

  // A night's records mostly share one date, and then none has to be looked up.
  latest = dates.values().max() else return
  for at, entry in entries {
    invariant every name: Text { dates.has(name) == (old dates).has(name) }
    invariant are_no_later(dates, entries[..at]) and every _, date in dates { date <= latest }

    if entry.record.date >= latest { continue }
    edit date = dates.get(entry.record.natural_key) else continue
    if entry.record.date < date { date = entry.record.date }
  }
}

// The draft begins with the version that covers `date`, or with the first if none does.
fn Dimension.start_draft(self, natural_key: Str, date: Date) -> Draft {
  claim is_begun(result, @versions_of(natural_key), date)

  history = @histories.get(natural_key) else return Draft.new(start: 0, [])
  start = if history.position_on(date) is some(position) { position } else { 0 }
  Draft.new(start, history.tail(start))
}

fn Dimension.matches(self, record: Record) -> Bool {
  claim result == rules.is_true_in(record, @versions_of(record.natural_key))

  history = @histories.get(record.natural_key) else return false
  position = history.position_on(record.date) else return false
  prove identical(@versions_of(record.natural_key)[position], history.row_at(position))
  history.row_at(position).matches(record.values)
}

fn Dimension.apply_drafts(
  edit self,
  take drafts: Map<Text, Draft>,
  next_key: SurrogateKey,
) -> Outcome {
  proved require next_key >= @next_key and can_all_be_spliced(drafts, self, next_key)
  claim @next_key == next_key and is_net(result, old self, self)
  claim every natural_key: Text {
    is_drafted(natural_key, (old drafts).get(natural_key), old self, self)
  }

  claim if (old drafts).is_empty() and next_key == old @next_key {
    rules.is_empty(result) and identical(self, old self)
  }

  @next_key = next_key
  var outcome = Outcome {}
  proof nothing_is_net(old self, self)
  spec var left = (old drafts).keys()
  for natural_key, finished in take drafts {
    // The outcome is net for the members that are done, and those that are left are untouched.
    invariant @next_key == next_key and is_net(outcome, old self, self)
    invariant every name: Text {
      is_drafted(name, if left.has(name) { none } else { (old drafts).get(name) }, old self, self)
    }

    spec left = left[1..]
    spec before = self
    spec so_far = outcome
    proof draft_can_replace(natural_key, old drafts, old self, self)
    own = @replace_versions(natural_key, finished)
    spec added = own
    outcome.rewritten.append(own.rewritten)
    outcome.new_rows.append(own.new_rows)
    outcome.reassigned.append(own.reassigned)
    proof outcomes_add_up(natural_key, old self, before, self, so_far, added, outcome)
  }

  spec unsorted = outcome
  outcome.new_rows.sort_by(row => row.key)
  proof sorting_keeps_it_net(unsorted, outcome, old self, self)
  outcome
}

fn Dimension.replace_versions(edit self, natural_key: Str, take finished: Draft) -> Outcome {
  spec earlier = (old self).versions_of(natural_key)
  spec versions = tails.spliced((old finished).start, (old finished).rows, earlier)

  proved require @can_take(natural_key, finished)
  claim rules.are_equal_reusing_old(earlier, versions, @versions_of(natural_key))
  claim is_reported(natural_key, result, old self, self)
  claim keeps_others(natural_key, old self, self) and @next_key == old @next_key

  outcome = if edit @histories.get(natural_key) is some(history) {
    proof tails.tail_begins_at_start(finished.start, finished.rows, earlier)
    start = history.position_on(finished.rows[0].valid_from)
      else panic("a draft begins on the first day of one of its member's versions")
    prove start == finished.start
    history.replace_tail(start, finished.into_rows())
  } else {
    @histories[natural_key] = History.of_unbroken(finished.rows)
    Outcome { new_rows: finished.into_rows() }
  }

  spec now = @histories[natural_key].rows()
  proof keys_are_owned(old self)
  proof only_new_rows_need_owners(natural_key, old self, versions, now, outcome)
  record_owner(edit @natural_keys, outcome.new_rows, natural_key)
  outcome
}

fn record_owner(edit natural_keys: Map<SurrogateKey, Text>, new_rows: [Row], natural_key: Str) {
  claim every key: SurrogateKey {
    natural_keys.get(key)
      == if rules.has_key(new_rows, key) { some(natural_key) } else { (old natural_keys).get(key) }
  }

  for row in new_rows { natural_keys[row.key] = natural_key }
}
