// What each stage of an extract does to a Dimension, and proofs that the stages add up to the
// rules.

part of splitter

// `is_at_fault`, for a record whose repeats have been merged into it.
spec fn is_against(reason: Refusal, record: Record, versions: [Row], may_split: Bool) -> Bool {
  opaque
  record.values.is_empty() == (reason is :no_values) and match reason {
    :no_values => true
    :before_first_version(first_day) =>
      versions.size > 0 and record.date < first_day == versions[0].valid_from
    :inside_closed_version(key) => not may_split and any row in versions {
      row.key == key
        and row.valid_to is not none
        and rules.is_true_on(row, record.date)
        and not rules.has_values(row, record.values)
    }
    :unknown_natural_key | :natural_key_exists | :out_of_keys => false
  }
}

spec fn Dimension.objects(self, reason: Refusal, entry: Entry, may_split: Bool) -> Bool {
  is_against(reason, entry.record, @versions_of(entry.record.natural_key), may_split)
}

spec fn are_faults(
  dimension: Dimension,
  entries: [Entry],
  faults: [Fault],
  may_split: Bool,
) -> Bool {
  (every fault in faults {
    any entry in entries {
      entry.place == fault.place and dimension.objects(fault.reason, entry, may_split)
    }
  })
    and every entry in entries {
      every reason: Refusal {
        if dimension.objects(reason, entry, may_split) {
          any fault in faults { fault.place == entry.place and fault.reason == reason }
        }
      }
    }
}

spec fn are_faultless(dimension: Dimension, entries: [Entry], may_split: Bool) -> Bool {
  every entry in entries {
    every reason: Refusal { not dimension.objects(reason, entry, may_split) }
  }
}

spec fn Dimension.agrees_with(self, entry: Entry) -> Bool {
  rules.is_true_in(entry.record, @versions_of(entry.record.natural_key))
}

// Just the members that an entry differs from have dates.
spec fn has_differing(dimension: Dimension, entries: [Entry], dates: Map<Text, Date>) -> Bool {
  (every entry in entries {
    dates.has(entry.record.natural_key) or dimension.agrees_with(entry)
  })
    and every natural_key, _ in dates {
      any entry in entries {
        entry.record.natural_key == natural_key and not dimension.agrees_with(entry)
      }
    }
}

spec fn are_no_later(dates: Map<Text, Date>, entries: [Entry]) -> Bool {
  every entry in entries {
    if dates.get(entry.record.natural_key) is some(date) { date <= entry.record.date }
  }
}

// The draft has taken nothing yet, and leaves out no version that covers `date` or a later day.
spec fn is_begun(started: Draft, versions: [Row], date: Date) -> Bool {
  tails.is_tail(started.start, started.original, versions)
    and identical(started.rows, started.original.first_items(1))
    and started.taken.is_empty()
    and (started.start == 0 or started.original[0].valid_from <= date)
}

// Just the members that an entry differs from have drafts, which start from their versions.
spec fn are_needed(dimension: Dimension, entries: [Entry], drafts: Map<Text, Draft>) -> Bool {
  (every entry in entries {
    if drafts.get(entry.record.natural_key) is some(started) {
      is_begun(started, dimension.versions_of(entry.record.natural_key), entry.record.date)
    } else {
      dimension.agrees_with(entry)
    }
  })
    and every natural_key, _ in drafts {
      any entry in entries {
        entry.record.natural_key == natural_key and not dimension.agrees_with(entry)
      }
    }
}

// The finished draft gives its member a whole history.
spec fn Dimension.is_completed_by(self, natural_key: Text, finished: Draft) -> Bool {
  versions = @versions_of(natural_key)
  finished.rows.size > 0
    and tails.can_splice(finished.start, finished.rows, versions)
    and rules.all_belong_to(natural_key, tails.spliced(finished.start, finished.rows, versions))
}

spec fn Dimension.can_take(self, natural_key: Text, finished: Draft) -> Bool {
  @is_completed_by(natural_key, finished)
    and every row in tails.spliced(finished.start, finished.rows, @versions_of(natural_key)) {
      @is_free_for(natural_key, row.key)
    }
}

// Each draft can be spliced into its member's versions, and has no key that's another member's.
spec fn can_all_be_spliced(
  drafts: Map<Text, Draft>,
  dimension: Dimension,
  next_key: SurrogateKey,
) -> Bool {
  opaque
  every natural_key, finished in drafts {
    dimension.is_completed_by(natural_key, finished) and every row in finished.rows {
      row.key < next_key and every name: Text {
        name == natural_key
          or not (rules.has_key(dimension.versions_of(name), row.key)
            or (drafts.get(name) is some(other) and rules.has_key(other.rows, row.key)))
      }
    }
  }
}

// The key has been given out, and no other natural key has a version with it.
spec fn Dimension.is_free_for(self, natural_key: Text, key: SurrogateKey) -> Bool {
  key < @next_key and every name: Text {
    name == natural_key or not rules.has_key(@versions_of(name), key)
  }
}

spec fn is_drafted(
  natural_key: Text,
  applied: Draft?,
  before: Dimension,
  after: Dimension,
) -> Bool {
  if applied is some(finished) {
    rules.are_equal_reusing_old(
      before.versions_of(natural_key),
      tails.spliced(finished.start, finished.rows, before.versions_of(natural_key)),
      after.versions_of(natural_key),
    )
  } else {
    is_untouched(natural_key, before, after)
  }
}

// The outcome has just what's different for one natural key.
spec fn is_reported(
  natural_key: Text,
  outcome: Outcome,
  before: Dimension,
  after: Dimension,
) -> Bool {
  earlier = before.versions_of(natural_key)
  rules.reports_rows(outcome, earlier, after.versions_of(natural_key))
    and rules.lists_net_rows(outcome, earlier)
    and rules.reports_facts(
      outcome.reassigned,
      before.facts_of(natural_key),
      after.facts_of(natural_key),
    )
}

spec fn keeps_all_closed(before: Dimension, after: Dimension) -> Bool {
  every natural_key: Text {
    rules.keeps_closed_versions(before.versions_of(natural_key), after.versions_of(natural_key))
  }
}

proof fn keys_are_owned(dimension: Dimension) {
  claim every name: Text {
    every row in dimension.versions_of(name) {
      row.key < dimension.next_key and dimension.natural_keys.get(row.key) == name
    }
  }
}

// Judging an entry is the same as judging the records that were merged into it.
proof fn merging_changes_no_verdict(
  dimension: Dimension,
  records: [Record],
  entry: Entry,
  may_split: Bool,
) {
  require extract.is_merged(records, entry)
  claim rules.names_nothing(records, entry.record) == entry.record.values.is_empty()
  claim every row: Row {
    rules.has_last_values(row, records, entry.record) == rules.has_values(row, entry.record.values)
  }

  claim every reason: Refusal {
    dimension.is_at_fault(records, entry.place, reason, may_split)
      == dimension.objects(reason, entry, may_split)
  }
}

proof fn faults_are_the_records(
  dimension: Dimension,
  records: [Record],
  entries: [Entry],
  faults: [Fault],
  may_split: Bool,
) {
  require extract.are_merged(records, entries)
  require are_faults(dimension, entries, faults, may_split) and is_in_list_order(faults)
  claim dimension.lists_faults(faults, records, may_split)
  claim faults.is_empty() == are_faultless(dimension, entries, may_split)
  claim if faults.is_empty() { not dimension.finds_fault(records, may_split) }

  prove every entry in entries {
    every reason: Refusal {
      dimension.is_at_fault(records, entry.place, reason, may_split)
        == dimension.objects(reason, entry, may_split)
    }
  } by {
    merging_changes_no_verdict(dimension, records, entry, may_split)
  }
}

// An extract that has been taken is one whose entries all match, so it has no faults.
proof fn taken_entries_match(
  dimension: Dimension,
  records: [Record],
  entries: [Entry],
  may_split: Bool,
) {
  require extract.are_merged(records, entries)
  claim dimension.has_taken(records) == every entry in entries {
    entry.record.values.size > 0 and dimension.agrees_with(entry)
  }

  claim if dimension.has_taken(records) { are_faultless(dimension, entries, may_split) }

  prove every entry in entries {
    every record in records {
      if rules.is_repeat(entry.record, record) {
        dimension.has_values_of(records, record)
          == (entry.record.values.size > 0 and dimension.agrees_with(entry))
      }
    }
  } by {
    merging_changes_no_verdict(dimension, records, entry, may_split)
  }

  prove every entry in entries {
    every reason: Refusal {
      if entry.record.values.size > 0 and dimension.agrees_with(entry) {
        not dimension.objects(reason, entry, may_split)
      }
    }
  } by {
    lemmas.unbroken_rows_never_overlap(dimension.versions_of(entry.record.natural_key))
  }
}

proof fn drafts_are_started(
  dimension: Dimension,
  entries: [Entry],
  drafts: Map<Text, Draft>,
  may_split: Bool,
) {
  require are_needed(dimension, entries, drafts) and are_faultless(dimension, entries, may_split)
  claim extract.are_started(drafts, entries, dimension.next_key)

  keys_are_owned(dimension)
  prove every entry in entries {
    versions = dimension.versions_of(entry.record.natural_key)
    versions.is_empty() or versions[0].valid_from <= entry.record.date
  } by {
    prove not dimension.objects(:no_values, entry, may_split)
    if dimension.versions_of(entry.record.natural_key).first() is some(first) {
      prove not dimension.objects(:before_first_version(first.valid_from), entry, may_split)
    }
  }
}

spec fn rework_their_members_tails(dimension: Dimension, drafts: Map<Text, Draft>) -> Bool {
  every natural_key, finished in drafts {
    finished.reworks_tail_of(dimension.versions_of(natural_key))
  }
}

proof fn filled_drafts_rework_tails(
  dimension: Dimension,
  entries: [Entry],
  started: Map<Text, Draft>,
  drafts: Map<Text, Draft>,
  next_key: SurrogateKey,
) {
  require are_needed(dimension, entries, started) and extract.are_filled(entries, started, drafts)
  require extract.share_keys(drafts, dimension.next_key, next_key)
  claim rework_their_members_tails(dimension, drafts)

  keys_are_owned(dimension)
  prove every natural_key, finished in drafts {
    finished.reworks_tail_of(dimension.versions_of(natural_key))
  } by {
    versions = dimension.versions_of(natural_key)
    prove tails.is_tail(finished.start, finished.original, versions)
    prove every i in 0..finished.start {
      versions[i].key < dimension.next_key and not rules.has_key(finished.original, versions[i].key)
    }
  }
}

proof fn filled_drafts_can_be_spliced(
  dimension: Dimension,
  entries: [Entry],
  started: Map<Text, Draft>,
  drafts: Map<Text, Draft>,
  next_key: SurrogateKey,
) {
  require are_needed(dimension, entries, started) and extract.are_filled(entries, started, drafts)
  require extract.share_keys(drafts, dimension.next_key, next_key)
  claim next_key >= dimension.next_key and can_all_be_spliced(drafts, dimension, next_key)
  claim started.is_empty() == drafts.is_empty() and rework_their_members_tails(dimension, drafts)

  filled_drafts_rework_tails(dimension, entries, started, drafts, next_key)
  prove every natural_key, finished in drafts {
    dimension.is_completed_by(natural_key, finished)
  } by {
    draft.splicing_keeps_history(finished, dimension.versions_of(natural_key))
  }

  keys_are_owned(dimension)
  prove every natural_key, finished in drafts {
    every row in finished.original { dimension.natural_keys.get(row.key) == natural_key }
  }

  prove every _, finished in drafts {
    every row in finished.rows { finished.has_key(row.key) }
  }
}

proof fn draft_can_replace(
  natural_key: Text,
  drafts: Map<Text, Draft>,
  before: Dimension,
  now: Dimension,
) {
  require drafts.has(natural_key) and can_all_be_spliced(drafts, before, now.next_key)
  require is_untouched(natural_key, before, now)
  require every name: Text {
    is_untouched(name, before, now) or is_drafted(name, drafts.get(name), before, now)
  }

  claim now.can_take(natural_key, drafts[natural_key])

  keys_are_owned(now)
  prove identical(now.versions_of(natural_key), before.versions_of(natural_key))
  prove every name: Text {
    every row in now.versions_of(name) {
      rules.has_key(before.versions_of(name), row.key)
        or (drafts.get(name) is some(other) and rules.has_key(other.rows, row.key))
    }
  }
}

// A member's keys were all its own already, but for those of the new rows, which were nobody's.
proof fn only_new_rows_need_owners(
  natural_key: Text,
  before: Dimension,
  versions: [Row],
  now: [Row],
  outcome: Outcome,
) {
  spec earlier = before.versions_of(natural_key)

  require rules.are_equal_reusing_old(earlier, versions, now)
    and rules.all_belong_to(natural_key, versions)
  require every row in versions { before.is_free_for(natural_key, row.key) }
  require rules.reports_rows(outcome, earlier, now)

  claim rules.all_belong_to(natural_key, now)
  claim every row in now {
    rules.has_key(outcome.new_rows, row.key) or before.natural_keys.get(row.key) == natural_key
  }

  claim every row in outcome.new_rows { row.key < before.next_key }
  claim every name, history in before.histories {
    every row in history.rows() {
      name == natural_key or not rules.has_key(outcome.new_rows, row.key)
    }
  }

  prove every row in now {
    row.natural_key == natural_key and before.is_free_for(natural_key, row.key)
  }

  prove every name, history in before.histories {
    identical(before.versions_of(name), history.rows())
  }
}

proof fn nothing_is_net(before: Dimension, after: Dimension) {
  require identical(before.histories, after.histories)
  claim is_net(Outcome {}, before, after)
}

// One more member's outcome can be added to the others', since no two share a key or a fact.
proof fn outcomes_add_up(
  natural_key: Text,
  first: Dimension,
  before: Dimension,
  after: Dimension,
  so_far: Outcome,
  own: Outcome,
  total: Outcome,
) {
  require is_net(so_far, first, before) and is_untouched(natural_key, first, before)
  require is_reported(natural_key, own, before, after) and keeps_others(natural_key, before, after)
  require identical(total.rewritten, so_far.rewritten + own.rewritten)
  require identical(total.new_rows, so_far.new_rows + own.new_rows)
  require identical(total.reassigned, so_far.reassigned + own.reassigned)
  claim is_net(total, first, after)

  rows_add_up(natural_key, first, before, after, so_far, own)
  moves_add_up(natural_key, first, before, after, so_far.reassigned, own.reassigned)
}

proof fn rows_add_up(
  natural_key: Text,
  first: Dimension,
  before: Dimension,
  after: Dimension,
  so_far: Outcome,
  own: Outcome,
) {
  require has_net_rows(so_far.rewritten, so_far.new_rows, first, before)
  require is_untouched(natural_key, first, before) and keeps_others(natural_key, before, after)
  require is_reported(natural_key, own, before, after)
  claim has_net_rows(so_far.rewritten + own.rewritten, so_far.new_rows + own.new_rows, first, after)

  prove identical(first.versions_of(natural_key), before.versions_of(natural_key))
  prove every name: Text {
    name == natural_key or identical(after.versions_of(name), before.versions_of(name))
  }

  prove every row in so_far.rewritten { row.natural_key != natural_key }
  prove every row in so_far.new_rows { row.natural_key != natural_key }
  prove every row in so_far.rewritten { after.natural_keys.get(row.key) == row.natural_key }
  prove every row in so_far.new_rows { after.natural_keys.get(row.key) == row.natural_key }
  prove every row in own.rewritten {
    row.natural_key == natural_key and after.natural_keys.get(row.key) == natural_key
  }

  prove every row in own.new_rows {
    row.natural_key == natural_key and after.natural_keys.get(row.key) == natural_key
  }
}

proof fn moves_add_up(
  natural_key: Text,
  first: Dimension,
  before: Dimension,
  after: Dimension,
  so_far: [Reassignment],
  own: [Reassignment],
) {
  require has_net_moves(so_far, first, before)
  require is_untouched(natural_key, first, before) and keeps_others(natural_key, before, after)
  require rules.reports_facts(own, before.facts_of(natural_key), after.facts_of(natural_key))
  claim has_net_moves(so_far + own, first, after)

  prove identical(first.facts_of(natural_key), before.facts_of(natural_key))
  prove every name: Text {
    name == natural_key or identical(after.facts_of(name), before.facts_of(name))
  }

  prove every name: Text {
    every fact in first.facts_of(name) { first.fact_owners.get(fact.id) == name }
  }

  prove every move in so_far {
    any name: Text {
      name != natural_key
        and first.fact_owners.get(move.fact) == name
        and rules.is_made(move, first.facts_of(name), after.facts_of(name))
    }
  }

  prove every name: Text {
    rules.lists_moves(so_far + own, first.facts_of(name), after.facts_of(name))
  }
}

proof fn sorting_keeps_it_net(
  unsorted: Outcome,
  sorted: Outcome,
  before: Dimension,
  after: Dimension,
) {
  require is_net(unsorted, before, after) and is_permutation(sorted.new_rows, unsorted.new_rows)
  require identical(sorted, Outcome { ..unsorted, new_rows: sorted.new_rows })
  claim is_net(sorted, before, after)
}

proof fn drafts_apply_the_records(
  records: [Record],
  entries: [Entry],
  started: Map<Text, Draft>,
  drafts: Map<Text, Draft>,
  before: Dimension,
  after: Dimension,
  may_split: Bool,
) {
  require extract.are_merged(records, entries) and are_faultless(before, entries, may_split)
  require are_needed(before, entries, started) and extract.are_filled(entries, started, drafts)
  require rework_their_members_tails(before, drafts)
  require every name: Text { is_drafted(name, drafts.get(name), before, after) }
  claim after.has_taken(records)
  claim keeps_histories(records, before, after)
  claim may_split or keeps_all_closed(before, after)

  prove every name: Text {
    has_entries_and_keeps_history(
      name,
      records,
      entries,
      before.versions_of(name),
      after.versions_of(name),
      may_split,
    )
  } by {
    if drafts.get(name) is some(finished) {
      drafted_member_keeps_history(
        name,
        records,
        entries,
        finished,
        before.versions_of(name),
        after.versions_of(name),
        may_split,
      )
    } else {
      undrafted_member_keeps_history(name, records, entries, before.versions_of(name), may_split)
    }
  }

  prove every entry in entries { entry.record.values.size > 0 } by {
    prove not before.objects(:no_values, entry, may_split)
  }

  taken_entries_match(after, records, entries, may_split)
}

spec fn has_entries_and_keeps_history(
  natural_key: Text,
  records: [Record],
  entries: [Entry],
  before: [Row],
  after: [Row],
  may_split: Bool,
) -> Bool {
  rules.keeps_history(records, before, after)
    and (may_split or rules.keeps_closed_versions(before, after))
    and every entry in entries {
      entry.record.natural_key != natural_key or rules.is_true_in(entry.record, after)
    }
}

proof fn undrafted_member_keeps_history(
  natural_key: Text,
  records: [Record],
  entries: [Entry],
  versions: [Row],
  may_split: Bool,
) {
  require versions.is_empty() or rules.is_unbroken(versions)
  require every entry in entries {
    entry.record.natural_key != natural_key or rules.is_true_in(entry.record, versions)
  }

  claim has_entries_and_keeps_history(natural_key, records, entries, versions, versions, may_split)

  if versions.size > 0 { lemmas.unbroken_rows_never_overlap(versions) }
}

proof fn drafted_member_keeps_history(
  natural_key: Text,
  records: [Record],
  entries: [Entry],
  finished: Draft,
  before: [Row],
  after: [Row],
  may_split: Bool,
) {
  spec drafted = tails.spliced(finished.start, finished.rows, before)

  require finished.is_finished()
    and finished.reworks_tail_of(before)
    and (before.is_empty() or rules.is_unbroken(before))
    and rules.has_distinct_keys(before)
    and rules.are_equal_reusing_old(before, drafted, after)
  require extract.are_merged(records, entries)
  require extract.has_records_of(natural_key, entries, finished.taken)
  require every entry in entries {
    every reason: Refusal {
      entry.record.natural_key != natural_key
        or not is_against(reason, entry.record, before, may_split)
    }
  }

  claim has_entries_and_keeps_history(natural_key, records, entries, before, after, may_split)

  draft.splicing_keeps_history(finished, before)
  equal_rows_keep_history(finished.taken, records, before, drafted, after)
  if not may_split and before.size > 0 {
    prove every was in before {
      if was.valid_to is some(end) { not draft.differs_before(end, finished.taken, before) }
    } by {
      closed_versions_match(finished.taken, before, was)
    }

    prove rules.keeps_closed_versions(before, after)
  }
}

// Each of a merged record's values came from one of its repeats.
spec fn has_values_from(records: [Record], merged: Record) -> Bool {
  every name: Text {
    not merged.values.has(name) or any record in records {
      rules.is_repeat(record, merged) and record.values.get(name) == merged.values.get(name)
    }
  }
}

proof fn equal_rows_keep_history(
  taken: [Record],
  records: [Record],
  before: [Row],
  drafted: [Row],
  after: [Row],
) {
  require rules.keeps_history(taken, before, drafted)
    and rules.are_equal_reusing_old(before, drafted, after)
  require every record in taken { has_values_from(records, record) }
  claim rules.keeps_history(records, before, after)
  claim every record in taken {
    rules.is_true_in(record, after) == rules.is_true_in(record, drafted)
  }

  prove every i in 0..after.size {
    after[i].has_place_of(drafted[i]) and every name: Text {
      after[i].attributes.get(name) == drafted[i].attributes.get(name)
        and after[i].changed.has(name) == drafted[i].changed.has(name)
    }
  }

  prove every i in 0..after.size {
    every name: Text {
      if rules.is_given(taken, before, drafted[i], name) {
        rules.is_given(records, before, after[i], name)
      }
    }
  }

  prove every i in 0..after.size {
    every name: Text {
      rules.changes_at(after, i, name) == rules.changes_at(drafted, i, name)
    }
  }
}

// Without permission, a record that's dated before a closed version's end has to match.
proof fn closed_versions_match(taken: [Record], versions: [Row], closed: Row) {
  require rules.is_unbroken(versions) and rules.lists(versions, closed)
  require every record in taken {
    every reason: Refusal { not is_against(reason, record, versions, may_split: false) }
  }

  claim if closed.valid_to is some(end) { not draft.differs_before(end, taken, versions) }

  lemmas.unbroken_rows_never_overlap(versions)
  prove every record in taken {
    if closed.valid_to is some(end) and record.date < end { rules.is_true_in(record, versions) }
  } by {
    prove not is_against(:no_values, record, versions, may_split: false)
    prove not is_against(
      :before_first_version(versions[0].valid_from),
      record,
      versions,
      may_split: false,
    )
    if versions.find_last_where(row => row.valid_from <= record.date) is some(at) {
      prove rules.is_true_on(versions[at], record.date) and versions[at].valid_to is not none
      prove not is_against(
        :inside_closed_version(versions[at].key),
        record,
        versions,
        may_split: false,
      )
    }
  }
}

proof fn new_keys_are_in_a_row(
  entries: [Entry],
  started: Map<Text, Draft>,
  drafts: Map<Text, Draft>,
  before: Dimension,
  after: Dimension,
  outcome: Outcome,
) {
  require are_needed(before, entries, started) and extract.are_filled(entries, started, drafts)
  require extract.share_keys(drafts, before.next_key, after.next_key)
  require every name: Text { is_drafted(name, drafts.get(name), before, after) }
  require is_net(outcome, before, after)
  claim has_keys_between(before.next_key, after.next_key, outcome.new_rows)

  keys_are_owned(before)
  prove every name, finished in drafts {
    tails.is_tail(finished.start, finished.original, before.versions_of(name))
  }

  prove every name, finished in drafts {
    has_keys_from(finished, before.versions_of(name), after.versions_of(name))
  } by {
    drafted_keys_are_kept(finished, before.versions_of(name), after.versions_of(name))
  }

  prove every row in outcome.rewritten { row.key < before.next_key }
  prove every row in outcome.new_rows { drafts.has(row.natural_key) }
  prove every row in outcome.new_rows { before.next_key <= row.key < after.next_key }
  prove every name: Text {
    every row in after.versions_of(name) {
      row.key < before.next_key or rules.lists(outcome.new_rows, row)
    }
  }
}

// A member ends up with all its draft's keys, and has no others but those that it had.
spec fn has_keys_from(finished: Draft, before: [Row], after: [Row]) -> Bool {
  every key: SurrogateKey {
    (if rules.has_key(finished.original, key) { rules.has_key(before, key) })
      and (if rules.has_key(finished.rows, key) { rules.has_key(after, key) })
      and (if rules.has_key(after, key) {
        rules.has_key(before, key) or rules.has_key(finished.rows, key)
      })
  }
}

proof fn drafted_keys_are_kept(finished: Draft, before: [Row], after: [Row]) {
  spec drafted = tails.spliced(finished.start, finished.rows, before)

  require tails.is_tail(finished.start, finished.original, before)
    and rules.are_equal_reusing_old(before, drafted, after)

  claim has_keys_from(finished, before, after)

  prove every i, row in drafted { after[i].key == row.key }
}
