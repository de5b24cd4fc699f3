// Works out the versions that an extract leaves one natural key with, and changes nothing itself.
//
// The result is what applying each record's differences as a change would give. But each of those
// changes would visit the later versions again, and a draft passes over them once.

part proofs/draft

import time { Date }
import ./lemmas
import ./rows { Record, Row, SurrogateKey }
import ./rules
import ./tails

pub type Draft {
  // The position of the version that covers the earliest record. Those before it can't change.
  // Only the proofs keep it, since there may be a million drafts and `rows[0]` shows where it is.
  pub readonly start: ProofOnly<Size>,
  // The member's versions from `start` on, as they were before the extract. A new member has none.
  pub readonly original: List<Row>,
  // How many of those have been put in `rows`.
  reached: Size,
  // The versions up to the one that covers the latest record's date.
  pub readonly rows: List<Row>,
  // The attributes that are being carried forward, each with all the values that records have given
  // it since an original version last changed it.
  carried: Map<Text, List<Text?>> = Map(),
  // The records that have been added.
  pub readonly taken: ProofOnly<List<Record>> = proof_only(List<Record>()),
}
  claim is_laid_out(@original, @reached, @rows)
  claim is_one_member(@original, @rows)
  claim are_all_true_in(@taken, @rows)
  claim is_carrying(@taken, @original, @reached, @rows, @carried)
  claim rules.alters_only(@taken, @original, @rows)
  claim rules.forgets_no_change(@original, @rows)
  claim marks_the_first(@original, @rows)
  claim spares_the_past(@taken, @original, @reached, @rows, @carried)

pub fn Draft.new(start: Size, take original: List<Row>) -> Draft {
  proved require original.is_empty() or rules.is_unbroken(original)
  proved require rules.has_distinct_keys(original) and is_one_member(original, original)
  claim result.start == start
    and identical(result.original, old original)
    and result.taken.is_empty()
  claim identical(result.rows, (old original).first_items(1))

  rows = copy original.first_items(1)
  Draft { start: proof_only(start), original, reached: rows.size, rows }
}

// Takes the next record by date. Returns true if that started a version, which has `new_key`.
pub fn Draft.add(edit self, record: Record, new_key: SurrogateKey) -> Bool {
  proved require @is_ready_for(record) and not @has_key(new_key)
  claim @adds(record, old self)
  claim every key: SurrogateKey {
    @has_key(key) == ((old self).has_key(key) or (result and key == new_key))
  }

  if @rows.is_empty() {
    @rows.push(record.first_version(new_key))
    @taken = proof_only(@taken + [record])
    return true
  }

  while @reached < @original.size and @original[@reached].valid_from <= record.date {
    invariant every key: SurrogateKey { @has_key(key) == (old self).has_key(key) }

    @advance()
  }

  @apply_to_last(record, new_key)
}

// Applies a record's differences to the last row, which covers its date. Returns true if it was
// cut.
fn Draft.apply_to_last(edit self, record: Record, new_key: SurrogateKey) -> Bool {
  require @rows.size > 0
  proved require @is_ready_for(record) and not @has_key(new_key)
  proved require rules.is_true_on(@rows[@rows.size - 1], record.date)
  claim @adds(record, old self)
  claim every key: SurrogateKey {
    @has_key(key) == ((old self).has_key(key) or (result and key == new_key))
  }

  last = @rows.size - 1
  values = @rows[last].differences(record.values)
  remember(edit @carried, values)
  is_cut = values.size > 0 and @rows[last].valid_from < record.date
  if is_cut {
    later_part = @rows[last].later_part(new_key, record.date, values)
    @rows[last].valid_to = record.date
    @rows.push(later_part)
  } else if values.size > 0 {
    @rows[last] = @rows[last].with_values(values)
  }

  @taken = proof_only(@taken + [record])
  proof record_is_carried(
    old @taken,
    record,
    @original,
    @reached,
    old @rows,
    @rows,
    old @carried,
    @carried,
    values,
  )
  proof still_alters_only(old @taken, @taken, @original, @reached, old @rows, @rows, @carried)
  proof still_remembers(@original, @reached, old @rows, @rows)
  proof record_spares_the_past(
    old @taken,
    record,
    @original,
    @reached,
    old @rows,
    @rows,
    old @carried,
    @carried,
  )
  is_cut
}

fn remember(edit carried: Map<Text, List<Text?>>, values: Map<Text, Text?>) {
  claim is_remembered(values, old carried, carried)
  claim if values.is_empty() { identical(carried, old carried) }

  for name, value in values { carried.get_or_insert(name, []).push(value) }
}

// Brings in the rest of the original versions, once the last record has been added.
pub fn Draft.finish(edit self) {
  claim @finishes(old self)

  while @reached < @original.size { @advance() }
}

pub fn Draft.into_rows(take self) -> List<Row> { @rows }

// Puts the next original version in `rows`, with the values that are carried into it.
fn Draft.advance(edit self) {
  require @reached < @original.size
  claim @has_origin_of(old self) and identical(@taken, old @taken)
  claim @reached == old @reached + 1 and @rows.size == old @rows.size + 1
  claim identical(@rows[..@rows.size - 1], old @rows)
  claim @rows[@rows.size - 1].has_place_of(@original[old @reached])

  was = @original[@reached]
  origin = @original[@reached - 1]
  @rows.push(was.with_all_carried(@carried, origin, previous: @rows[@rows.size - 1]))
  @carried.retain((name, _) => not was.changes(name, origin))
  proof carrying_goes_on(@taken, @original, @reached, old @rows, @rows, old @carried, @carried)
  @reached += 1
  proof still_alters_only(@taken, @taken, @original, @reached, old @rows, @rows, @carried)
  proof still_remembers(@original, @reached, old @rows, @rows)
  proof carrying_spares_the_past(
    @taken,
    @original,
    old @reached,
    old @rows,
    @rows,
    old @carried,
    @carried,
  )
}

pub spec fn Draft.has_key(self, key: SurrogateKey) -> Bool {
  rules.has_key(@original, key) or rules.has_key(@rows, key)
}

pub spec fn Draft.is_finished(self) -> Bool { @reached == @original.size and @rows.size > 0 }

pub spec fn Draft.belongs_to(self, natural_key: Text) -> Bool {
  rules.all_belong_to(natural_key, @original) and rules.all_belong_to(natural_key, @rows)
}

// The record is this member's, and the draft hasn't gone past its date.
pub spec fn Draft.is_ready_for(self, record: Record) -> Bool {
  @belongs_to(record.natural_key)
    and (@rows.is_empty() or @rows[@rows.size - 1].valid_from <= record.date)
    and every earlier in @taken { earlier.date < record.date }
}

// Both drafts began with the same tail.
pub spec fn Draft.has_origin_of(self, other: Draft) -> Bool {
  @start == other.start and identical(@original, other.original)
}

pub spec fn Draft.adds(self, record: Record, before: Draft) -> Bool {
  @has_origin_of(before)
    and identical(@taken, before.taken + [record])
    and @belongs_to(record.natural_key)
    and @rows.size > 0
    and @rows[@rows.size - 1].valid_from <= record.date
}

pub spec fn Draft.finishes(self, before: Draft) -> Bool {
  @has_origin_of(before)
    and identical(@taken, before.taken)
    and (before.rows.is_empty() or @is_finished())
    and (every key: SurrogateKey { @has_key(key) == before.has_key(key) })
    and every natural_key: Text {
      if before.belongs_to(natural_key) { @belongs_to(natural_key) }
    }
}

// The draft began with a tail of the versions, and hasn't taken the key of one before that.
pub spec fn Draft.reworks_tail_of(self, versions: [Row]) -> Bool {
  tails.is_tail(@start, @original, versions)
    and every i in 0..@start { not rules.has_key(@rows, versions[i].key) }
}

// Splicing a finished draft in gives a whole history that has each record's values, and is
// otherwise as it was.
pub proof fn splicing_keeps_history(draft: Draft, before: [Row]) {
  require draft.is_finished() and draft.reworks_tail_of(before)
  require (before.is_empty() or rules.is_unbroken(before)) and rules.has_distinct_keys(before)

  spec after = tails.spliced(draft.start, draft.rows, before)

  claim rules.is_unbroken(after) and rules.has_distinct_keys(after)
  claim rules.keeps_history(draft.taken, before, after)
  claim every record in draft.taken { rules.is_true_in(record, after) }
  claim every was in before {
    if was.valid_to is some(end) and not differs_before(end, draft.taken, before) {
      rules.lists(after, was)
    }
  }

  finishing_keeps_history(draft)
  if draft.start == 0 {
    prove identical(before, draft.original) and identical(after, draft.rows)
  } else {
    splice_is_unbroken(draft.start, draft.original, draft.rows, before)
    splice_alters_only(draft.taken, draft.start, draft.original, draft.rows, before)
    splice_forgets_no_change(draft.start, draft.original, draft.rows, before)
    splice_has_the_records(draft.taken, draft.start, draft.original, draft.rows, before)
  }
}
