// What holds while the drafts are being filled, and the proofs that each record keeps it so.

part of extract

// `ordered` has just the entries of the members that have drafts, and each member's dates rise.
spec fn is_in_order(entries: [Entry], drafts: Map<Text, Draft>, ordered: [Entry]) -> Bool {
  ordered.size <= entries.size
    and dates_rise(ordered)
    and (every entry in ordered {
      drafts.has(entry.record.natural_key) and any other in entries { identical(other, entry) }
    })
    and every entry in entries {
      not drafts.has(entry.record.natural_key) or any other in ordered { identical(other, entry) }
    }
}

spec fn dates_rise(entries: [Entry]) -> Bool {
  every j in 0..entries.size {
    every i in 0..j {
      entries[i].record.natural_key != entries[j].record.natural_key
        or entries[i].record.date < entries[j].record.date
    }
  }
}

// Each draft has taken its member's entries before `end`, and is ready for the rest.
spec fn are_filled_until(
  entries: [Entry],
  end: Int,
  started: Map<Text, Draft>,
  drafts: Map<Text, Draft>,
) -> Bool {
  0 <= end <= entries.size
    and (every natural_key: Text { drafts.has(natural_key) == started.has(natural_key) })
    and every natural_key, one in drafts {
      one.has_origin_of(started[natural_key]) and is_filled_until(natural_key, entries, end, one)
    }
}

// The same for one draft.
spec fn is_filled_until(natural_key: Text, entries: [Entry], end: Int, one: Draft) -> Bool {
  0 <= end <= entries.size
    and one.belongs_to(natural_key)
    and (one.taken.is_empty() or one.rows.size > 0)
    and has_records_of(natural_key, entries[..end], one.taken)
    and every i in end..entries.size {
      entries[i].record.natural_key != natural_key or one.is_ready_for(entries[i].record)
    }
}

spec fn are_finished(before: Map<Text, Draft>, after: Map<Text, Draft>) -> Bool {
  (every natural_key: Text { after.has(natural_key) == before.has(natural_key) })
    and every natural_key, finished in after { finished.finishes(before[natural_key]) }
}

spec fn alters_one(natural_key: Text, before: Map<Text, Draft>, after: Map<Text, Draft>) -> Bool {
  before.has(natural_key) and after.has(natural_key) and every other: Text {
    other == natural_key or identical(after.get(other), before.get(other))
  }
}

proof fn key_is_shared(
  before: Map<Text, Draft>,
  after: Map<Text, Draft>,
  natural_key: Text,
  first_key: SurrogateKey,
  key: SurrogateKey,
  next_key: SurrogateKey,
) {
  require share_keys(before, first_key, key) and alters_one(natural_key, before, after)
  require identical(after[natural_key].original, before[natural_key].original)
  require 0 <= Int(next_key) - Int(key) <= 1
  require every other: SurrogateKey {
    after[natural_key].has_key(other)
      == (before[natural_key].has_key(other) or key <= other < next_key)
  }

  claim share_keys(after, first_key, next_key)
}

proof fn entry_is_taken(
  entries: [Entry],
  at: Int,
  started: Map<Text, Draft>,
  before: Map<Text, Draft>,
  after: Map<Text, Draft>,
) {
  require are_filled_until(entries, at, started, before)
    and dates_rise(entries)
    and at < entries.size

  spec own = entries[at].record.natural_key

  require alters_one(own, before, after) and after[own].adds(entries[at].record, before[own])

  claim are_filled_until(entries, at + 1, started, after)

  prove every natural_key, one in after { is_filled_until(natural_key, entries, at + 1, one) } by {
    draft_moves_on(natural_key, entries, at, before[natural_key], one)
  }
}

proof fn draft_moves_on(natural_key: Text, entries: [Entry], at: Int, was: Draft, one: Draft) {
  require is_filled_until(natural_key, entries, at, was)
    and dates_rise(entries)
    and at < entries.size
  require if entries[at].record.natural_key == natural_key {
    one.adds(entries[at].record, was)
  } else {
    identical(one, was)
  }

  claim is_filled_until(natural_key, entries, at + 1, one)
}

proof fn finishing_fills(
  entries: [Entry],
  ordered: [Entry],
  started: Map<Text, Draft>,
  unfinished: Map<Text, Draft>,
  drafts: Map<Text, Draft>,
  first_key: SurrogateKey,
  next_key: SurrogateKey,
) {
  require are_started(started, entries, first_key) and is_in_order(entries, started, ordered)
  require are_filled_until(ordered, ordered.size, started, unfinished)
  require share_keys(unfinished, first_key, next_key) and are_finished(unfinished, drafts)
  claim are_filled(entries, started, drafts)
  claim share_keys(drafts, first_key, next_key)

  prove every natural_key, one in unfinished { has_records_of(natural_key, entries, one.taken) }
  prove every _, one in unfinished { one.rows.size > 0 }
}
