// Merges an extract's repeats, and hands its records in order to their members' drafts.

part proofs/extract

import time { Date }
import ./draft { Draft }
import ./rows { Record, SurrogateKey }
import ./rules

// A record with its repeats merged in, and the place of the last of them in the extract.
pub data Entry { place: Size, record: Record }

// Returns an entry for each natural key and date. Each attribute has the last value given for it.
pub fn merge_repeats(records: [Record]) -> List<Entry> {
  claim are_merged(records, result)

  var entries = List<Entry>(), positions = Map<(Text, Date), Size>()
  for place, record in records {
    invariant are_merged(records[..place], entries)
    invariant every at, entry in entries {
      positions.get((entry.record.natural_key, entry.record.date)) == at
    }

    invariant every day, at in positions {
      at < entries.size and day == (entries[at].record.natural_key, entries[at].record.date)
    }

    day = (record.natural_key, record.date)
    if positions.get(day) is some(position) {
      entries[position].add_repeat(place, record.values)
    } else {
      positions[day] = entries.size
      entries.push(Entry { place, record })
    }
  }

  entries
}

fn Entry.add_repeat(edit self, place: Size, values: Map<Text, Text?>) {
  claim @place == place and rules.is_repeat(@record, old @record)
  claim every name: Text {
    @record.values.get(name)
      == if values.has(name) { values.get(name) } else { (old @record).values.get(name) }
  }

  @place = place
  for name, value in values { @record.values[name] = value }
}

// Gives each draft its member's records, and finishes it. Returns the key after the last that they
// took, or none if the keys ran out.
pub fn fill_drafts(
  edit drafts: Map<Text, Draft>,
  take entries: List<Entry>,
  first_key: SurrogateKey,
) -> SurrogateKey? {
  proved require has_no_repeats(entries) and are_started(drafts, entries, first_key)
  claim match result {
    some(next_key) =>
      are_filled(old entries, old drafts, drafts) and share_keys(drafts, first_key, next_key)
    none => Int(first_key) + (old entries).size > Int.max_value()
  }

  claim if (old drafts).is_empty() { result == first_key }

  ordered = in_order(entries, drafts)
  var next_key = first_key
  for at, entry in ordered {
    invariant share_keys(drafts, first_key, next_key)
    invariant are_filled_until(ordered, at, old drafts, drafts)

    spec before = drafts
    spec key = next_key
    if drafts[entry.record.natural_key].add(entry.record, next_key) {
      next_key = try rows.key_after(next_key)
    }

    proof key_is_shared(before, drafts, entry.record.natural_key, first_key, key, next_key)
    proof entry_is_taken(ordered, at, old drafts, before, drafts)
  }

  spec unfinished = drafts
  finish_all(edit drafts)
  proof finishing_fills(old entries, ordered, old drafts, unfinished, drafts, first_key, next_key)
  next_key
}

// Returns the entries of the members that have drafts, by date and then by place.
fn in_order(take entries: List<Entry>, drafts: Map<Text, Draft>) -> List<Entry> {
  proved require has_no_repeats(entries)
  claim is_in_order(old entries, drafts, result)

  entries.retain(entry => drafts.has(entry.record.natural_key))
  entries.sort_by(entry => (entry.record.date, entry.place))
  entries
}

fn finish_all(edit drafts: Map<Text, Draft>) {
  claim are_finished(old drafts, drafts)

  for _, edit unfinished in drafts { unfinished.finish() }
}

// Each record has just one entry.
pub spec fn are_merged(records: [Record], entries: [Entry]) -> Bool {
  entries.size <= records.size
    and has_no_repeats(entries)
    and (every entry in entries { is_merged(records, entry) })
    and every record in records {
      any entry in entries { rules.is_repeat(entry.record, record) }
    }
}

pub spec fn has_no_repeats(entries: [Entry]) -> Bool {
  every j in 0..entries.size {
    every i in 0..j { not rules.is_repeat(entries[i].record, entries[j].record) }
  }
}

pub spec fn is_merged(records: [Record], entry: Entry) -> Bool {
  record = entry.record
  rules.is_last(records, entry.place)
    and rules.is_repeat(records[entry.place], record)
    and every name: Text {
      record.values.get(name) == rules.last_value(records, record.natural_key, record.date, name)
    }
}

// Each draft is its member's and has taken nothing yet. It has a record, and none that's too early.
pub spec fn are_started(
  drafts: Map<Text, Draft>,
  entries: [Entry],
  first_key: SurrogateKey,
) -> Bool {
  every natural_key, started in drafts {
    started.taken.is_empty()
      and started.belongs_to(natural_key)
      and (every key: SurrogateKey {
        if started.has_key(key) { key < first_key and rules.has_key(started.original, key) }
      })
      and (any entry in entries { entry.record.natural_key == natural_key })
      and every entry in entries {
        entry.record.natural_key != natural_key or started.is_ready_for(entry.record)
      }
  }
}

// Each draft has taken just its member's records, and is finished.
pub spec fn are_filled(
  entries: [Entry],
  started: Map<Text, Draft>,
  drafts: Map<Text, Draft>,
) -> Bool {
  opaque
  (every natural_key: Text { drafts.has(natural_key) == started.has(natural_key) })
    and every natural_key, filled in drafts {
      filled.has_origin_of(started[natural_key])
        and filled.is_finished()
        and filled.belongs_to(natural_key)
        and has_records_of(natural_key, entries, filled.taken)
    }
}

pub spec fn has_records_of(natural_key: Text, entries: [Entry], taken: [Record]) -> Bool {
  (every record in taken {
    record.natural_key == natural_key and any entry in entries { identical(entry.record, record) }
  })
    and every entry in entries {
      entry.record.natural_key != natural_key
        or any record in taken { identical(entry.record, record) }
    }
}

// The drafts' new keys are all those from `first_key` up to `next_key`, and no two share one.
pub spec fn share_keys(
  drafts: Map<Text, Draft>,
  first_key: SurrogateKey,
  next_key: SurrogateKey,
) -> Bool {
  opaque
  first_key <= next_key
    and (every natural_key, one in drafts {
      every key: SurrogateKey {
        if one.has_key(key) {
          key < next_key
            and rules.has_key(one.original, key) == (key < first_key)
            and every name, other in drafts {
              key < first_key or name == natural_key or not other.has_key(key)
            }
        }
      }
    })
    and every key: SurrogateKey {
      if first_key <= key < next_key {
        any _, one in drafts { one.has_key(key) }
      }
    }
}
