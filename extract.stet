// Merges the records of an extract that have the same natural key and date.

import time { Date }
import ./rows { Record }
import ./rules

// A record with its repeats merged in, and the place of the last of them in the extract.
pub data Entry { place: Size, record: Record }

// Returns an entry for each natural key and date. Each attribute has the last value given for it.
pub fn merge_repeats(records: [Record]) -> List<Entry> {
  claim are_merged(records, result)

  var entries = List<Entry>(), positions = Map<(Text, Date), Size>()
  for place, record in records {
    invariant are_merged(records[..place], entries)
    invariant every at, entry in entries {
      positions.get((entry.record.natural_key, entry.record.date)) == at
    }

    invariant every day, at in positions {
      at < entries.size and day == (entries[at].record.natural_key, entries[at].record.date)
    }

    day = (record.natural_key, record.date)
    if positions.get(day) is some(position) {
      entries[position].add_repeat(place, record.values)
    } else {
      positions[day] = entries.size
      entries.push(Entry { place, record })
    }
  }

  entries
}

fn Entry.add_repeat(edit self, place: Size, values: Map<Text, Text?>) {
  claim @place == place and rules.is_repeat(@record, old @record)
  claim every name: Text {
    @record.values.get(name)
      == if values.has(name) { values.get(name) } else { (old @record).values.get(name) }
  }

  @place = place
  for name, value in values { @record.values[name] = value }
}

// Each record has just one entry.
pub spec fn are_merged(records: [Record], entries: [Entry]) -> Bool {
  entries.size <= records.size
    and has_no_repeats(entries)
    and (every entry in entries { is_merged(records, entry) })
    and every record in records {
      any entry in entries { rules.is_repeat(entry.record, record) }
    }
}

pub spec fn has_no_repeats(entries: [Entry]) -> Bool {
  every j in 0..entries.size {
    every i in 0..j { not rules.is_repeat(entries[i].record, entries[j].record) }
  }
}

pub spec fn is_merged(records: [Record], entry: Entry) -> Bool {
  record = entry.record
  rules.is_last(records, entry.place)
    and rules.is_repeat(records[entry.place], record)
    and every name: Text {
      record.values.get(name) == rules.last_value(records, record.natural_key, record.date, name)
    }
}
