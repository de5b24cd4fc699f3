// Merges the records of an extract that have the same natural key and date.

import time { Date }
import ./rows { Record }

// A record with its repeats merged in, and the place of the last of them in the extract.
pub data Entry { place: Size, record: Record }

// Returns an entry for each natural key and date. Each attribute has the last value given for it.
pub fn merge_repeats(records: [Record]) -> List<Entry> {
  var entries = List<Entry>(), positions = Map<(Text, Date), Size>()
  for place, record in records {
    day = (record.natural_key, record.date)
    if positions.get(day) is some(position) {
      entries[position].add_repeat(place, record.values)
    } else {
      positions[day] = entries.size
      entries.push(Entry { place, record })
    }
  }

  entries
}

fn Entry.add_repeat(edit self, place: Size, values: Map<Text, Text?>) {
  @place = place
  for name, value in values { @record.values[name] = value }
}
