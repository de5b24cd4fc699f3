// Works out the versions that an extract leaves one natural key with, and changes nothing itself.
//
// The result is what applying each record's differences as a change would give. But each of those
// changes would visit the later versions again, and a draft passes over them once.

import ./rows { Record, Row, SurrogateKey }

pub type Draft {
  // The versions before the extract, from the earliest to the latest. A new member has none.
  original: List<Row>,
  // How many of those have been put in `rows`.
  reached: Size,
  // The versions up to the one that covers the latest record's date.
  rows: List<Row>,
  // The attributes that are being carried forward, each with all the values that records have given
  // it since an original version last changed it.
  carried: Map<Text, List<Text?>> = Map(),
}

pub fn Draft.new(take original: List<Row>) -> Draft {
  rows = copy original.first_items(1)
  Draft { original, reached: rows.size, rows }
}

// Takes the next record by date. Returns true if that started a version, which has `new_key`.
pub fn Draft.add(edit self, record: Record, new_key: SurrogateKey) -> Bool {
  if @rows.is_empty() {
    @rows.push(record.first_version(new_key))
    return true
  }

  while @reached < @original.size and @original[@reached].valid_from <= record.date { @advance() }

  last = @rows.size - 1
  values = @rows[last].differences(record.values)
  if values.is_empty() { return false }

  for name, value in values { @carried.get_or_insert(name, []).push(value) }
  if @rows[last].valid_from == record.date {
    @rows[last] = @rows[last].with_values(values)
    return false
  }

  later_part = @rows[last].later_part(new_key, record.date, values)
  @rows[last].valid_to = record.date
  @rows.push(later_part)
  true
}

// Returns all the versions, once the last record has been added.
pub fn Draft.finish(take self) -> List<Row> {
  while @reached < @original.size { @advance() }

  @rows
}

// Puts the next original version in `rows`, with the values that are carried into it.
fn Draft.advance(edit self) {
  require 0 < @reached < @original.size and @rows.size > 0

  was = @original[@reached]
  origin = @original[@reached - 1]
  @rows.push(was.with_all_carried(@carried, origin, previous: @rows[@rows.size - 1]))
  @carried.retain((name, _) => not was.changes(name, origin))
  @reached += 1
}
