// Compares an extract with a slow model, which sends each record's differences as a single change
// and then looks at what's different. It has its own ways to merge, compare and judge records,
// since a slip in one that it shared with the package would go unseen.

import splitter {
  Change, Dimension, Fact, FactId, Fault, Outcome, Reassignment, Record, Refusal, Row,
}
import ./helpers { DrawnValue, Tables, ann, first_of, key, tables_of, values_of }

// There are few of each, so that records often meet each other and the versions' first days.
type Member = ann | bob | cy
type Month = Int where 1 <= it <= 12
type KeysLeft = Int where 0 <= it <= 6

data Line { member: Member, month: Month, region: DrawnValue, tier: DrawnValue }

data Night {
  early_starts: List<(Member, Month)>,
  sales: List<(Member, Month)>,
  lines: List<Line>,
  may_split: Bool,
  keys_left: KeysLeft?,
}

fn Line.record(self) -> Record {
  Record { natural_key: @member.name, date: first_of(@month), values: values_of(@region, @tier) }
}

// Returns the records that count, with their places, in list order.
fn counted(records: [Record]) -> List<(Size, Record)> {
  var merged = List<(Size, Record)>()
  for place, record in records {
    repeats = places_of(records, record)
    if repeats.last() != place { continue }

    var values = Map<Text, Text?>()
    for at in repeats {
      for name, value in records[at].values { values[name] = value }
    }

    merged.push((place, Record { ..record, values }))
  }

  merged
}

// Returns the places of a record and its repeats.
fn places_of(records: [Record], record: Record) -> List<Size> {
  var places = List<Size>()
  for place, other in records {
    if other.natural_key == record.natural_key and other.date == record.date { places.push(place) }
  }

  places
}

fn version_for(dimension: Dimension, record: Record) -> Row? {
  copy dimension.versions_of(record.natural_key).last_where(row => row.valid_from <= record.date)
}

fn differing(row: Row, record: Record) -> Map<Text, Text?> {
  record.values.filter((name, value) => value != row.attributes.get(name))
}

fn reason_against(dimension: Dimension, record: Record, may_split: Bool) -> Refusal? {
  if record.values.is_empty() { return :no_values }
  versions = dimension.versions_of(record.natural_key)
  first = try versions.first()
  row = version_for(dimension, record) else return :before_first_version(first.valid_from)
  needs_permission = row.valid_to is not none and differing(row, record).size > 0
  if needs_permission and not may_split { :inside_closed_version(row.key) } else { none }
}

// Returns the tables after each record has been sent by itself, or none if the keys ran out.
fn one_by_one(before: Tables, records: [Record]) -> Tables? {
  var dimension = before.load()
  for (_, record) in counted(records).sorted_by(((place, each_one)) => (each_one.date, place)) {
    Record { natural_key, date, values } = record
    {
      if version_for(dimension, record) is some(row) {
        change = Change { natural_key, date, values: differing(row, record) }
        if change.values.size > 0 { _ = dimension.apply_splitting_closed(change) }
      } else {
        attributes = Map.of_pairs(values.filter_map((name, value) => (copy name, copy try value)))
        _ = dimension.add_member(natural_key, date, attributes)
      }
    } catch :out_of_keys {
      return none
    }
  }

  tables_of(dimension)
}

// Returns what's different, with each member's rows and facts in date order.
fn net_outcome(before: Tables, after: Tables) -> Outcome {
  altered = after.rows.filter(row => not before.rows.has(row))
  var reassigned = List<Reassignment>()
  for was in before.facts.sorted_by(sale => sale.date) {
    for sale in after.facts {
      if sale.id == was.id and sale.key != was.key {
        reassigned.push(Reassignment { fact: sale.id, from: was.key, to: sale.key })
      }
    }
  }

  Outcome {
    rewritten: altered.filter(row => row.key < before.next_key),
    new_rows: altered.filter(row => row.key >= before.next_key).sorted_by(row => row.key),
    reassigned,
  }
}

// Which member comes first in a list is left open.
fn by_member(outcome: Outcome, rows: [Row]) -> Outcome {
  owners = Map.of(rows, row => (row.key, copy row.natural_key))
  Outcome {
    ..outcome,
    rewritten: outcome.rewritten.sorted_by(row => row.natural_key[..]),
    reassigned: outcome.reassigned.sorted_by(move => copy owners[move.to]),
  }
}

fn send(edit dimension: Dimension, records: [Record], may_split: Bool) -> Outcome {
  if may_split {
    dimension.apply_extract_splitting_closed(records)
  } else {
    dimension.apply_extract(records)
  }
}

// Most random extracts have a fault, so this goes on without those records until none is left.
fn expect_faults(edit dimension: Dimension, records: [Record], may_split: Bool) -> List<Record> {
  faults = counted(records).filter_map(((place, record)) => {
    Fault { place, reason: try reason_against(dimension, record, may_split) }
  })

  if faults.is_empty() { return copy records }

  before = tables_of(dimension)
  expect send(edit dimension, records, may_split) fails :at_fault(faults)
  expect tables_of(dimension) == before

  var rest = copy records
  for fault in reverse faults { _ = rest.remove(fault.place) }
  expect_faults(edit dimension, rest, may_split)
}

fn expect_night(edit dimension: Dimension, night: Night) {
  records = expect_faults(edit dimension, night.lines.map(line => line.record()), night.may_split)
  before = tables_of(dimension)
  if night.keys_left is some(count) {
    scarce = Tables { ..before, next_key: key(Int.max_value() - count) }
    var short = scarce.load()
    expected = one_by_one(scarce, records)
    if expected is none {
      expect send(edit short, records, night.may_split) fails :out_of_keys
    } else {
      expect send(edit short, records, night.may_split) succeeds
    }

    expect tables_of(short) == (expected else scarce)
  }

  after = one_by_one(before, records) else panic("there are plenty of keys")
  outcome = send(edit dimension, records, night.may_split)
  expect by_member(outcome, after.rows) == by_member(net_outcome(before, after), after.rows)
  expect tables_of(dimension) == after

  for may_split in [false, true] {
    expect send(edit dimension, records, may_split) == Outcome {} and tables_of(dimension) == after
  }
}

test "an extract does what its differences would do one by one" (nights: List<Night>) {
  var dimension = ann(), sold = 0
  for night in nights {
    for (member, month) in night.early_starts {
      if dimension.versions_of(member.name).is_empty() { continue }
      _ = dimension.start_earlier(member.name, first_of(month))
    }

    for (member, month) in night.sales {
      date = first_of(month)
      found = dimension.key_on(member.name, date) else continue
      dimension.add_fact(Fact { id: FactId(sold), date, key: found })
      sold += 1
    }

    expect_night(edit dimension, night)
  }
}
