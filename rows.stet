// The plain data that passes between a warehouse and this package.

import time { Date }
import ./rules

pub type SurrogateKey = distinct Int
pub type FactId = distinct Int

pub fn key_after(key: SurrogateKey) -> SurrogateKey? { SurrogateKey(try Int(key).checked_add(1)) }

// One version of a customer, a product or another member of a dimension.
pub data Row {
  key: SurrogateKey,
  natural_key: Text,
  valid_from: Date,
  // The first day that the version no longer covers, or none if it's still open.
  valid_to: Date? = none,
  // An attribute that's NULL is left out.
  attributes: Map<Text, Text>,
  // Attributes that a change named on `valid_from`, which no older change is carried past. One that
  // differs from the previous version's counts too, so this matters only where the two are equal.
  changed: Set<Text> = Set(),
}

pub fn Row.is_closed(self) -> Bool { @valid_to is not none }

pub fn Row.covers(self, date: Date) -> Bool {
  @valid_from <= date and not (@valid_to is some(end) and end <= date)
}

// Returns true if two rows are the same version with the same dates, whatever their attributes.
pub fn Row.has_place_of(self, other: Row) -> Bool {
  @key == other.key
    and @natural_key == other.natural_key
    and @valid_from == other.valid_from
    and @valid_to == other.valid_to
}

// Returns the row as a change on its first day leaves it.
pub fn Row.with_values(self, values: Map<Text, Text?>) -> Row {
  claim result.has_place_of(self)
  claim every name: Text {
    result.attributes.get(name)
      == if values.get(name) is some(value) { value } else { @attributes.get(name) }
  }

  claim every name: Text {
    result.changed.has(name) == (@changed.has(name) or values.has(name))
  }

  var row = copy self
  for name, value in values {
    row.set(name, value)
    _ = row.changed.add(name)
  }

  row
}

// Returns the version that a change begins when it cuts this one at `date`.
pub fn Row.later_part(self, key: SurrogateKey, date: Date, values: Map<Text, Text?>) -> Row {
  Row { ..self, key, valid_from: date, changed: Set() }.with_values(values)
}

// Returns true if this version has all of the values. NULL equals a missing attribute.
pub fn Row.matches(self, values: Map<Text, Text?>) -> Bool {
  claim result == rules.has_values(self, values)

  values.all((name, value) => @attributes.get(name) == value)
}

// Returns those of the values that this version doesn't have.
pub fn Row.differences(self, values: Map<Text, Text?>) -> Map<Text, Text?> {
  claim result.is_empty() == rules.has_values(self, values)
  claim every name: Text {
    result.get(name)
      == if values.get(name) == some(@attributes.get(name)) { none } else { values.get(name) }
  }

  values.filter((name, value) => @attributes.get(name) != value)
}

// Returns true if this version changes an attribute, which until then had its value in `origin`.
pub fn Row.changes(self, name: Str, origin: Row) -> Bool {
  @changed.has(name) or @attributes.get(name) != origin.attributes.get(name)
}

// Returns the row as it is once the values of a change to `origin` have been carried up to it.
pub fn Row.with_carried(self, values: Map<Text, Text?>, origin: Row) -> Row {
  claim result.has_place_of(self)
  claim every name: Text {
    result.attributes.get(name)
      == if values.get(name) is some(value) and not @changes(name, origin) {
        value
      } else {
        @attributes.get(name)
      }
  }

  claim every name: Text {
    is_hidden =
      values.get(name) is some(value) and @changes(name, origin) and @attributes.get(name) == value
    result.changed.has(name) == (@changed.has(name) or is_hidden)
  }

  var row = copy self
  for name, value in values {
    if not @changes(name, origin) {
      row.set(name, value)
    } else if @attributes.get(name) == value {
      // The previous version now has the same value, so nothing else would show this one's change.
      _ = row.changed.add(name)
    }
  }

  row
}

// Like `with_carried`, for a run of changes that gave each attribute a list of values, and left the
// version before this one as `previous`. The two stay apart, since single changes use that one, and
// they're the model that extracts are tested against.
pub fn Row.with_all_carried(
  self,
  given: Map<Text, List<Text?>>,
  origin: Row,
  previous: Row,
) -> Row {
  claim result.has_place_of(self)
  claim if given.is_empty() { identical(result, self) }
  claim every name: Text {
    source = if given.has(name) and not @changes(name, origin) { previous } else { self }
    result.attributes.get(name) == source.attributes.get(name)
  }

  claim every name: Text {
    is_hidden = given.get(name) is some(values)
      and @changes(name, origin)
      and values.has(@attributes.get(name))
    result.changed.has(name) == (@changed.has(name) or is_hidden)
  }

  var row = copy self
  for name, values in given {
    if not @changes(name, origin) {
      row.set(name, previous.attributes.get(name))
    } else if values.has(@attributes.get(name)) {
      _ = row.changed.add(name)
    }
  }

  row
}

fn Row.set(edit self, name: Str, value: Text?) {
  if value is some(text) { @attributes[name] = text } else { @attributes.swap_remove(name) }
}

// A sale or another event, and the version that it points to.
pub data Fact { id: FactId, date: Date, key: SurrogateKey }

// The values that some attributes took on a date. A value of none makes its attribute NULL.
pub data Change { natural_key: Text, date: Date, values: Map<Text, Text?> }

// What was true of a member on a date, changed or not. A value of none is NULL. It says nothing
// about the attributes that it doesn't name.
pub data Record { natural_key: Text, date: Date, values: Map<Text, Text?> }

// Returns the version that this record starts a new member with.
pub fn Record.first_version(self, key: SurrogateKey) -> Row {
  claim result.key == key and result.natural_key == @natural_key
  claim result.valid_from == @date and result.valid_to is none
  claim rules.has_values(result, @values)

  var row = Row { key, natural_key: @natural_key, valid_from: @date, attributes: Map() }
  for name, value in @values { row.set(name, value) }
  row
}

pub data Reassignment { fact: FactId, from: SurrogateKey, to: SurrogateKey }

// What a loader has to write for one change, extract or earlier start, in one transaction.
pub data Outcome {
  // Versions that keep their keys, with all their columns as they now are. Each natural key's are
  // in date order.
  rewritten: List<Row> = [],
  new_rows: List<Row> = [],
  reassigned: List<Reassignment> = [],
}

// Why a change wasn't applied, or a member wasn't added or started earlier.
pub type Refusal =
  | inside_closed_version(SurrogateKey)
  | before_first_version(first_day: Date)
  | unknown_natural_key
  | natural_key_exists
  | no_values
  | out_of_keys

pub Refusal is Shown {
  fn text(self) -> Text {
    match self {
      :inside_closed_version(key) => "the change is dated inside version {key}, which is closed"
      :before_first_version(first_day) => "the change is dated before the first day, {first_day}"
      :unknown_natural_key => "no version has the change's natural key"
      :natural_key_exists => "the natural key already has versions"
      :no_values => "the change names no attribute"
      :out_of_keys => "there are no surrogate keys left"
    }
  }
}

// A record that can't be taken, by its place in the extract, which is counted from 0.
pub data Fault { place: Size, reason: Refusal }

// Why an extract wasn't applied. The faults are all that it has, in list order.
pub type BadExtract = at_fault(List<Fault>) | out_of_keys

pub BadExtract is Shown {
  fn text(self) -> Text {
    match self {
      :at_fault(faults) => faults.map(fault => "record {fault.place}: {fault.reason}").join("; ")
      :out_of_keys => "there aren't enough surrogate keys left for the extract"
    }
  }
}

// Why a warehouse's rows can't be loaded.
pub type BadRows =
  | duplicate_key(SurrogateKey)
  | key_not_below_next(SurrogateKey)
  | covers_no_days(SurrogateKey)
  | overlap(earlier: SurrogateKey, later: SurrogateKey)
  | gap(earlier: SurrogateKey, later: SurrogateKey)
  | no_open_version(last: SurrogateKey)

pub BadRows is Shown {
  fn text(self) -> Text {
    match self {
      :duplicate_key(key) => "two versions have the key {key}"
      :key_not_below_next(key) => "version {key} isn't below next_key, so its key could be reused"
      :covers_no_days(key) => "version {key} has a valid_to that isn't after its valid_from"
      :overlap(earlier, later) => "versions {earlier} and {later} overlap"
      :gap(earlier, later) => "version {earlier}'s valid_to is before version {later}'s valid_from"
      :no_open_version(last) => "version {last} is closed, and no version follows it"
    }
  }
}

// Why a fact can't be added.
pub type BadFact =
  | duplicate_id(FactId)
  | unknown_key(FactId, SurrogateKey)
  | outside_version(FactId, SurrogateKey)

pub BadFact is Shown {
  fn text(self) -> Text {
    match self {
      :duplicate_id(id) => "two facts have the id {id}"
      :unknown_key(id, key) => "fact {id} points to version {key}, which isn't loaded"
      :outside_version(id, key) => "fact {id} points to version {key}, which doesn't cover its date"
    }
  }
}
