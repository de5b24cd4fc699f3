// The plain data that passes between a warehouse and this package.

import time { Date }

pub type SurrogateKey = distinct Int
pub type FactId = distinct Int

// One version of a customer, a product or another member of a dimension.
pub data Row {
  key: SurrogateKey,
  natural_key: Text,
  valid_from: Date,
  // The first day that the version no longer covers, or none if it's still open.
  valid_to: Date? = none,
  // An attribute that's NULL is left out.
  attributes: Map<Text, Text>,
}

pub fn Row.is_closed(self) -> Bool { @valid_to is not none }

pub fn Row.covers(self, date: Date) -> Bool {
  @valid_from <= date and not (@valid_to is some(end) and end <= date)
}

// A sale or another event, and the version that it points to.
pub data Fact { id: FactId, date: Date, key: SurrogateKey }

// Why a warehouse's rows can't be loaded.
pub type BadRows =
  | duplicate_key(SurrogateKey)
  | key_not_below_next(SurrogateKey)
  | covers_no_days(SurrogateKey)
  | overlap(earlier: SurrogateKey, later: SurrogateKey)
  | gap(earlier: SurrogateKey, later: SurrogateKey)
  | no_open_version(last: SurrogateKey)

pub BadRows is Shown {
  fn text(self) -> Text {
    match self {
      :duplicate_key(key) => "two versions have the key {key}"
      :key_not_below_next(key) => "version {key} isn't below next_key, so its key could be reused"
      :covers_no_days(key) => "version {key} has a valid_to that isn't after its valid_from"
      :overlap(earlier, later) => "versions {earlier} and {later} overlap"
      :gap(earlier, later) => "version {earlier}'s valid_to is before version {later}'s valid_from"
      :no_open_version(last) => "version {last} is closed, and no version follows it"
    }
  }
}

// Why a fact can't be added.
pub type BadFact =
  | duplicate_id(FactId)
  | unknown_key(FactId, SurrogateKey)
  | outside_version(FactId, SurrogateKey)

pub BadFact is Shown {
  fn text(self) -> Text {
    match self {
      :duplicate_id(id) => "two facts have the id {id}"
      :unknown_key(id, key) => "fact {id} points to version {key}, which isn't loaded"
      :outside_version(id, key) => "fact {id} points to version {key}, which doesn't cover its date"
    }
  }
}
