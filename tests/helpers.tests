// Short ways to write rows, changes and facts. A day such as "03-10" is in 2026.

import splitter { Change, Dimension, Fact, FactId, Reassignment, Record, Row, SurrogateKey }
import time { Date }

// A day in another year is written in full, as in "2025-12-20".
pub fn day(text: Str) -> Date {
  Date.parse(text) else Date.parse("2026-{text}") else panic("{text} isn't a day")
}

pub fn first_of(month: Int) -> Date { day("{month.zero_pad(2)}-01") }

pub fn key(number: Int) -> SurrogateKey { SurrogateKey(number) }

// Without a tier, the version has only a region.
pub fn version(
  natural_key: Str,
  number: Int,
  from: Str,
  to: Str?,
  region: Str,
  tier: Str? = none,
) -> Row {
  var attributes = Map<Text, Text>.of_pairs([("region", region)])
  if tier is some(text) { attributes["tier"] = text }
  Row {
    key: key(number),
    natural_key,
    valid_from: day(from),
    valid_to: to.map(text => day(text)),
    attributes,
  }
}

pub fn changing(row: Row, names: List<Text>) -> Row { Row { ..row, changed: Set.of(names) } }

pub fn fact(id: Int, date: Str, number: Int) -> Fact {
  Fact { id: FactId(id), date: day(date), key: key(number) }
}

pub fn change(natural_key: Str, date: Str, name: Str, value: Str?) -> Change {
  Change { natural_key, date: day(date), values: Map.of_pairs([(name, value)]) }
}

pub fn record(natural_key: Str, date: Str, values: List<(Text, Text?)>) -> Record {
  Record { natural_key, date: day(date), values: Map.of_pairs(values) }
}

pub fn moved(id: Int, from: Int, to: Int) -> Reassignment {
  Reassignment { fact: FactId(id), from: key(from), to: key(to) }
}

pub fn loaded(rows: [Row], next_key: SurrogateKey, facts: [Fact] = []) -> Dimension {
  var dimension = Dimension.load(rows, next_key)
  for sale in facts { dimension.add_fact(sale) }
  dimension
}

// All that a warehouse would have saved of ann, bob and cy, who are the tests' members.
pub data Tables { rows: List<Row>, facts: List<Fact>, next_key: SurrogateKey }

pub fn tables_of(dimension: Dimension) -> Tables {
  members = ["ann", "bob", "cy"]
  Tables {
    rows: members.flat_map(member => dimension.versions_of(member)),
    facts: members.flat_map(member => dimension.facts_of(member)),
    next_key: dimension.next_key,
  }
}

pub fn Tables.load(self) -> Dimension { loaded(@rows, @next_key, @facts) }

// Ann's tier changed in April, and her region in July.
pub fn ann_rows() -> List<Row> {
  [
    version("ann", 1, "01-01", "04-01", "East", "basic"),
    version("ann", 2, "04-01", "07-01", "East", "gold"),
    version("ann", 3, "07-01", none, "West", "gold"),
  ]
}

// Ann's rows with some facts. The next key is 10.
pub fn ann(facts: [Fact] = []) -> Dimension { loaded(ann_rows(), key(10), facts) }

// A shorter history for Ann, who has no tier and moved from East to West in June.
pub fn east_then_west() -> List<Row> {
  [version("ann", 1, "01-01", "06-01", "East"), version("ann", 2, "06-01", none, "West")]
}

// What a random change or record says of an attribute. There are few, so that they often meet.
pub type DrawnValue = unnamed | null | east | west | gold

pub fn values_of(region: DrawnValue, tier: DrawnValue) -> Map<Text, Text?> {
  var values = Map<Text, Text?>()
  for (name, value) in [("region", region), ("tier", tier)] {
    match value {
      :unnamed => {}
      :null => values[name] = none
      :east => values[name] = "East"
      :west => values[name] = "West"
      :gold => values[name] = "gold"
    }
  }

  values
}
