import splitter { Change, Dimension, Fact, FactId, Reassignment, Record, Row, SurrogateKey }
import time { Date }

pub fn day(text: Str) -> Date { Date.parse("2026-{text}") else panic("{text} isn't a day") }

pub fn key(number: Int) -> SurrogateKey { SurrogateKey(number) }

pub fn version(number: Int, from: Str, to: Str?, region: Str, tier: Str = "basic") -> Row {
  Row {
    key: key(number),
    natural_key: "ann",
    valid_from: day(from),
    valid_to: to.map(text => day(text)),
    attributes: Map.of_pairs([("region", region), ("tier", tier)]),
  }
}

pub fn changing(row: Row, names: List<Text>) -> Row { Row { ..row, changed: Set.of(names) } }

// Ann's tier changed in April, and her region in July.
pub fn ann_rows() -> List<Row> {
  [
    version(1, "01-01", "04-01", "East"),
    version(2, "04-01", "07-01", "East", "gold"),
    version(3, "07-01", none, "West", "gold"),
  ]
}

pub fn fact(id: Int, date: Str, number: Int) -> Fact {
  Fact { id: FactId(id), date: day(date), key: key(number) }
}

// Ann's rows with some facts. The next key is 10.
pub fn ann(facts: [Fact] = []) -> Dimension {
  var dimension = Dimension.load(ann_rows(), key(10))
  for each_fact in facts { dimension.add_fact(each_fact) }
  dimension
}

pub fn change(date: Str, name: Str, value: Str?) -> Change {
  Change { natural_key: "ann", date: day(date), values: Map.of_pairs([(name, value)]) }
}

pub fn record(natural_key: Str, date: Str, values: List<(Text, Text?)>) -> Record {
  Record { natural_key, date: day(date), values: Map.of_pairs(values) }
}

pub fn moved(id: Int, from: Int, to: Int) -> Reassignment {
  Reassignment { fact: FactId(id), from: key(from), to: key(to) }
}
