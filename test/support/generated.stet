// Makes dimensions of any size, for the tests that run large inputs.

import splitter { Dimension, Fact, FactId, Row, SurrogateKey }
import time { Date }

pub fn day(number: Int) -> Date { Date.from_day_number(number) }

// Each member has `versions` versions of 10 days.
pub fn rows_for(members: Int, versions: Int) -> List<Row> {
  List.filled_by(members * versions, number => {
    position = number % versions
    Row {
      key: SurrogateKey(number),
      natural_key: "member {number / versions}",
      valid_from: day(position * 10),
      valid_to: if position + 1 < versions { day(position * 10 + 10) } else { none },
      attributes: Map.of_pairs([("region", "East"), ("tier", "{position}")]),
    }
  })
}

// Each version has a fact on its first day and its sixth.
pub fn load_with_facts(rows: [Row]) -> Dimension {
  var dimension = Dimension.load(rows, next_key: SurrogateKey(rows.size))
  for number, row in rows {
    for half in 0..2 {
      date = day(row.valid_from.day_number() + half * 5)
      dimension.add_fact(Fact { id: FactId(number * 2 + half), date, key: row.key })
    }
  }

  dimension
}
