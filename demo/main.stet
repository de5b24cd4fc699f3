// A nightly load in which a correction arrives after its version has closed.

import splitter { Change, Dimension, Fact, FactId, Outcome, Row, SurrogateKey }
import time { Date }

fn on(text: Str) -> Date { Date.parse(text) else panic("{text} isn't a date") }

// Ann has been in the East all year, and reached the gold tier in June.
fn load_customers() -> Dimension {
  basic = Row {
    key: SurrogateKey(1),
    natural_key: "ann",
    valid_from: on("2026-01-01"),
    valid_to: on("2026-06-01"),
    attributes: Map.of_pairs([("region", "East"), ("tier", "basic")]),
  }

  gold = Row {
    key: SurrogateKey(2),
    natural_key: "ann",
    valid_from: on("2026-06-01"),
    attributes: Map.of_pairs([("region", "East"), ("tier", "gold")]),
  }

  var customers = Dimension.load([basic, gold], next_key: SurrogateKey(3))
  customers.add_fact(Fact { id: FactId(501), date: on("2026-02-14"), key: basic.key })
  customers.add_fact(Fact { id: FactId(502), date: on("2026-04-20"), key: basic.key })
  customers.add_fact(Fact { id: FactId(503), date: on("2026-07-04"), key: gold.key })
  customers
}

fn describe(row: Row) -> Text {
  end = row.valid_to.map(date => "{date}") else "open"
  values = row.attributes.map((name, value) => "{name}={value}").join(" ")
  "version {row.key}: {row.valid_from} to {end}, {values}"
}

// A real loader would run these in one transaction, and save `next_key` in it too.
fn write(outcome: Outcome) {
  for row in outcome.rewritten { Console.print("update {describe(row)}") }
  for row in outcome.new_rows { Console.print("insert {describe(row)}") }
  for move in outcome.reassigned {
    Console.print("move fact {move.fact} from version {move.from} to {move.to}")
  }
}

fn main() {
  var customers = load_customers()
  correction = Change {
    natural_key: "ann",
    date: on("2026-03-10"),
    values: Map.of_pairs([("region", "West")]),
  }

  write(customers.apply(correction)) catch refusal { Console.print("refused: {refusal}") }

  Console.print("with permission:")
  write(customers.apply_splitting_closed(correction))
}
