// Backfills one product's daily prices, and checks how much memory that took. A process has just
// one peak, so each run takes one way of doing it.

import splitter { Change, Dimension, Fact, FactId, SurrogateKey }
import unix
import /test/large { day }

const days = 1460
const sales_a_day = 250
const max_megabytes = 150

type Way = plain | splitting
type Order = oldest_first | newest_first

// Returns every day but the first.
fn Order.days(self) -> List<Int> {
  match self {
    :oldest_first => List.filled_by(days - 1, at => at + 1)
    :newest_first => List.filled_by(days - 1, at => days - 1 - at)
  }
}

fn backfill(way: Way, order: Order) {
  var products = Dimension.load([], next_key: SurrogateKey(1))
  key = products.add_member("tea", day(0), Map()).key
  for id in 0..days * sales_a_day {
    products.add_fact(Fact { id: FactId(id), date: day(id / sales_a_day), key })
  }

  for number in order.days() {
    values = Map<Text, Text?>.of_pairs([("price", "{number}")])
    change = Change { natural_key: "tea", date: day(number), values }
    _ = match way {
      :plain => products.apply(change)
      :splitting => products.apply_splitting_closed(change)
    }
  }

  versions = products.versions_of("tea")
  facts = products.facts_of("tea")
  if versions.size != days
      or facts.size != days * sales_a_day
      or not facts.all(fact => fact.key == versions[Int(fact.id) / sales_a_day].key) {
    panic("each day should have a version, with that day's sales")
  }
}

fn main() {
  [way_name, order_name] = Env.args() else panic("give a way and an order")
  way = Way.from_name("{way_name}") else panic("there's no such way")
  order = Order.from_name("{order_name}") else panic("there's no such order")
  backfill(way, order)

  :ok(_, _, peak) = Process.resource_usage() else panic("the peak memory isn't known")
  megabytes = peak / 1_000_000
  Console.print("{way.name}, {order.name}: {megabytes} MB")
  if megabytes >= max_megabytes { panic("memory should peak under {max_megabytes} MB") }
}
