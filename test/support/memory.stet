// Backfills some products' daily prices, and checks how much memory that took. Every run ends up
// holding as many facts, so it has the same limit, in whatever way and order they got there. A
// process has just one peak, so each makes one run.

import random
import splitter { Change, Dimension, Fact, FactId, Record, SurrogateKey }
import unix
import ./generated { day }

const sales = 365_000
const max_megabytes = 150

type Way = plain | splitting | extract
type Order = oldest_first | newest_first | shuffled

// Returns every day but the first.
fn Order.of(self, days: Int) -> List<Int> {
  var numbers = List.filled_by(days - 1, at => at + 1), rng = random.new(1)
  match self {
    :oldest_first => {}
    :newest_first => numbers.reverse()
    :shuffled => rng.shuffle(edit numbers)
  }

  numbers
}

fn Way.set_price(self, edit products: Dimension, natural_key: Str, number: Int) {
  date = day(number)
  values = Map<Text, Text?>.of_pairs([("price", "{number}")])
  _ = match self {
    :plain => products.apply(Change { natural_key, date, values })
    :splitting => products.apply_splitting_closed(Change { natural_key, date, values })
    :extract => products.apply_extract_splitting_closed([Record { natural_key, date, values }])
  }
}

fn backfill(way: Way, order: Order, members: Int, days: Int) {
  names = List.filled_by(members, member => "product {member}")
  sales_each = sales / members
  sales_a_day = sales_each / days
  var products = Dimension.load([], next_key: SurrogateKey(1))
  for member, name in names {
    key = products.add_member(name, day(0), Map()).key
    for at in 0..sales_each {
      id = FactId(member * sales_each + at)
      products.add_fact(Fact { id, date: day(at / sales_a_day), key })
    }
  }

  for number in order.of(days) {
    for name in names { way.set_price(edit products, name, number) }
  }

  for name in names {
    versions = products.versions_of(name)
    keys = products.facts_of(name).map(fact => fact.key)
    if versions.size != days
        or keys != List.filled_by(sales_each, at => versions[at / sales_a_day].key) {
      panic("each day should have a version, with that day's sales")
    }
  }
}

fn main() {
  [way, order, members, days] = Env.args() else panic("give a way, an order, members and days")
  backfill(
    Way.from_name("{way}") else panic("there's no such way"),
    Order.from_name("{order}") else panic("there's no such order"),
    members.to_int() else panic("the members should be a number"),
    days.to_int() else panic("the days should be a number"),
  )

  :ok(_, _, peak) = Process.resource_usage() else panic("the peak memory isn't known")
  megabytes = peak / 1_000_000
  Console.print("{way}, {order}, {members} members, {days} days: {megabytes} MB")
  if megabytes >= max_megabytes { panic("the backfill took too much memory") }
}
