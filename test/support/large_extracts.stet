// Takes a million records in each of three shapes, replays years of nights, and checks the
// outcomes.

import splitter { Dimension, Fact, FactId, Record, SurrogateKey }
import time { Date }
import ./generated { day, load_with_facts, rows_for }

fn record(member: Int, date: Date, name: Str, value: Str) -> Record {
  values = Map<Text, Text?>.of_pairs([("region", "East"), (name, value), ("phone", none)])
  Record { natural_key: "member {member}", date, values }
}

// Every member is sent, and one in a hundred has changed. Then many tiny extracts follow, which
// would be far too slow if each looked at the whole dimension.
fn take_a_night(members: Int) {
  var dimension = load_with_facts(rows_for(members, versions: 1))
  records = List.filled_by(members, member => {
    record(member, day(2), "tier", if member % 100 == 0 { "gold" } else { "0" })
  })

  started = Clock.monotonic()
  outcome = dimension.apply_extract(records)
  Console.print("an extract of {members} members: {Clock.monotonic() - started}")
  if outcome.new_rows.size != members / 100 or outcome.reassigned.size != members / 100 {
    panic("each member that changed should gain a version, and move one fact")
  }

  for member in 0..members by 10 {
    if dimension.apply_extract([record(member, day(3), "tier", "new")]).new_rows.size != 1 {
      panic("member {member} should gain a version")
    }
  }
}

// One member gets a record for each day, with a new attribute that differs every fourth day. As
// single changes, each of those would be carried to all the later versions.
fn backfill(versions: Int) {
  var dimension = load_with_facts(rows_for(members: 1, versions))
  records = List.filled_by(versions * 10, number => record(0, day(number), "score", "{number / 4}"))

  started = Clock.monotonic()
  outcome = dimension.apply_extract_splitting_closed(records)
  Console.print("backfilling {records.size} days: {Clock.monotonic() - started}")
  if outcome.rewritten.size != versions or outcome.reassigned.size != versions {
    panic("each version should be rewritten once, and lose one fact")
  }
}

// One open version with a fact on each day is cut on every day. As single changes, each cut would
// move all the later facts.
fn cut_daily(days: Int) {
  var dimension = Dimension.load(rows_for(members: 1, versions: 1), next_key: SurrogateKey(1))
  for number in 0..days {
    dimension.add_fact(Fact { id: FactId(number), date: day(number), key: SurrogateKey(0) })
  }

  records = List.filled_by(days, number => record(0, day(days - 1 - number), "score", "{number}"))
  started = Clock.monotonic()
  outcome = dimension.apply_extract(records)
  Console.print("cutting one version on {days} days: {Clock.monotonic() - started}")
  if not outcome.reassigned.all(move => Int(move.fact) == Int(move.to))
      or outcome.reassigned.size != days - 1 {
    panic("each fact but the first should move once, to its own day's version")
  }
}

// Each night gives every member a new price, and then ten sales. That would be far too slow if an
// extract looked at a member's earlier versions or their facts.
fn replay(members: Int, days: Int) {
  started = Clock.monotonic()
  names = List.filled_by(members, member => "product {member}")
  var dimension = Dimension.load([], next_key: SurrogateKey(1)), sold = 0
  for name in names { _ = dimension.add_member(name, day(0), Map()) }

  for number in 0..days {
    date = day(number)
    values = Map<Text, Text?>.of_pairs([("price", "{number}")])
    outcome = dimension.apply_extract(names.map(name => Record { natural_key: name, date, values }))
    if outcome.reassigned.size > 0 { panic("no fact should move") }

    for name in names {
      key = dimension.key_on(name, date) else panic("a version should cover the day")
      for id in sold..sold + 10 { dimension.add_fact(Fact { id: FactId(id), date, key }) }
      sold += 10
    }
  }

  took = Clock.monotonic() - started
  Console.print("replaying {days} nights of {members} members: {took}")
  if took >= 10s { panic("the replay should take under ten seconds") }
  if not names.all(name => dimension.versions_of(name).size == days) {
    panic("each member should have a version for each day")
  }
}

fn main() {
  take_a_night(members: 1_000_000)
  backfill(versions: 100_000)
  cut_daily(days: 1_000_000)
  replay(members: 100, days: 1095)
}
