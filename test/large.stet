// Runs a wide dimension and a very long history through the package, and checks where the facts
// end up.

import splitter { Change, Fact, FactId }
import ./support/generated { day, load_with_facts, rows_for }

// Each version gets a correction on its third day, which moves one fact.
fn correct_every_version(members: Int, versions: Int) {
  rows = rows_for(members, versions)
  started = Clock.monotonic()
  var dimension = load_with_facts(rows)
  loaded = Clock.monotonic()
  for row in reverse rows {
    date = day(row.valid_from.day_number() + 2)
    values = Map<Text, Text?>.of_pairs([("region", "West")])
    outcome =
      dimension.apply_splitting_closed(Change { natural_key: row.natural_key, date, values })
    if outcome.reassigned.size != 1 { panic("version {row.key} should lose one fact") }
  }

  Console.print("{members} members with {versions} versions each")
  Console.print("  loading: {loaded - started}, correcting: {Clock.monotonic() - loaded}")

  for member in 0..members {
    keys = dimension.versions_of("member {member}").map(row => row.key)
    fact_keys = dimension.facts_of("member {member}").map(fact => fact.key)
    if keys.size != versions * 2 or fact_keys != keys {
      panic("each version of member {member} should have one fact")
    }
  }
}

// Each member is started on each of the `days` days before its first, from the latest back, and
// gets a sale on each. That would be far too slow if a call looked at all the members, or all its
// facts.
fn start_every_member(members: Int, versions: Int, days: Int) {
  var dimension = load_with_facts(rows_for(members, versions))
  started = Clock.monotonic()
  for member in 0..members {
    natural_key = "member {member}"
    for back in 1..=days {
      outcome = dimension.start_earlier(natural_key, day(-back))
      written = if versions == 1 { outcome.rewritten.size } else { outcome.new_rows.size }
      if written != 1 { panic("{natural_key} should start a day earlier") }

      key = dimension.key_on(natural_key, day(-back)) else panic("a version should cover the day")
      dimension.add_fact(Fact { id: FactId(-(member * days + back)), date: day(-back), key })
    }
  }

  Console.print("{members} members with {versions} versions each")
  Console.print("  {days} early sales each: {Clock.monotonic() - started}")
}

fn main() {
  correct_every_version(members: 200_000, versions: 5)
  correct_every_version(members: 1, versions: 50_000)
  for versions in [1, 2] {
    start_every_member(members: 200_000, versions, days: 5)
    start_every_member(members: 1, versions, days: 50_000)
  }
}
