import splitter { Change, Outcome }
import ./helpers { ann, ann_rows, change, changing, day, fact, key, moved, tables_of, version }

test "a late change cuts its version, and is carried up to the next change of that attribute" {
  var dimension = ann()
  earlier_part = version("ann", 1, "01-01", "03-10", "East", "basic")
  later_part = changing(version("ann", 10, "03-10", "04-01", "North", "basic"), ["region"])
  carried = version("ann", 2, "04-01", "07-01", "North", "gold")
  outcome = dimension.apply_splitting_closed(change("ann", "03-10", "region", "North"))
  expect outcome == Outcome { rewritten: [earlier_part, carried], new_rows: [later_part] }
  expect dimension.versions_of("ann") == [earlier_part, later_part, carried, ann_rows()[2]]
}

test "a change that nothing later contradicts reaches the open version" {
  var dimension = ann()
  outcome = dimension.apply_splitting_closed(change("ann", "03-10", "city", "Oslo"))
  expect outcome.rewritten.map(row => Int(row.key)) == [1, 2, 3]
  cities = dimension.versions_of("ann").map(row => copy (row.attributes.get("city") else "NULL"))
  expect cities == ["NULL", "Oslo", "Oslo", "Oslo"]
}

test "each attribute is carried as far as its own next change" {
  var dimension = ann()
  values = Map<Text, Text?>.of_pairs([("region", "North"), ("tier", "silver")])
  _ = dimension.apply_splitting_closed(Change { natural_key: "ann", date: day("03-10"), values })
  expect dimension.versions_of("ann")[1..] == [
    changing(version("ann", 10, "03-10", "04-01", "North", "silver"), ["region", "tier"]),
    version("ann", 2, "04-01", "07-01", "North", "gold"),
    version("ann", 3, "07-01", none, "West", "gold"),
  ]
}

test "a later return to the old value isn't overwritten" {
  var dimension = ann()
  _ = dimension.apply(change("ann", "09-01", "region", "East"))
  _ = dimension.apply_splitting_closed(change("ann", "03-10", "region", "North"))
  regions = dimension.versions_of("ann").map(row => row.attributes["region"])
  expect regions == ["East", "North", "North", "West", "East"]
}

test "only the cut version's facts from the cut onward change keys" {
  var dimension =
    ann([fact(1, "03-09", 1), fact(2, "03-10", 1), fact(3, "03-31", 1), fact(4, "04-01", 2)])
  outcome = dimension.apply_splitting_closed(change("ann", "03-10", "region", "North"))
  expect outcome.reassigned == [moved(2, 1, 10), moved(3, 1, 10)]
  expect dimension.facts_of("ann").map(sale => Int(sale.key)) == [1, 10, 10, 2]

  again = dimension.apply_splitting_closed(change("ann", "03-31", "region", "South"))
  expect again.reassigned == [moved(3, 10, 11)]
}

test "a change on a closed version's first day rewrites it, and cuts nothing" {
  var dimension = ann([fact(1, "01-01", 1)])
  rewritten = [
    changing(version("ann", 1, "01-01", "04-01", "North", "basic"), ["region"]),
    version("ann", 2, "04-01", "07-01", "North", "gold"),
  ]
  outcome = dimension.apply_splitting_closed(change("ann", "01-01", "region", "North"))
  expect outcome == Outcome { rewritten }
  expect dimension.next_key == key(10)
}

test "permission makes no difference to a change in the open version" {
  var strict = ann([fact(1, "10-01", 3)]), permitted = ann([fact(1, "10-01", 3)])
  current = change("ann", each("07-01", "09-01"), "region", "South")
  expect permitted.apply_splitting_closed(current) == strict.apply(current)
}

test "a later change still holds once a correction has given the same value before it" {
  var dimension = ann()
  outcome = dimension.apply_splitting_closed(change("ann", "05-01", "region", "West"))
  expect outcome.rewritten.last() == changing(ann_rows()[2], ["region"])

  // The rows alone say that July's change was a real one.
  var reloaded = tables_of(dimension).load()
  _ = reloaded.apply_splitting_closed(change("ann", "06-01", "region", "North"))
  regions = reloaded.versions_of("ann").map(row => row.attributes["region"])
  expect regions == ["East", "East", "West", "North", "West"]
}

test "a change that restates a value starts a version, which stops an older correction" {
  var dimension = ann()
  expect dimension.apply(change("ann", "09-01", "region", "West")).new_rows.size == 1
  _ = dimension.apply_splitting_closed(change("ann", "08-01", "region", "North"))
  expect dimension.versions_of("ann")[4].attributes["region"] == "West"
}

test "applying a change again leaves everything as it was" {
  var dimension = ann([fact(1, "03-20", 1)])
  late = change("ann", "03-10", "region", "North")
  _ = dimension.apply_splitting_closed(late)
  once = dimension.versions_of("ann")
  expect dimension.apply_splitting_closed(late) == Outcome { rewritten: [once[1]] }
  expect dimension.versions_of("ann") == once and dimension.next_key == key(11)
}

test "a rewritten version keeps the attributes that it had in `changed`" {
  var dimension = ann()
  _ = dimension.apply(change("ann", "09-01", "region", "West"))
  _ = dimension.apply(change("ann", "09-01", "tier", "silver"))
  _ = dimension.apply_splitting_closed(change("ann", "03-10", "city", "Oslo"))
  expect dimension.versions_of("ann")[4].changed == Set.of(["region", "tier"])
}

test "the later part of a cut doesn't inherit `changed`, so a correction is carried through it" {
  var dimension = ann()
  _ = dimension.apply(change("ann", "08-01", "region", "South"))
  _ = dimension.apply(change("ann", "10-01", "tier", "silver"))
  _ = dimension.apply_splitting_closed(change("ann", "09-01", "region", "North"))
  expect dimension.versions_of("ann")[5].attributes["region"] == "North"
}
