// A loader's log shows these, and whoever mends the warehouse goes by the keys in them.

import splitter { BadExtract, BadFact, BadRows, FactId, Fault, Refusal }
import ./helpers { day, key }

test "a refusal says why" {
  early = Refusal.before_first_version(day("04-01"))
  expect "{early}" == "the change is dated before the first day, 2026-04-01"
  expect "{Refusal.inside_closed_version(key(2))}"
    == "the change is dated inside version 2, which is closed"
  expect "{Refusal.unknown_natural_key}" == "no version has the change's natural key"
  expect "{Refusal.natural_key_exists}" == "the natural key already has versions"
  expect "{Refusal.no_values}" == "the change names no attribute"
  expect "{Refusal.out_of_keys}" == "there are no surrogate keys left"
}

test "a refused extract names each record that's at fault" {
  faults: List<Fault> = [
    Fault { place: 0, reason: :inside_closed_version(key(2)) },
    Fault { place: 7, reason: :no_values },
  ]
  expect "{BadExtract.at_fault(faults)}"
    == "record 0: the change is dated inside version 2, which is closed; "
      + "record 7: the change names no attribute"
  expect "{BadExtract.out_of_keys}" == "there aren't enough surrogate keys left for the extract"
}

test "bad rows are named by their keys" {
  expect "{BadRows.duplicate_key(key(1))}" == "two versions have the key 1"
  expect "{BadRows.key_not_below_next(key(1))}"
    == "version 1 isn't below next_key, so its key could be reused"
  expect "{BadRows.covers_no_days(key(1))}"
    == "version 1 has a valid_to that isn't after its valid_from"
  expect "{BadRows.overlap(key(1), key(2))}" == "versions 1 and 2 overlap"
  expect "{BadRows.gap(key(1), key(2))}" == "version 1's valid_to is before version 2's valid_from"
  expect "{BadRows.no_open_version(key(1))}" == "version 1 is closed, and no version follows it"
}

test "a bad fact is named by its id" {
  expect "{BadFact.duplicate_id(FactId(7))}" == "two facts have the id 7"
  expect "{BadFact.unknown_key(FactId(7), key(1))}"
    == "fact 7 points to version 1, which isn't loaded"
  expect "{BadFact.outside_version(FactId(7), key(1))}"
    == "fact 7 points to version 1, which doesn't cover its date"
}
