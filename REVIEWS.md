# Reviews

## 2027-01-07, at b9ba493
**No bug found.** Everything was run from a separate program that imports the package.

### What I tried
- 100,000 random runs of up to 40 steps against a model of my own: changes and extracts in both forms,
  repeated extracts, earlier starts with their sales, and reloads in shuffled order. They had many tied
  dates, years 1 and 9999, leap days, negative keys, NULLs, and names that are empty, hold a NUL, or
  differ only in case, spaces or accents' encoding. Rows, facts and which calls were refused all agreed.
- The last surrogate key, in a change, an extract and an earlier start.
- One member with a million facts, versions or attributes, and a million new members in one extract.
  No call took more than 4 seconds. README.md's times and its 2 GB held.
- Getting around the ban by `stet run`, `--dev`, a closure, a call through the type's name, the private
  calls and another name for the package. Also copying a `Dimension`, and setting `next_key`. None built.
- A `panic` put into `load`, `add_member`, `apply` and `facts_of` in a scratch copy. The prover
  reported each, so "no call panics" does reach them.

### For the owner to decide
README.md or NOTES.md names each of these, or the limit behind it, but each can hurt a user. I saw them
all. Dates are in 2026 unless a year is given, and the worst is first.

1. **Loading only a member's open row lets `start_earlier` overlap its history.** Ann is East from
   January 1 to June 1, and West from then. Load just the open row, and start her on March 10. That's
   accepted, so the warehouse gets two versions for March 10 to May 31, and the sale counts as West.
   `load` asks for all the versions, but can't tell. A change on March 10 is refused here, so a loader
   that reads only current rows was safe until this call was added.
2. **An early sale still can't be added for a member with two versions,** although the ticket says that
   the first version "keeps its end". This is the open question in NOTES.md. README.md's advice to take
   the sales first doesn't help a new member. Take an extract with new bob as North on August 1 and South
   on August 2. Starting him on July 20 is `unknown_natural_key` before it, and `first_version_closed`
   after it.
3. **A late record can overwrite a newer one that matched, with no permission.** Take ann as East on
   January 1 and September 1, and then as West on March 1, by `apply_extract`. She's West today. With
   all three records in one extract, she's East today.
4. **After `start_earlier`, an older record can undo a newer change.** Bob starts on August 1, and a
   change makes him West that day. Start him on July 20, and take a record that says South on July 25.
   He's South today, and West only from July 20 to 24. Without the earlier start, that record is refused.
5. **A warehouse that doesn't store `Row.changed` can lose today's value.** Ann is East, and West from
   June 1. Correct her to West from April 1, load again without `changed`, and correct her to North from
   May 1. She's North today. With `changed`, she's West.
6. **An extract gives a second history to a member that wasn't loaded.** With ann left out of `load`, a
   record for her on October 1 starts another open version, with no warning.
7. **No call undoes a mistyped date.** After a record for ann in 2062, a plain extract with that change
   dated June 2 is refused whole, along with the other members' records. Starting bob in the year 26 is
   accepted too, and nothing moves a first day forward.
8. **A development build slows with the square of one member's size.** Adding 20,000 facts to one member
   took 0.4 seconds, and 200,000 took 26. After `stet build`, 200,000 took 0.06. `stet run` makes a
   development build.

## 2027-01-07, at ca8a62d
**One bug: a run of changes uses up memory.** I found no wrong answer. Everything was run from a
separate program that imports the package.

### Bug: after plain changes in date order, memory grows as facts times changes
**Input:** a backfill of one product's daily prices for four years, with 250 sales a day. Its facts are
added first, as README.md asks, and no outcome is kept. Build it with `stet build`.

```stet
import time { Date }
import warehouse/splitter { Change, Dimension, Fact, FactId, SurrogateKey }

fn main() {
  var products = Dimension.load([], next_key: SurrogateKey(1))
  key = products.add_member("tea", Date.from_day_number(0), Map()).key
  for id in 0..365_000 {
    products.add_fact(Fact { id: FactId(id), date: Date.from_day_number(id / 250), key })
  }

  for day in 1..1460 {
    values = Map<Text, Text?>.of_pairs([("price", "{day}")])
    _ = products.apply(Change { natural_key: "tea", date: Date.from_day_number(day), values })
  }
}
```

**The right answer:** about 50 MB, since the `Dimension` gains only 1,459 small rows. README.md warns
that a change takes time for each fact that it moves, but not that it keeps memory. The only figure
that it gives is 2 GB, for a million versions, two million facts and a million corrections.

**What it did:** memory went from 42 MB to 3.1 GB, and was still held after the last call returned. The
facts ended on the right versions. This is the memory that's resident after one change a day for each
member, sent in three ways:

| Members | Days | Facts in all | `apply`, oldest first | Splitting, newest first | One extract |
|-|-|-|-|-|-|
| 1 | 365 | 365,000 | 0.8 GB | | |
| 1 | 730 | 365,000 | 1.6 GB | | |
| 1 | 1,460 | 365,000 | 3.1 GB | 47 MB | 104 MB |
| 100 | 1,095 | 1,095,000 | 7.3 GB | 253 MB | 346 MB |
| 100 | 1,825 | 1,825,000 | **19 GB** | 406 MB | 537 MB |

The last row is just 100 products with ten sales a day for five years. It has fewer versions, facts and
changes than README.md's run, and wouldn't fit on a 16 GB machine. I went no higher, so I didn't see it
run out. Oldest first is the only order that `apply` accepts. Until it's mended, backfill by extract.

### What else I tried
- 35,000 random runs, with 440,000 calls, against a model of my own that keeps dated events. Each run has
  up to five nights, and a night loads only some members. Runs start from old tables with little in
  `changed` and keys out of date order, and some run out of keys. I compared what the last review didn't:
  every column of each outcome, `changed`, the new keys, the order of the lists, and each refusal's
  words. All agreed, in a `stet build`, a development build and under valgrind.
- Writing those outcomes to SQLite in README.md's order, with a foreign key, one open row for each member
  and a test for overlaps after every statement. No statement failed or missed.
- Each of `load`'s six reasons, including a last day given as `valid_to`, and 9999-12-31 as the open end.
- A million keys and fact ids that differ only in their high bits, natural keys that differ only in the
  middle, two million facts in four orders, and extracts of a million repeats or a million faults. None
  took over 2 seconds. Six million calls that add no version left memory at 13 MB.
- Getting around the ban by another package that wraps the call, a stored function, a second `limits`
  block, and a library for Python or JavaScript. Also calling proved.stet's helper. None built.
- `stet release`, of the package and of README.md's first example. Both pass.

### For the owner to decide
These add to the eight above. README.md names the first three. Dates are in 2026.

9. **A sale that isn't added is left on the wrong version, with no warning.** Load ann as East, leave out
   her sale of July 4, and make her West from June 1. The outcome moves nothing, so that sale points to
   a version that ends on June 1. It shows only when a later run adds it, and `add_fact` refuses it.
10. **A `next_key` that wasn't saved gives a key out twice.** Key 2 belongs to a member that isn't loaded.
    Load ann with next key 2, and change her. Her new version is 2 as well.
11. **A whole row in a `Change` stops an older correction.** On June 1, send ann's new tier along with her
    unchanged region, East. Then correct her to West from March 10. She's still East today.
12. **README.md's times and its 2 GB are for rows of two or three attributes,** which it doesn't say. With
    20 short ones, loading a million members peaked at 8.5 GB, and two nights' extracts of 200,000
    members at 4.6 GB. Both include the caller's own list.
13. **Even a one-record extract costs time for all of a changed member's facts.** For a member with a
    million, 365 such extracts took 61 seconds, although they moved no fact. README.md says that the time
    depends on those facts, but a user might expect it to be the ones that move.
