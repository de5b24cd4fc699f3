# Reviews

## 2027-01-07, at b9ba493
**No bug found.** Everything was run from a separate program that imports the package.

### What I tried
- 100,000 random runs of up to 40 steps against a model of my own: changes and extracts in both forms,
  repeated extracts, earlier starts with their sales, and reloads in shuffled order. They had many tied
  dates, years 1 and 9999, leap days, negative keys, NULLs, and names that are empty, hold a NUL, or
  differ only in case, spaces or accents' encoding. Rows, facts and which calls were refused all agreed.
- The last surrogate key, in a change, an extract and an earlier start.
- One member with a million facts, versions or attributes, and a million new members in one extract.
  No call took more than 4 seconds. README.md's times and its 2 GB held.
- Getting around the ban by `stet run`, `--dev`, a closure, a call through the type's name, the private
  calls and another name for the package. Also copying a `Dimension`, and setting `next_key`. None built.
- A `panic` put into `load`, `add_member`, `apply` and `facts_of` in a scratch copy. The prover
  reported each, so "no call panics" does reach them.

### For the owner to decide
README.md or NOTES.md names each of these, or the limit behind it, but each can hurt a user. I saw them
all. Dates are in 2026 unless a year is given, and the worst is first.

1. **Loading only a member's open row lets `start_earlier` overlap its history.** Ann is East from
   January 1 to June 1, and West from then. Load just the open row, and start her on March 10. That's
   accepted, so the warehouse gets two versions for March 10 to May 31, and the sale counts as West.
   `load` asks for all the versions, but can't tell. A change on March 10 is refused here, so a loader
   that reads only current rows was safe until this call was added.
2. **An early sale still can't be added for a member with two versions,** although the ticket says that
   the first version "keeps its end". This is the open question in NOTES.md. README.md's advice to take
   the sales first doesn't help a new member. Take an extract with new bob as North on August 1 and South
   on August 2. Starting him on July 20 is `unknown_natural_key` before it, and `first_version_closed`
   after it.
3. **A late record can overwrite a newer one that matched, with no permission.** Take ann as East on
   January 1 and September 1, and then as West on March 1, by `apply_extract`. She's West today. With
   all three records in one extract, she's East today.
4. **After `start_earlier`, an older record can undo a newer change.** Bob starts on August 1, and a
   change makes him West that day. Start him on July 20, and take a record that says South on July 25.
   He's South today, and West only from July 20 to 24. Without the earlier start, that record is refused.
5. **A warehouse that doesn't store `Row.changed` can lose today's value.** Ann is East, and West from
   June 1. Correct her to West from April 1, load again without `changed`, and correct her to North from
   May 1. She's North today. With `changed`, she's West.
6. **An extract gives a second history to a member that wasn't loaded.** With ann left out of `load`, a
   record for her on October 1 starts another open version, with no warning.
7. **No call undoes a mistyped date.** After a record for ann in 2062, a plain extract with that change
   dated June 2 is refused whole, along with the other members' records. Starting bob in the year 26 is
   accepted too, and nothing moves a first day forward.
8. **A development build slows with the square of one member's size.** Adding 20,000 facts to one member
   took 0.4 seconds, and 200,000 took 26. After `stet build`, 200,000 took 0.06. `stet run` makes a
   development build.
