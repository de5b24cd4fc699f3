# Notes

## Open questions about the spec
None.

## Rules that must always hold
1. A customer's versions never overlap, and leave no gaps from the first date to the open end.
2. Every fact points to the version whose dates contain the fact's date.
3. A surrogate key is never reused, even after a split.
4. Without explicit permission, no closed version is ever changed.
5. A refused call changes nothing.
6. A correction or a record never alters what was true before its date, and never undoes a later
   change, even with earlier starts in between.
7. A loader that writes each outcome and the next key has exactly the package's rows and facts.
8. A fact's id is unique in the whole `Dimension`.
9. After an accepted extract, each value that counts is true on its record's date. So taking it again
   straight away, in either form, is accepted and changes nothing.
10. An extract is taken whole or not at all. A refused one doesn't even change the next key.
11. Once `start_earlier` is accepted, the member has a key for that date, and a sale of that date can
    be added. Every day that already had a version keeps its key and its values.
12. Any known member can be started on any date while a key is left, and no closed version changes
    by it.
13. Memory follows the rows and facts that are held, however often facts have moved.
14. A change or an extract spends time only on the facts of the versions that it cuts, and none on the
    versions before a member's earliest change or record. Compacting for rule 13 is the exception, and
    costs in proportion to the moves that were made.

Rules 1 to 8 hold for an extract and for `start_earlier` as they do for a change. For rule 6, the
values that a member was first given aren't changes.

## Other rules
- Each attribute of a change is carried forward until a later version changes that attribute.
- A change dated on a version's first day rewrites that version, which keeps its key. If it's closed,
  that needs permission.
- A change that gives the values that already hold starts a version like any other, and that version
  stops an older correction.
- A row may leave `Row.changed` out, so that existing tables load. Then only its values show which
  attributes it changed.
- The package moves the facts that it was given. A loader needn't say that it has added them all.
- A change for an unknown natural key is refused, and so is one dated before the first version. Only
  `add_member` and an extract start a history, so a misspelled key in a change can't create a
  customer.
- A change that names no attribute is refused. One may name an attribute that no row has yet.
- Of two changes to one attribute on one date, the one that's applied last wins.
- A change dated in a closed version needs permission even if it would alter nothing, as when it's
  applied a second time.
- Dates are never compared with today's, so a change or a fact may be in the future. Changes dated
  before a future one then need permission, and no call removes a version whose date was mistyped.
- Natural keys, attribute names and values are compared exactly, including case and spaces.
- A change's outcome always lists the version that covered the change's date as rewritten. It lists
  a later one only if that differs, which may be just in `changed`.
- A change's moves are in no set order.
- The last surrogate key is one below the largest Int. After that, a call that needs one is refused.
- An extract's repeats are merged before they're judged. So they make one fault at most, and a record
  that names no attribute is at fault only if its repeats name none either.
- Each record is judged against the dimension as it was before the call, and gets the first reason
  that a change would get. Lack of keys is reported only if no record is at fault.
- The earliest record of an unknown natural key starts that member even if all its values are NULL.
  As with `add_member`, its first version has nothing in `changed`.
- An extract's outcome lists an old version only if it ends up different, which may be just in
  `changed`. In each list, a member's rows or facts are in date order. New rows are in key order.
