# Notes

## Open questions about the spec
None.

## Rules that must always hold
1. After any call, a member's versions never overlap, and leave no gaps from the first date to the
   open end.
2. After any call, every fact points to the version whose dates contain the fact's date, and no two
   facts in the whole `Dimension` share an id.
3. No call reuses a surrogate key, even after a split.
4. Without explicit permission, no call changes a closed version. An earlier start needs none, since
   every day that had a version keeps its key and its values. So any known member can be started on
   any date while a key is left, and then has a key for that date and can take a sale on it.
5. A refused call changes nothing, not even the next key. So an extract is taken whole or not at all.
6. A correction or a record never alters what was true before its date, and never undoes a later
   change, even with earlier starts in between. The values that a member was first given aren't
   changes.
7. A loader that writes the outcome of each change, extract and earlier start, and the next key, has
   exactly the package's rows and facts.
8. After an accepted extract, each value that counts is true on its record's date. So taking it again
   straight away, in either form, is accepted and changes nothing.
9. Memory follows the rows and facts that are held, however often facts have moved.
10. A change or an extract spends time only on the facts of the versions that it cuts, and none on the
    versions before a member's earliest change or record. Compacting to save memory is the exception,
    and costs in proportion to the moves that were made.

## Other rules
- A change dated on a version's first day rewrites that version, which keeps its key. If it's closed,
  that needs permission.
- A change that gives the values that already hold starts a version like any other. In a closed
  version it needs permission even if it would alter nothing, as when it's applied a second time.
- A row may leave `Row.changed` out, so that existing tables load. Then only its values show which
  attributes it changed.
- A change is refused if it names no attribute, its natural key is unknown, or it's dated before the
  first version. So a misspelled key in a change can't create a member. A change may name an attribute
  that no row has yet.
- Of two changes to one attribute on one date, the one that's applied last wins.
- Dates are never compared with today's, so a change or a fact may be in the future. Changes dated
  before a future one then need permission, and no call removes a version whose date was mistyped.
- Natural keys, attribute names and values are compared exactly, including case and spaces. Empty text
  isn't NULL.
- A change's outcome always lists the version that covered the change's date as rewritten. It lists
  a later one only if that differs, which may be just in `changed`. Its moves are in no set order.
- The last surrogate key is one below the largest Int. After that, a call that needs one is refused,
  but for lack of keys only if there's no other reason.
- An extract's repeats are merged before they're judged. So they make one fault at most, and a record
  that names no attribute is at fault only if its repeats name none either.
- Each record is judged against the dimension as it was before the call, and gets the first reason
  that a change would get.
- The earliest record of an unknown natural key starts that member even if all its values are NULL.
  As with `add_member`, its first version has nothing in `changed`.
- An extract's outcome lists an old version even if only its `changed` ends up different. In each
  list, a member's rows or facts are in date order. New rows are in key order.
