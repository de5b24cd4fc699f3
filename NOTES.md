# Notes

## Open questions about the spec
- **How far is a change carried forward?** The spec says "through later versions". If the region was
  corrected in March and changed again in June, carrying it all the way would replace today's true
  region with an old one. So each attribute is carried until a later version changes that attribute.
- **What if a change is dated on a version's first day?** A cut would leave a version with no days.
  So that version is rewritten in place and keeps its key. If it's closed, that needs permission.
- **What if a change gives the values that already hold?** The spec makes no exception, so it starts
  a version like any other. That version stops an older correction from being carried past it.
  So if a loader sends whole rows, no correction gets past one. The alternative is to ignore an
  attribute whose value already holds, and then the result depends on the order that changes arrive.
- **Can a warehouse store an extra column, `Row.changed`?** The spec's rows have none, but rule 6
  needs it. Say the region went from East to West in July. One night a correction makes it West from
  May, and the next night another makes it North from June. Without the column nothing shows July's
  change any more, and today's region becomes North. A row may leave `changed` out, so that existing
  tables load. The alternative is to require it, so that no loader drops it without noticing.
- **Should a loader have to say that it has added all the facts?** The package moves those it was
  given, and can't tell a customer with no sales from one whose sales weren't added. Those would stay
  on the old key. The alternative is to take the facts as an argument of `load`. They couldn't be
  forgotten then, but the loader would have to hold them all in a list.

## Rules that must always hold
1. A customer's versions never overlap, and leave no gaps from the first date to the open end.
2. Every fact points to the version whose dates contain the fact's date.
3. A surrogate key is never reused, even after a split.
4. Without explicit permission, no closed version is ever changed.
5. A refused call changes nothing.
6. A correction never alters what was true before its date, and never undoes a later change.
7. A loader that applies what's returned ends up with exactly the package's rows and facts.
8. A fact's id is unique in the whole `Dimension`.

## Other rules
- A change for an unknown natural key is refused, and so is one dated before the first version. Only
  `add_member` starts a history, so a misspelled key can't create a customer.
- A change that names no attribute is refused. One may name an attribute that no row has yet.
- Of two changes to one attribute on one date, the one that's applied last wins.
- A change dated in a closed version needs permission even if it would alter nothing, as when it's
  applied a second time.
- Dates are never compared with today's, so a change or a fact may be in the future. Changes dated
  before a future one then need permission, and no call removes a version whose date was mistyped.
- Natural keys, attribute names and values are compared exactly, including case and spaces.
- An outcome always lists the version that covered the change's date as rewritten. It lists a later
  one only if that differs, which may be just in `changed`.
- The last surrogate key is one below the largest Int. After that, a call that needs one is refused.
