// Writes the versions that an extract has drafted into a History.
//
// This moves each fact once, however many cuts there are, while changes.stet moves facts for each
// cut. The two stay apart, since single changes are the model that extracts are tested against.

part of history

// Replaces the versions from `start` on with `rows`, which have their keys and first days among
// them. It only looks at the facts of versions that are cut, and moves each at most once.
pub fn History.replace_tail(edit self, start: Size, take rows: List<Row>) -> Outcome {
  proved require tails.can_splice(start, rows, @rows())
  spec before = (old self).rows()

  claim rules.are_equal_reusing_old(before, tails.spliced(start, old rows, before), @rows())
  claim rules.reports_rows(result, before, @rows()) and rules.lists_net_rows(result, before)
  claim rules.reports_facts(result.reassigned, (old self).facts(), @facts())
  claim @fact_ids() == (old self).fact_ids()

  (outcome, to_store) = @compare_tail(start, rows)
  Outcome { ..outcome, reassigned: @store_and_relink(start, to_store) }
}

// Returns an outcome with the rows that are new or different, and then all the rows to store. A
// loader won't write a row that's unchanged, so that's stored as the loader has it, down to the
// order of its attributes.
fn History.compare_tail(self, start: Size, take rows: List<Row>) -> (Outcome, List<Row>) {
  proved require tails.can_splice(start, rows, @rows())
  spec drafted = tails.spliced(start, old rows, @rows())

  claim rules.are_equal_reusing_old(@rows(), drafted, tails.spliced(start, result.1, @rows()))
  claim tails.can_splice(start, result.1, @rows())
  claim rules.reports_rows(result.0, @rows(), tails.spliced(start, result.1, @rows()))
  claim rules.lists_net_rows(result.0, @rows())

  var outcome = Outcome {}
  for at in 0..rows.size {
    invariant is_compared_until(at, @rows(), old rows, rows, outcome)

    proof lemmas.unbroken_rows_never_overlap(drafted)
    prove identical(drafted[start + at], rows[at])
    position = @position_on(rows[at].valid_from) else panic("the first day stays the same")
    was = @row_at(position)
    prove identical(was, @rows()[position])
    proof only_the_covering_version_can_match(@rows(), drafted, position, start + at)
    if was.key != rows[at].key {
      outcome.new_rows.push(rows[at])
    } else if was != rows[at] {
      outcome.rewritten.push(rows[at])
    } else {
      rows[at] = was
    }

    prove rules.is_equal_reusing_old(@rows(), (old rows)[at], rows[at])
  }

  proof compared_rows_are_reported(@rows(), start, old rows, rows, outcome)
  (outcome, rows)
}

// Stores `rows` as the versions from `start` on, and returns the facts' moves in date order.
fn History.store_and_relink(edit self, start: Size, take rows: List<Row>) -> List<Reassignment> {
  proved require tails.can_splice(start, rows, @rows())
  claim identical(@rows(), tails.spliced(start, old rows, (old self).rows()))
  claim rules.reports_facts(result, (old self).facts(), @facts())
  claim @fact_ids() == (old self).fact_ids()

  ids = rows.map(row => @version_from(row.valid_from))
  cut = @versions_cut_by(rows, ids)
  loose = @facts_in(cut)
  before = @facts_for(loose)
  proof old_ids_can_be_reused(self, start, rows, ids)
  overwrite_versions(edit @versions, edit @order, start, rows, ids)
  proof written_rows_follow(old self, @versions, @order, start, old rows, ids, cut)
  @links.relink_by_date(cut, loose, @versions, @order, @events)

  moves = moves_between(before, @facts_for(loose))
  proof loose_moves_are_all(old self, self, loose, moves)
  moves
}

// Returns the version that begins on a date, if there is one.
fn History.version_from(self, date: Date) -> Id<Row>? {
  claim is_version_from(self, date, result)

  id = @order[try @position_on(date)]
  if @versions.at(id).valid_from == date { id } else { none }
}

// Returns the versions that `rows` give another end. `ids` has the version that each row replaces.
fn History.versions_cut_by(self, rows: [Row], ids: [Id<Row>?]) -> Set<Id<Row>> {
  proved require are_versions_of(self, rows, ids)
  claim has_cut_versions(self, rows, ids, result)

  var cut = Set<Id<Row>>()
  for at, row in rows {
    invariant has_cut_versions(self, rows[..at], ids[..at], cut)

    if ids[at] is some(id) and @versions.at(id).valid_to != row.valid_to { _ = cut.add(id) }
  }

  cut
}

// Returns the facts of some versions, in the order they were added.
fn History.facts_in(self, versions: Set<Id<Row>>) -> List<Id<Event>> {
  claim result.all_distinct(id => id) and every id in result { @events.has(id) }
  claim every id: Id<Event> {
    result.has(id) == (@links.groups.owner_of(id) is some(owner) and versions.has(owner))
  }

  var found = List<Id<Event>>()
  for version in versions {
    invariant found.all_distinct(id => id)
    invariant every id: Id<Event> {
      found.has(id)
        == (@links.groups.owner_of(id) is some(owner)
          and versions.has(owner)
          and not _rest.has(owner))
    }

    found.extend(@links.groups.members_of(version))
  }

  var numbered = found.map(id => (@events.position_of(id), id))
  numbered.sort_by(pair => pair.0)
  numbered.map(pair => pair.1)
}

// Overwrites the versions from `start` on, and moves no fact. A row that replaces a version takes
// over its id, so that version's facts still point to it.
fn overwrite_versions(
  edit versions: IdMap<Row>,
  edit order: List<Id<Row>>,
  start: Size,
  take rows: List<Row>,
  ids: [Id<Row>?],
) {
  proved require ids.size == rows.size and can_reuse(versions, order, start, ids)
  claim are_written(old versions, old order, versions, order, start, old rows, ids, ids.size)

  order.truncate(start)
  for at, row in take rows {
    invariant are_written(old versions, old order, versions, order, start, old rows, ids, at)

    if ids[at] is some(id) {
      versions.at(id) = row
      order.push(id)
    } else {
      order.push(versions.add(row))
    }
  }
}

// Returns a move for each fact whose key is different, in date order.
fn moves_between(before: [Fact], after: [Fact]) -> List<Reassignment> {
  require before.size == after.size
  proved require are_same_facts(before, after) and rules.has_distinct_ids(before)
  claim rules.reports_facts(result, before, after)

  var moved = List<(Date, Size)>()
  for at, was in before {
    invariant moved.all_distinct(pair => pair.1)
    invariant every pair in moved { pair.1 < at and before[pair.1].key != after[pair.1].key }
    invariant every i in 0..at {
      before[i].key == after[i].key or any pair in moved { pair.1 == i }
    }

    if was.key != after[at].key { moved.push((was.date, at)) }
  }

  moved.sort()
  moved.map(((_, at)) => Reassignment {
    fact: before[at].id,
    from: before[at].key,
    to: after[at].key,
  })
}
