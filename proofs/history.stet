// What each step of a cut or an extract does to a History's fields, and proofs that the steps add
// up.

part of history

// The key of the version that a fact is linked to.
spec fn History.key_of(self, id: Id<Event>) -> SurrogateKey? {
  @versions.get(try @links.groups.owner_of(id))?.key
}

// If a cut moved just the `moving` facts, one move for each of them is all that there are.
proof fn moves_are_reported(
  before: History,
  after: History,
  moving: [Id<Event>],
  from: SurrogateKey,
  to: SurrogateKey,
  moves: [Reassignment],
) {
  require identical(before.events, after.events) and from != to and moves.size == moving.size
  require moving.all_distinct(id => id)
  require every id: Id<Event> {
    after.key_of(id) == if moving.has(id) { some(to) } else { before.key_of(id) }
  }

  require every i, id in moving {
    before.events.get(id) is some(event)
      and before.key_of(id) == from
      and moves[i] == Reassignment { fact: event.id, from, to }
  }

  claim rules.reports_facts(moves, before.facts(), after.facts())

  prove every id in moving { before.events.ids().has(id) }
}

// The rows before `end` have been compared, and those that are new or different are in the outcome.
spec fn is_compared_until(
  end: Int,
  before: [Row],
  rows: [Row],
  after: [Row],
  outcome: Outcome,
) -> Bool {
  after.size == rows.size
    and 0 <= end <= rows.size
    and (every i in end..rows.size { identical(after[i], rows[i]) })
    and (every i in 0..end { rules.is_equal_reusing_old(before, rows[i], after[i]) })
    and (every i in 0..end { before.has(rows[i]) or identical(after[i], rows[i]) })
    and identical(
      outcome.rewritten,
      rows[..end].filter(row => rules.has_key(before, row.key) and not before.has(row)),
    )
    and identical(outcome.new_rows, rows[..end].filter(row => not rules.has_key(before, row.key)))
}

proof fn only_the_covering_version_can_match(before: [Row], rows: [Row], position: Int, at: Int) {
  require rules.is_unbroken(before) and rules.is_unbroken(rows) and rules.has_distinct_keys(rows)
  require rules.keeps_versions(before, rows)
  require 0 <= position < before.size and 0 <= at < rows.size
  require rules.is_true_on(before[position], rows[at].valid_from)

  spec row = rows[at]
  spec was = before[position]
  claim rules.has_key(before, row.key) == (was.key == row.key) and before.has(row) == (was == row)
  claim if was == row {
    rules.is_equal_reusing_old(before, row, was)
  } else {
    rules.is_equal_reusing_old(before, row, row)
  }

  lemmas.unbroken_rows_never_overlap(before)
  prove every i, other in before { other.key != row.key or i == position }
}

proof fn compared_rows_are_reported(
  before: [Row],
  start: Int,
  rows: [Row],
  after: [Row],
  outcome: Outcome,
) {
  require rules.is_unbroken(before) and tails.can_splice(start, rows, before)
  require is_compared_until(rows.size, before, rows, after, outcome)

  spec drafted = tails.spliced(start, rows, before)
  spec stored = tails.spliced(start, after, before)

  claim rules.are_equal_reusing_old(before, drafted, stored)
  claim tails.can_splice(start, after, before)
  claim rules.reports_rows(outcome, before, stored)
  claim rules.lists_net_rows(outcome, before)

  lemmas.unbroken_rows_never_overlap(before)
  lemmas.unbroken_rows_never_overlap(drafted)
  prove every row in before[..start] { rules.is_equal_reusing_old(before, row, row) }
  prove every i in 0..rows.size { after[i].has_place_of(rows[i]) }
  prove every i in 0..start + rows.size { stored[i].has_place_of(drafted[i]) }
  prove every i, row in rows {
    identical(drafted[start + i], row) and identical(stored[start + i], after[i])
  }

  filter_keeps_order(rows, row => rules.has_key(before, row.key) and not before.has(row))
  filter_keeps_order(rows, row => not rules.has_key(before, row.key))
}

proof fn filter_keeps_order(rows: [Row], keep: fn(Row) -> Bool) {
  require rules.is_in_date_order(rows) and rules.has_distinct_keys(rows)
  claim rules.is_in_date_order(rows.filter(keep)) and rules.has_distinct_keys(rows.filter(keep))
}

spec fn is_version_from(history: History, date: Date, found: Id<Row>?) -> Bool {
  (if found is some(id) {
    history.order.has(id) and history.versions.at(id).valid_from == date
  }) and every id in history.order { history.versions.at(id).valid_from != date or found == id }
}

spec fn are_versions_of(history: History, rows: [Row], ids: [Id<Row>?]) -> Bool {
  ids.size == rows.size
    and every i, row in rows { is_version_from(history, row.valid_from, ids[i]) }
}

spec fn has_cut_versions(
  history: History,
  rows: [Row],
  ids: [Id<Row>?],
  cut: Set<Id<Row>>,
) -> Bool {
  ids.size == rows.size and every i, row in rows {
    if ids[i] is some(id) and history.versions.get(id) is some(was) {
      was.valid_to == row.valid_to or cut.has(id)
    }
  }
}

// No id comes up twice among the versions before `start` and those that rows replace.
spec fn can_reuse(versions: IdMap<Row>, order: [Id<Row>], start: Int, ids: [Id<Row>?]) -> Bool {
  0 <= start <= order.size and are_distinct_in(versions, order) and every j in 0..ids.size {
    if ids[j] is some(id) {
      versions.has(id)
        and (every i in 0..start { order[i] != id })
        and every i in 0..j { ids[i] != id }
    }
  }
}

spec fn are_distinct_in(versions: IdMap<Row>, order: [Id<Row>]) -> Bool {
  every j in 0..order.size {
    versions.has(order[j]) and every i in 0..j { order[i] != order[j] }
  }
}

// The versions before `start` are as they were, and the rows before `end` follow them.
spec fn are_written(
  old_versions: IdMap<Row>,
  old_order: [Id<Row>],
  versions: IdMap<Row>,
  order: [Id<Row>],
  start: Int,
  rows: [Row],
  ids: [Id<Row>?],
  end: Int,
) -> Bool {
  0 <= start <= old_order.size
    and 0 <= end <= rows.size == ids.size
    and order.size == start + end
    and are_distinct_in(versions, order)
    and (every id: Id<Row> { versions.has(id) or not old_versions.has(id) })
    and (every i in 0..start {
      order[i] == old_order[i] and identical(versions.get(order[i]), old_versions.get(order[i]))
    })
    and every i in start..order.size {
      identical(versions.get(order[i]), some(rows[i - start]))
        and if ids[i - start] is some(id) { order[i] == id } else { not old_versions.has(order[i]) }
    }
}

proof fn old_ids_can_be_reused(history: History, start: Int, rows: [Row], ids: [Id<Row>?]) {
  require tails.can_splice(start, rows, history.rows()) and are_versions_of(history, rows, ids)
  claim can_reuse(history.versions, history.order, start, ids)

  whole = tails.spliced(start, rows, history.rows())
  lemmas.unbroken_rows_never_overlap(whole)
  prove every i in 0..start { identical(whole[i], history.versions.at(history.order[i])) }
  prove every j in 0..rows.size {
    every i in 0..j { rows[i].valid_from < rows[j].valid_from }
  }
}

// The old version is still there under its id, and has its dates unless it was cut.
spec fn survives(
  id: Id<Row>,
  before: History,
  versions: IdMap<Row>,
  order: [Id<Row>],
  cut: Set<Id<Row>>,
) -> Bool {
  order.has(id)
    and before.versions.get(id) is some(was)
    and versions.get(id) is some(row)
    and row.key == was.key
    and row.valid_from == was.valid_from
    and (row.valid_to == was.valid_to or cut.has(id))
}

proof fn written_rows_follow(
  before: History,
  versions: IdMap<Row>,
  order: [Id<Row>],
  start: Int,
  rows: [Row],
  ids: [Id<Row>?],
  cut: Set<Id<Row>>,
) {
  require tails.can_splice(start, rows, before.rows()) and are_versions_of(before, rows, ids)
  require has_cut_versions(before, rows, ids, cut)
  require are_written(before.versions, before.order, versions, order, start, rows, ids, ids.size)
  claim identical(order.map(id => versions.at(id)), tails.spliced(start, rows, before.rows()))
  claim every id in before.order { survives(id, before, versions, order, cut) }
  claim every id: Id<Event> {
    if before.events.get(id) is some(event) { versions.at(order[0]).valid_from <= event.date }
  }

  whole = tails.spliced(start, rows, before.rows())
  lemmas.unbroken_rows_never_overlap(before.rows())
  prove every i in 0..order.size { identical(versions.at(order[i]), whole[i]) }
  prove every i in 0..before.order.size {
    survives(before.order[i], before, versions, order, cut)
  } by {
    if i < start {
      prove order[i] == before.order[i]
    } else {
      was = before.rows()[i]
      tails.later_versions_are_in_the_tail(start, rows, before.rows(), i)
      if rows.find_where(row => row.key == was.key and row.valid_from == was.valid_from)
          is some(at) {
        prove is_version_from(before, was.valid_from, ids[at])
        prove ids[at] == before.order[i]
      }
    }
  }
}

// If only the `loose` facts can have other keys, their moves are all that there are.
proof fn loose_moves_are_all(
  before: History,
  after: History,
  loose: [Id<Event>],
  moves: [Reassignment],
) {
  require identical(before.events, after.events) and every id in loose { before.events.has(id) }

  // `facts_for` is ordinary code, where a list has at most this many items. A proof's has no limit.
  require loose.size <= 1 << 48
  require every id: Id<Event> { loose.has(id) or after.key_of(id) == before.key_of(id) }
  require rules.reports_facts(moves, before.facts_for(loose), after.facts_for(loose))
  claim rules.reports_facts(moves, before.facts(), after.facts())
}

// The facts are the same but for their keys.
spec fn are_same_facts(before: [Fact], after: [Fact]) -> Bool {
  after.size == before.size
    and every i, was in before { after[i] == Fact { ..was, key: after[i].key } }
}
