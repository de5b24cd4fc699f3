// The lemmas behind warehouse.stet. Each takes the natural key that a call changed apart from the
// others.

part of warehouse

proof fn loaded_rows_match(table: RowTable, rows: [Row], dimension: Dimension) {
  require identical(rows, table.values()) and splitter.is_loaded(rows, dimension)
  require every key, row in table { row.key == key }
  claim has_rows_of(table, dimension)
  claim every name: Text { dimension.facts_of(name).is_empty() }

  prove every name: Text { has_just(table, name, dimension.versions_of(name)) } by {
    given_rows_match(table, rows, name, dimension.versions_of(name))
  }
}

proof fn given_rows_match(table: RowTable, rows: [Row], natural_key: Text, versions: [Row]) {
  require identical(rows, table.values()) and every key, row in table { row.key == key }
  require is_permutation(versions, rules.rows_of(natural_key, rows))
  claim has_just(table, natural_key, versions)
}

proof fn rows_can_be_written(
  table: RowTable,
  change: Change,
  before: Dimension,
  after: Dimension,
  outcome: Outcome,
) {
  require has_rows_of(table, before) and splitter.is_applied(change, before, after, outcome)
  claim can_write(table, outcome)
  claim every row in outcome.rewritten {
    table.get(row.key) is some(was) and was.natural_key == change.natural_key
  }

  earlier = before.versions_of(change.natural_key)
  keys_are_below_next(table, before)
  rewritten_rows_are_found(table, change, earlier, after.versions_of(change.natural_key), outcome)
}

proof fn keys_are_below_next(table: RowTable, dimension: Dimension) {
  require has_rows_of(table, dimension)
  claim every key, _ in table { key < dimension.next_key }

  prove every key, row in table { key < dimension.next_key } by {
    prove has_just(table, row.natural_key, dimension.versions_of(row.natural_key))
    prove row.key == key and rules.lists(dimension.versions_of(row.natural_key), row)
  }
}

proof fn rewritten_rows_are_found(
  table: RowTable,
  change: Change,
  before: [Row],
  after: [Row],
  outcome: Outcome,
) {
  require has_just(table, change.natural_key, before)
  require rules.all_belong_to(change.natural_key, before)
  require rules.reports_rows(outcome, before, after)
  require rules.lists_rows_once(outcome, change.date, before)
  claim rules.has_distinct_keys(outcome.rewritten + outcome.new_rows)
  claim every row in outcome.rewritten {
    table.get(row.key) is some(was) and was.natural_key == change.natural_key
  }
}

proof fn written_rows_match(
  table: RowTable,
  written: RowTable,
  change: Change,
  before: Dimension,
  after: Dimension,
  outcome: Outcome,
) {
  require has_rows_of(table, before) and splitter.is_applied(change, before, after, outcome)
  require is_written(table, written, outcome.rewritten + outcome.new_rows)
  claim has_rows_of(written, after)

  rows_can_be_written(table, change, before, after, outcome)
  prove every name: Text { has_just(written, name, after.versions_of(name)) } by {
    if name == change.natural_key {
      own_rows_match(
        table,
        written,
        name,
        before.versions_of(name),
        after.versions_of(name),
        outcome,
      )
    } else {
      other_rows_match(
        table,
        written,
        name,
        before.versions_of(name),
        outcome.rewritten + outcome.new_rows,
      )
    }
  }
}

proof fn own_rows_match(
  table: RowTable,
  written: RowTable,
  natural_key: Text,
  before: [Row],
  after: [Row],
  outcome: Outcome,
) {
  require has_just(table, natural_key, before) and rules.has_distinct_keys(after)
  require rules.keeps_versions(before, after) and rules.reports_rows(outcome, before, after)
  require is_written(table, written, outcome.rewritten + outcome.new_rows)
  claim has_just(written, natural_key, after)

  prove every row in outcome.rewritten + outcome.new_rows { rules.lists(after, row) }
  prove every row in after { identical(written.get(row.key), some(row)) }
}

proof fn other_rows_match(
  table: RowTable,
  written: RowTable,
  natural_key: Text,
  versions: [Row],
  rows: [Row],
) {
  require has_just(table, natural_key, versions) and rules.all_belong_to(natural_key, versions)
  require is_written(table, written, rows)
  require every row in rows {
    row.natural_key != natural_key
      and not (table.get(row.key) is some(was) and was.natural_key == natural_key)
  }

  claim has_just(written, natural_key, versions)
}

proof fn facts_can_be_moved(
  table: FactTable,
  change: Change,
  before: Dimension,
  after: Dimension,
  outcome: Outcome,
) {
  require has_facts_of(table, before) and splitter.is_applied(change, before, after, outcome)
  claim can_move(table, outcome.reassigned)

  own = change.natural_key
  moved_facts_are_found(table, before.facts_of(own), after.facts_of(own), outcome.reassigned)
}

proof fn moved_facts_are_found(
  table: FactTable,
  before: [Fact],
  after: [Fact],
  moves: [Reassignment],
) {
  require has_all(table, before) and rules.reports_facts(moves, before, after)
  claim can_move(table, moves)
  claim every move in moves { rules.has_id(before, move.fact) }
  claim every id: FactId { rules.has_id(before, id) == rules.has_id(after, id) }
}

proof fn moved_facts_match(
  table: FactTable,
  moved: FactTable,
  change: Change,
  before: Dimension,
  after: Dimension,
  outcome: Outcome,
) {
  require has_facts_of(table, before) and splitter.is_applied(change, before, after, outcome)
  require is_moved(table, moved, outcome.reassigned)
  claim has_facts_of(moved, after)

  own = change.natural_key
  moves = outcome.reassigned
  moved_facts_are_found(table, before.facts_of(own), after.facts_of(own), moves)
  prove every name: Text { has_all(moved, after.facts_of(name)) } by {
    if name == own {
      own_facts_match(table, moved, before.facts_of(own), after.facts_of(own), moves)
    } else {
      proved.one_fact_for_each_id(before, own, name)
      other_facts_match(table, moved, before.facts_of(name), moves)
    }
  }

  prove every name: Text {
    every id: FactId {
      rules.has_id(before.facts_of(name), id) == rules.has_id(after.facts_of(name), id)
    }
  }

  prove every id, _ in moved { after.has_fact(id) } by { prove before.has_fact(id) }
}

proof fn own_facts_match(
  table: FactTable,
  moved: FactTable,
  before: [Fact],
  after: [Fact],
  moves: [Reassignment],
) {
  require has_all(table, before) and rules.has_distinct_ids(before)
  require rules.reports_facts(moves, before, after) and is_moved(table, moved, moves)
  claim has_all(moved, after)
}

proof fn other_facts_match(
  table: FactTable,
  moved: FactTable,
  facts: [Fact],
  moves: [Reassignment],
) {
  require has_all(table, facts) and is_moved(table, moved, moves)
  require every move in moves { not rules.has_id(facts, move.fact) }
  claim has_all(moved, facts)
}

proof fn new_member_matches(
  table: RowTable,
  written: RowTable,
  first: Row,
  before: Dimension,
  after: Dimension,
) {
  require has_rows_of(table, before) and not table.has(first.key)
  require is_written(table, written, [first])
  require before.versions_of(first.natural_key).is_empty()
  require identical(after.versions_of(first.natural_key), [first])
  require splitter.keeps_others(first.natural_key, before, after)
  claim has_rows_of(written, after)

  prove every name: Text { has_just(written, name, after.versions_of(name)) } by {
    if name == first.natural_key {
      own_rows_match(table, written, name, [], [first], Outcome { new_rows: [first] })
    } else {
      other_rows_match(table, written, name, before.versions_of(name), [first])
    }
  }
}

proof fn started_row_can_be_written(
  table: RowTable,
  natural_key: Text,
  date: Date,
  before: Dimension,
  after: Dimension,
  outcome: Outcome,
) {
  require has_rows_of(table, before)
  require splitter.is_started(natural_key, date, before, after, outcome)
  claim can_write(table, outcome) and splitter.has_net_moves(outcome.reassigned, before, after)
  claim every row in outcome.rewritten {
    row.natural_key == natural_key
      and table.get(row.key) is some(was)
      and was.natural_key == natural_key
  }

  keys_are_below_next(table, before)
  prove has_just(table, natural_key, before.versions_of(natural_key))
}

proof fn started_rows_match(
  table: RowTable,
  written: RowTable,
  natural_key: Text,
  date: Date,
  before: Dimension,
  after: Dimension,
  outcome: Outcome,
) {
  require has_rows_of(table, before)
  require splitter.is_started(natural_key, date, before, after, outcome)
  require is_written(table, written, outcome.rewritten + outcome.new_rows)
  claim has_rows_of(written, after)

  listed = outcome.rewritten + outcome.new_rows
  started_row_can_be_written(table, natural_key, date, before, after, outcome)
  prove every name: Text { has_just(written, name, after.versions_of(name)) } by {
    earlier = before.versions_of(name)
    if name != natural_key or rules.covers(earlier, date) {
      other_rows_match(table, written, name, earlier, listed)
    } else if rules.can_move_back(earlier[0]) {
      first_row_matches(table, written, name, date, earlier, after.versions_of(name))
    } else {
      front_row_matches(table, written, name, earlier, after.versions_of(name))
    }
  }
}

proof fn first_row_matches(
  table: RowTable,
  written: RowTable,
  natural_key: Text,
  date: Date,
  before: [Row],
  after: [Row],
) {
  require has_just(table, natural_key, before) and rules.has_distinct_keys(before)
  require before.size > 0 and rules.starts_on(date, before, after)
  require is_written(table, written, [after[0]])
  claim has_just(written, natural_key, after)
}

proof fn front_row_matches(
  table: RowTable,
  written: RowTable,
  natural_key: Text,
  before: [Row],
  after: [Row],
) {
  require has_just(table, natural_key, before) and rules.has_distinct_keys(after)
  require rules.is_behind_one(before, after) and is_written(table, written, [after[0]])
  claim has_just(written, natural_key, after)
}

proof fn same_facts_match(table: FactTable, before: Dimension, after: Dimension) {
  require has_facts_of(table, before)
  require every name: Text { after.facts_of(name) == before.facts_of(name) }
  claim has_facts_of(table, after)
}

proof fn same_rows_match(table: RowTable, before: Dimension, after: Dimension) {
  require has_rows_of(table, before)
  require every name: Text { identical(after.versions_of(name), before.versions_of(name)) }
  claim has_rows_of(table, after)
}

proof fn new_fact_matches(
  table: FactTable,
  written: FactTable,
  fact: Fact,
  before: Dimension,
  after: Dimension,
) {
  require has_facts_of(table, before) and not table.has(fact.id)
  require every id: FactId {
    written.get(id) == if id == fact.id { some(fact) } else { table.get(id) }
  }

  require any name: Text { after.facts_of(name) == before.facts_of(name) + [fact] }
  require every name: Text {
    after.facts_of(name) == before.facts_of(name)
      or after.facts_of(name) == before.facts_of(name) + [fact]
  }

  claim has_facts_of(written, after)

  prove every name: Text { has_all(written, after.facts_of(name)) } by {
    prove has_all(table, before.facts_of(name))
  }
}

proof fn net_rows_can_be_written(
  table: RowTable,
  before: Dimension,
  after: Dimension,
  outcome: Outcome,
) {
  require has_rows_of(table, before)
  require splitter.has_net_rows(outcome.rewritten, outcome.new_rows, before, after)
  require splitter.has_keys_between(before.next_key, after.next_key, outcome.new_rows)
  claim can_write(table, outcome)
  claim every row in outcome.rewritten {
    table.get(row.key) is some(was) and was.natural_key == row.natural_key
  }

  keys_are_below_next(table, before)
  prove every row in outcome.rewritten {
    table.get(row.key) is some(was) and was.natural_key == row.natural_key
  } by {
    prove has_just(table, row.natural_key, before.versions_of(row.natural_key))
  }
}

proof fn net_rows_match(
  table: RowTable,
  written: RowTable,
  records: [Record],
  before: Dimension,
  after: Dimension,
  outcome: Outcome,
) {
  require has_rows_of(table, before)
    and splitter.is_extract_applied(records, before, after, outcome)
  require is_written(table, written, outcome.rewritten + outcome.new_rows)
  claim has_rows_of(written, after)

  listed = outcome.rewritten + outcome.new_rows
  net_rows_can_be_written(table, before, after, outcome)

  prove every name: Text { has_just(written, name, after.versions_of(name)) } by {
    member_rows_match(
      table,
      written,
      name,
      before.versions_of(name),
      after.versions_of(name),
      listed,
    )
  }
}

proof fn member_rows_match(
  table: RowTable,
  written: RowTable,
  natural_key: Text,
  before: [Row],
  after: [Row],
  listed: [Row],
) {
  require has_just(table, natural_key, before) and is_written(table, written, listed)
  require rules.keeps_versions(before, after) and rules.has_distinct_keys(after)
  require rules.all_belong_to(natural_key, after)
  require every row in after { rules.lists(before, row) or rules.lists(listed, row) }
  require every row in listed { row.natural_key != natural_key or rules.lists(after, row) }
  require every row in listed {
    if table.get(row.key) is some(was) { was.natural_key == row.natural_key }
  }

  claim has_just(written, natural_key, after)
}

proof fn net_moves_can_be_made(
  table: FactTable,
  before: Dimension,
  after: Dimension,
  moves: [Reassignment],
) {
  require has_facts_of(table, before) and splitter.has_net_moves(moves, before, after)
  claim can_move(table, moves)
}

proof fn net_moves_match(
  table: FactTable,
  moved: FactTable,
  before: Dimension,
  after: Dimension,
  moves: [Reassignment],
) {
  require has_facts_of(table, before) and splitter.has_net_moves(moves, before, after)
  require is_moved(table, moved, moves)
  claim has_facts_of(moved, after)

  prove every name: Text { has_all(moved, after.facts_of(name)) } by {
    prove every move in moves {
      every other: Text {
        if rules.is_made(move, before.facts_of(other), after.facts_of(other)) {
          other == name or not rules.has_id(before.facts_of(name), move.fact)
        }
      }
    } by {
      proved.one_fact_for_each_id(before, name, other)
    }

    member_facts_match(table, moved, before.facts_of(name), after.facts_of(name), moves)
  }

  prove every name: Text {
    every id: FactId {
      rules.has_id(before.facts_of(name), id) == rules.has_id(after.facts_of(name), id)
    }
  }

  prove every id, _ in moved { after.has_fact(id) } by { prove before.has_fact(id) }
}

proof fn member_facts_match(
  table: FactTable,
  moved: FactTable,
  before: [Fact],
  after: [Fact],
  moves: [Reassignment],
) {
  require has_all(table, before) and rules.has_distinct_ids(before)
  require rules.lists_moves(moves, before, after) and is_moved(table, moved, moves)
  require every move in moves {
    rules.is_made(move, before, after) or not rules.has_id(before, move.fact)
  }

  claim has_all(moved, after)
}
