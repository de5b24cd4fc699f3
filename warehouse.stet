// A plain loader that only sees what the package returns, and proofs that its tables stay the same
// as the package's. This file is only here for its proofs, and users can't import it.

part proofs/warehouse

import time { Date }
import ./proved
import ./rules
import ./splitter {
  BadExtract, BadFact, BadRows, Change, Dimension, Fact, FactId, Outcome, Reassignment, Record,
  Refusal, Row, SurrogateKey,
}

pub type RowTable = Map<SurrogateKey, Row>
pub type FactTable = Map<FactId, Fact>

pub data Warehouse { rows: RowTable, facts: FactTable }

// A statement found no row to update, or a key that it was to insert.
pub data Conflict {}

// The tables have all of the dimension's rows and facts, and no others.
pub spec fn Warehouse.mirrors(self, dimension: Dimension) -> Bool {
  has_rows_of(@rows, dimension) and has_facts_of(@facts, dimension)
}

spec fn has_rows_of(table: RowTable, dimension: Dimension) -> Bool {
  opaque
  every natural_key: Text {
    has_just(table, natural_key, dimension.versions_of(natural_key))
  }
}

// The table has these versions under their keys, and no others of that natural key.
spec fn has_just(table: RowTable, natural_key: Text, versions: [Row]) -> Bool {
  opaque
  (every row in versions { identical(table.get(row.key), some(row)) }) and every key, row in table {
    row.natural_key != natural_key or (row.key == key and rules.lists(versions, row))
  }
}

spec fn has_facts_of(table: FactTable, dimension: Dimension) -> Bool {
  opaque
  (every natural_key: Text { has_all(table, dimension.facts_of(natural_key)) })
    and every id, _ in table { dimension.has_fact(id) }
}

spec fn has_all(table: FactTable, facts: [Fact]) -> Bool {
  opaque
  every fact in facts { table.get(fact.id) == fact }
}

// Loads a dimension from the rows, before any fact is added.
pub fn Warehouse.load(self, next_key: SurrogateKey) -> Dimension fails BadRows {
  proved require @facts.is_empty() and every key, row in @rows { row.key == key }
  claim succeeds == rules.are_sound(@rows.values(), next_key)
  claim if succeeds { @mirrors(result) }

  rows = @rows.values()
  dimension = Dimension.load(rows, next_key)
  proof loaded_rows_match(@rows, rows, dimension)
  dimension
}

// Applies a change, and writes its outcome in the order that README.md gives.
pub fn Warehouse.apply(edit self, edit dimension: Dimension, change: Change, may_split: Bool)
    fails Refusal | Conflict {
  proved require @mirrors(dimension)
  claim succeeds == (old dimension).accepts(change, may_split)
  claim @mirrors(dimension)

  outcome = if may_split {
    dimension.apply_splitting_closed(change)
  } else {
    dimension.apply(change)
  }

  proof rows_can_be_written(@rows, change, old dimension, dimension, outcome)
  proof facts_can_be_moved(@facts, change, old dimension, dimension, outcome)
  write_rows(edit @rows, outcome)
  move_facts(edit @facts, outcome.reassigned)
  proof written_rows_match(old @rows, @rows, change, old dimension, dimension, outcome)
  proof moved_facts_match(old @facts, @facts, change, old dimension, dimension, outcome)
}

// Applies an extract, and writes its net outcome in the same way.
pub fn Warehouse.apply_extract(
  edit self,
  edit dimension: Dimension,
  records: [Record],
  may_split: Bool,
) fails BadExtract | Conflict {
  proved require @mirrors(dimension)
  claim if fails BadExtract(refusal) { (old dimension).can_refuse(refusal, records, may_split) }
  claim if succeeds { dimension.has_taken(records) }
  claim @mirrors(dimension) and not fails Conflict

  outcome = proved.apply_extract(edit dimension, records, may_split)
  proof net_rows_can_be_written(@rows, old dimension, dimension, outcome)
  proof net_moves_can_be_made(@facts, old dimension, dimension, outcome.reassigned)
  write_rows(edit @rows, outcome)
  move_facts(edit @facts, outcome.reassigned)
  proof net_rows_match(old @rows, @rows, records, old dimension, dimension, outcome)
  proof net_moves_match(old @facts, @facts, old dimension, dimension, outcome.reassigned)
}

pub fn Warehouse.add_member(
  edit self,
  edit dimension: Dimension,
  natural_key: Text,
  date: Date,
  attributes: Map<Text, Text>,
) fails Refusal | Conflict {
  proved require @mirrors(dimension)
  claim succeeds
    == ((old dimension).versions_of(natural_key).is_empty() and (old dimension).has_key_left())
  claim @mirrors(dimension) and not fails Conflict

  first = dimension.add_member(natural_key, date, attributes)
  proof keys_are_below_next(@rows, old dimension)
  outcome = Outcome { new_rows: [first] }
  write_rows(edit @rows, outcome)
  proof new_member_matches(old @rows, @rows, outcome.new_rows[0], old dimension, dimension)
  proof same_facts_match(@facts, old dimension, dimension)
}

pub fn Warehouse.start_earlier(edit self, edit dimension: Dimension, natural_key: Text, date: Date)
    fails Refusal | Conflict {
  proved require @mirrors(dimension)
  claim succeeds == (old dimension).accepts_start(natural_key, date)
  claim @mirrors(dimension) and not fails Conflict

  outcome = dimension.start_earlier(natural_key, date)
  proof started_row_can_be_written(@rows, natural_key, date, old dimension, dimension, outcome)
  write_rows(edit @rows, outcome)
  move_facts(edit @facts, outcome.reassigned)
  proof started_rows_match(old @rows, @rows, natural_key, date, old dimension, dimension, outcome)
  proof net_moves_match(old @facts, @facts, old dimension, dimension, outcome.reassigned)
}

pub fn Warehouse.add_fact(edit self, edit dimension: Dimension, fact: Fact)
    fails BadFact | Conflict {
  proved require @mirrors(dimension)
  claim succeeds == (old dimension).accepts_fact(fact)
  claim @mirrors(dimension) and not fails Conflict

  dimension.add_fact(fact)
  if @facts.has(fact.id) { fail Conflict {} }
  @facts[fact.id] = fact
  proof same_rows_match(@rows, old dimension, dimension)
  proof new_fact_matches(old @facts, @facts, fact, old dimension, dimension)
}

fn write_rows(edit rows: RowTable, outcome: Outcome) fails Conflict {
  proved require can_write(rows, outcome)
  claim succeeds and is_written(old rows, rows, outcome.rewritten + outcome.new_rows)

  for at, row in outcome.rewritten {
    invariant is_written(old rows, rows, outcome.rewritten[..at])

    if not rows.has(row.key) { fail Conflict {} }
    rows[row.key] = row
  }

  for at, row in outcome.new_rows {
    invariant is_written(old rows, rows, outcome.rewritten + outcome.new_rows[..at])

    if rows.has(row.key) { fail Conflict {} }
    rows[row.key] = row
  }
}

fn move_facts(edit facts: FactTable, moves: [Reassignment]) fails Conflict {
  proved require can_move(facts, moves)
  claim succeeds and is_moved(old facts, facts, moves)

  for at, move in moves {
    invariant is_moved(old facts, facts, moves[..at])

    edit fact = facts.get(move.fact) else fail Conflict {}
    if fact.key != move.from { fail Conflict {} }
    fact.key = move.to
  }
}

spec fn can_write(rows: RowTable, outcome: Outcome) -> Bool {
  rules.has_distinct_keys(outcome.rewritten + outcome.new_rows)
    and (every row in outcome.rewritten { rows.has(row.key) })
    and every row in outcome.new_rows { not rows.has(row.key) }
}

spec fn is_written(before: RowTable, after: RowTable, written: [Row]) -> Bool {
  (every row in written { identical(after.get(row.key), some(row)) }) and every key: SurrogateKey {
    identical(after.get(key), before.get(key)) or any row in written { row.key == key }
  }
}

spec fn can_move(facts: FactTable, moves: [Reassignment]) -> Bool {
  moves.all_distinct(move => move.fact)
    and every move in moves { facts.get(move.fact) is some(fact) and fact.key == move.from }
}

spec fn is_moved(before: FactTable, after: FactTable, moves: [Reassignment]) -> Bool {
  (every move in moves {
    before.get(move.fact) is some(was) and after.get(move.fact) == Fact { ..was, key: move.to }
  })
    and every id: FactId {
      after.get(id) == before.get(id) or any move in moves { move.fact == id }
    }
}
