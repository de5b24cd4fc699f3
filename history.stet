// The versions of one natural key, and the facts that point to them.

import idmap { Groups, Id, IdMap }
import time { Date }
import ./rows { BadFact, BadRows, Fact, FactId, Row, SurrogateKey }

// A fact without its key, which is found by following its link.
type Event { id: FactId, date: Date }

pub type History {
  versions: IdMap<Row>,
  // The versions from the earliest to the latest. A split moves a version's position, but not its
  // id, so the links of later versions stay as they are.
  order: List<Id<Row>>,
  events: IdMap<Event> = IdMap.new(),
  links: Groups<Row, Event> = Groups.new(),
}
  claim every id in @order { @versions.has(id) }
  claim is_unbroken(@order.map(id => @versions.at(id)))
  claim @links.joins(@versions, @events)
  // Every fact points to a version that covers its date.
  claim every id: Id<Event> {
    if @events.get(id) is some(event) {
      @links.owner_of(id) is some(owner)
        and @order.has(owner)
        and @versions.get(owner) is some(row)
        and row.covers(event.date)
    }
  }

// Each version has at least one day and ends where the next begins, and only the last is open.
pub spec fn is_unbroken(rows: [Row]) -> Bool {
  rows.size > 0 and rows[rows.size - 1].valid_to is none and every i in 1..rows.size {
    rows[i - 1].valid_from < rows[i].valid_from and rows[i - 1].valid_to == rows[i].valid_from
  }
}

// Takes the rows of one natural key, in any order.
pub fn History.of(take rows: List<Row>) -> History fails BadRows {
  require rows.size > 0

  rows.sort_by(row => row.valid_from)
  check_unbroken(rows)

  var versions = IdMap<Row>.new(), order = List<Id<Row>>()
  for at, row in rows {
    invariant order.size == at
    invariant every i in 0..at { identical(versions.get(order[i]), some(rows[i])) }

    order.push(versions.add(row))
  }

  History { versions, order }
}

fn check_unbroken(rows: [Row]) fails BadRows {
  require rows.size > 0
  claim succeeds == is_unbroken(rows)

  for at, row in rows {
    if row.valid_to is some(end) and end <= row.valid_from { fail :covers_no_days(row.key) }
    if at == 0 { continue }

    earlier = rows[at - 1]
    end = earlier.valid_to else fail :overlap(earlier.key, row.key)
    if end > row.valid_from { fail :overlap(earlier.key, row.key) }
    if end < row.valid_from { fail :gap(earlier.key, row.key) }
  }

  last = rows[rows.size - 1]
  if last.is_closed() { fail :no_open_version(last.key) }
}

// Returns the versions from the earliest to the latest.
pub fn History.rows(self) -> List<Row> { @order.map(id => @versions.at(id)) }

// Returns the facts in the order they were added.
pub fn History.facts(self) -> List<Fact> {
  @events.ids().map(id => {
    owner = @links.owner_of(id) else panic("every fact is linked")
    event = @events.at(id)
    Fact { id: event.id, date: event.date, key: @versions.at(owner).key }
  })
}

pub fn History.row_at(self, position: Size) -> read Row {
  require position < @order.size

  @versions.at(@order[position])
}

// Returns the position of the version that covers a date, or none if it's before the first.
pub fn History.position_on(self, date: Date) -> Size? {
  claim (result is none) == (date < @row_at(0).valid_from)
  claim if result is some(position) { position < @order.size and @row_at(position).covers(date) }

  begun = @order.partition_point(id => @versions.at(id).valid_from <= date)
  if begun == 0 { none } else { begun - 1 }
}

pub fn History.key_on(self, date: Date) -> SurrogateKey? { @row_at(try @position_on(date)).key }

pub fn History.add_fact(edit self, fact: Fact) fails BadFact {
  position = @position_on(fact.date) else fail :outside_version(fact.id, fact.key)
  if @row_at(position).key != fact.key { fail :outside_version(fact.id, fact.key) }

  event = @events.add(Event { id: fact.id, date: fact.date })
  @links.put(@order[position], event)
}
