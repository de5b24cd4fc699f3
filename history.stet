// The versions of one natural key, and the facts that point to them. This file has the lookups and
// adds facts, and each other job has a part in history/.

part history/changes, history/earlier_starts, history/extracts, history/loading, proofs/history

import idmap { Id, IdMap }
import time { Date }
import ./lemmas
import ./links { Event, Links }
import ./rows { BadFact, BadRows, Change, Fact, FactId, Outcome, Reassignment, Row, SurrogateKey }
import ./rules
import ./tails

pub type History {
  versions: IdMap<Row>,
  // The versions from the earliest to the latest. A split moves a version's position, but not its
  // id, so the links of later versions stay as they are.
  order: List<Id<Row>>,
  events: IdMap<Event> = IdMap.new(),
  links: Links = Links.new(),
}
  claim every id in @order { @versions.has(id) }
  claim every j in 0..@order.size {
    every i in 0..j { @order[i] != @order[j] }
  }
  claim rules.is_unbroken(@order.map(id => @versions.at(id)))
  claim rules.has_distinct_keys(@order.map(id => @versions.at(id)))
  claim @links.groups.joins(@versions, @events)
  claim @events.values.all_distinct(event => event.id)
  // Every fact points to a version that covers its date.
  claim every id: Id<Event> {
    if @events.get(id) is some(event) {
      @links.groups.owner_of(id) is some(owner)
        and @order.has(owner)
        and @versions.get(owner) is some(row)
        and row.covers(event.date)
    }
  }

// Returns the versions from the earliest to the latest.
pub fn History.rows(self) -> List<Row> {
  claim rules.is_unbroken(result) and rules.has_distinct_keys(result)
  claim result.size == @order.size
  claim every i, row in result { identical(row, @row_at(i)) }

  @order.map(id => @versions.at(id))
}

// Returns the versions from position `start` on.
pub fn History.tail(self, start: Size) -> List<Row> {
  require start < @order.size
  claim tails.is_tail(start, result, @rows())

  @order[start..].map(id => @versions.at(id))
}

// Returns the facts in the order they were added.
pub fn History.facts(self) -> List<Fact> {
  claim every fact in result { rules.points_to_its_version(fact, @rows()) }
  claim result.map(fact => fact.id) == @fact_ids() and rules.has_distinct_ids(result)
  claim result.size == @events.ids().size
  claim every i, id in @events.ids() {
    @events.get(id) is some(event)
      and @key_of(id) is some(key)
      and result[i] == Fact { id: event.id, date: event.date, key }
  }

  @facts_for(@events.ids())
}

fn History.facts_for(self, ids: [Id<Event>]) -> List<Fact> {
  proved require every id in ids { @events.has(id) }
  claim result.size == ids.size
  claim every i, id in ids {
    @events.get(id) is some(event)
      and @key_of(id) is some(key)
      and result[i] == Fact { id: event.id, date: event.date, key }
  }

  ids.map(id => {
    owner = @links.groups.owner_of(id) else panic("every fact is linked")
    event = @events.at(id)
    Fact { id: event.id, date: event.date, key: @versions.at(owner).key }
  })
}

pub spec fn History.fact_ids(self) -> [FactId] { @events.values.map(event => event.id) }

pub fn History.row_at(self, position: Size) -> read Row {
  require position < @order.size

  @versions.at(@order[position])
}

// Returns the position of the version that covers a date, or none if it's before the first.
pub fn History.position_on(self, date: Date) -> Size? {
  claim (result is none) == (date < @row_at(0).valid_from)
  claim if result is some(position) { position < @order.size and @row_at(position).covers(date) }
  claim every i, row in @rows() { rules.is_true_on(row, date) == (result == i) }

  proof lemmas.unbroken_rows_never_overlap(@rows())
  links.position_in(@versions, @order, date)
}

pub fn History.key_on(self, date: Date) -> SurrogateKey? { @row_at(try @position_on(date)).key }

pub fn History.add_fact(edit self, fact: Fact) fails BadFact {
  proved require not @fact_ids().has(fact.id)
  claim identical(@rows(), (old self).rows())
  claim succeeds == rules.points_to_its_version(fact, @rows())
  claim if succeeds {
    @facts() == (old self).facts() + [fact] and @fact_ids() == (old self).fact_ids() + [fact.id]
  } else {
    identical(self, old self)
  }

  position = @position_on(fact.date) else fail :outside_version(fact.id, fact.key)
  if @row_at(position).key != fact.key { fail :outside_version(fact.id, fact.key) }

  event = @events.add(Event { id: fact.id, date: fact.date })
  @links.add(@order[position], event)
  prove @events.ids() == (old @events).ids() + [event] and @key_of(event) == fact.key
  prove every id in (old @events).ids() { @key_of(id) == (old self).key_of(id) }
}
