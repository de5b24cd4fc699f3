// The versions of one natural key, and the facts that point to them.

part proofs/history

import idmap { Groups, Id, IdMap }
import time { Date }
import ./rules
import ./lemmas
import ./rows { BadFact, BadRows, Change, Fact, FactId, Outcome, Reassignment, Row, SurrogateKey }

// A fact without its key, which is found by following its link.
type Event { id: FactId, date: Date }

pub type History {
  versions: IdMap<Row>,
  // The versions from the earliest to the latest. A split moves a version's position, but not its
  // id, so the links of later versions stay as they are.
  order: List<Id<Row>>,
  events: IdMap<Event> = IdMap.new(),
  links: Groups<Row, Event> = Groups.new(),
  // How many times a fact has left a group since `links` was last compacted.
  vacated: Size = 0,
}
  claim every id in @order { @versions.has(id) }
  claim every j in 0..@order.size {
    every i in 0..j { @order[i] != @order[j] }
  }
  claim rules.is_unbroken(@order.map(id => @versions.at(id)))
  claim rules.has_distinct_keys(@order.map(id => @versions.at(id)))
  claim @links.joins(@versions, @events)
  claim @events.values.all_distinct(event => event.id)
  // Every fact points to a version that covers its date.
  claim every id: Id<Event> {
    if @events.get(id) is some(event) {
      @links.owner_of(id) is some(owner)
        and @order.has(owner)
        and @versions.get(owner) is some(row)
        and row.covers(event.date)
    }
  }

pub fn History.new(first: Row) -> History {
  require not first.is_closed()
  claim identical(result.rows(), [first]) and result.facts().is_empty()

  var versions = IdMap<Row>.new()
  id = versions.add(first)
  History { versions, order: [id] }
}

// Takes the rows of one natural key, in any order.
pub fn History.of(take rows: List<Row>) -> History fails BadRows {
  require rows.size > 0
  proved require rules.has_distinct_keys(rows)
  proved require every row in rows { row.natural_key == rows[0].natural_key }
  claim succeeds == rules.all_fit(old rows)
  claim if succeeds {
    is_permutation(result.rows(), old rows) and result.facts().is_empty()
  }

  rows.sort_by(row => row.valid_from)
  proof lemmas.order_makes_no_difference(rows, old rows)
  proof lemmas.sorted_rows_fit_if_unbroken(rows)
  check_unbroken(rows)
  History.of_unbroken(rows)
}

// Takes the rows of one natural key, from the earliest to the latest.
pub fn History.of_unbroken(rows: [Row]) -> History {
  proved require rules.is_unbroken(rows) and rules.has_distinct_keys(rows)
  claim identical(result.rows(), rows) and result.facts().is_empty()

  var versions = IdMap<Row>.new(), order = List<Id<Row>>()
  for at, row in rows {
    invariant order.size == at
    invariant every i in 0..at { identical(versions.get(order[i]), some(rows[i])) }

    order.push(versions.add(row))
  }

  prove identical(order.map(id => versions.at(id)), rows)
  History { versions, order }
}

fn check_unbroken(rows: [Row]) fails BadRows {
  require rows.size > 0
  claim succeeds == rules.is_unbroken(rows)

  for at, row in rows {
    if row.valid_to is some(end) and end <= row.valid_from { fail :covers_no_days(row.key) }
    if at == 0 { continue }

    earlier = rows[at - 1]
    end = earlier.valid_to else fail :overlap(earlier.key, row.key)
    if end > row.valid_from { fail :overlap(earlier.key, row.key) }
    if end < row.valid_from { fail :gap(earlier.key, row.key) }
  }

  last = rows[rows.size - 1]
  if last.is_closed() { fail :no_open_version(last.key) }
}

// Returns the versions from the earliest to the latest.
pub fn History.rows(self) -> List<Row> {
  claim rules.is_unbroken(result) and rules.has_distinct_keys(result)
  claim result.size == @order.size
  claim every i, row in result { identical(row, @row_at(i)) }

  @order.map(id => @versions.at(id))
}

pub fn History.size(self) -> Size {
  claim result == @rows().size

  @order.size
}

// Returns the version that covers a date and those after it, or all if the date is before the
// first.
pub fn History.rows_from(self, date: Date) -> List<Row> {
  claim lemmas.is_tail(result, @rows())
  claim result.size == @rows().size or result[0].valid_from <= date

  first = @position_on(date) else return @rows()
  @order[first..].map(id => @versions.at(id))
}

// Returns the facts in the order they were added.
pub fn History.facts(self) -> List<Fact> {
  claim every fact in result { rules.points_to_its_version(fact, @rows()) }
  claim result.map(fact => fact.id) == @fact_ids() and rules.has_distinct_ids(result)
  claim result.size == @events.ids().size
  claim every i, id in @events.ids() {
    @events.get(id) is some(event)
      and @key_of(id) is some(key)
      and result[i] == Fact { id: event.id, date: event.date, key }
  }

  @facts_for(@events.ids())
}

fn History.facts_for(self, ids: [Id<Event>]) -> List<Fact> {
  proved require every id in ids { @events.has(id) }
  claim result.size == ids.size
  claim every i, id in ids {
    @events.get(id) is some(event)
      and @key_of(id) is some(key)
      and result[i] == Fact { id: event.id, date: event.date, key }
  }

  ids.map(id => {
    owner = @links.owner_of(id) else panic("every fact is linked")
    event = @events.at(id)
    Fact { id: event.id, date: event.date, key: @versions.at(owner).key }
  })
}

pub spec fn History.fact_ids(self) -> [FactId] { @events.values.map(event => event.id) }

pub fn History.row_at(self, position: Size) -> read Row {
  require position < @order.size

  @versions.at(@order[position])
}

// Returns the position of the version that covers a date, or none if it's before the first.
pub fn History.position_on(self, date: Date) -> Size? {
  claim (result is none) == (date < @row_at(0).valid_from)
  claim if result is some(position) { position < @order.size and @row_at(position).covers(date) }
  claim every i, row in @rows() { rules.is_true_on(row, date) == (result == i) }

  proof lemmas.unbroken_rows_never_overlap(@rows())
  position_in(@versions, @order, date)
}

fn position_in(versions: IdMap<Row>, order: [Id<Row>], date: Date) -> Size? {
  proved require every id in order { versions.has(id) }
  proved require rules.is_unbroken(order.map(id => versions.at(id)))
  claim (result is none) == (date < versions.at(order[0]).valid_from)
  claim if result is some(position) {
    position < order.size and versions.at(order[position]).covers(date)
  }

  proof lemmas.unbroken_rows_never_overlap(order.map(id => versions.at(id)))
  begun = order.partition_point(id => versions.at(id).valid_from <= date)
  if begun == 0 { none } else { begun - 1 }
}

pub fn History.key_on(self, date: Date) -> SurrogateKey? { @row_at(try @position_on(date)).key }

pub fn History.add_fact(edit self, fact: Fact) fails BadFact {
  proved require not @fact_ids().has(fact.id)
  claim identical(@rows(), (old self).rows())
  claim succeeds == rules.points_to_its_version(fact, @rows())
  claim if succeeds {
    @facts() == (old self).facts() + [fact] and @fact_ids() == (old self).fact_ids() + [fact.id]
  } else {
    identical(self, old self)
  }

  position = @position_on(fact.date) else fail :outside_version(fact.id, fact.key)
  if @row_at(position).key != fact.key { fail :outside_version(fact.id, fact.key) }

  event = @events.add(Event { id: fact.id, date: fact.date })
  @links.put(@order[position], event)
  prove @events.ids() == (old @events).ids() + [event] and @key_of(event) == fact.key
  prove every id in (old @events).ids() { @key_of(id) == (old self).key_of(id) }
}

// Moving a version back mustn't alter a closed one, or give a change another date.
pub fn History.can_move_first_back(self) -> Bool {
  claim result == rules.can_move_back(@rows()[0])

  first = @row_at(0)
  not first.is_closed() and first.changed.is_empty()
}

// Moves the first version's first day back to `date`.
pub fn History.move_first_back(edit self, date: Date) -> Outcome {
  proved require date < @rows()[0].valid_from
  claim rules.starts_on(date, (old self).rows(), @rows())
  claim identical(result, Outcome { rewritten: [@rows()[0]] })
  claim @facts() == (old self).facts() and @fact_ids() == (old self).fact_ids()

  @versions.at(@order[0]).valid_from = date
  Outcome { rewritten: [@row_at(0)] }
}

// Adds a version from `date` up to the first one, with that one's values.
pub fn History.put_version_in_front(edit self, key: SurrogateKey, date: Date) -> Outcome {
  proved require date < @rows()[0].valid_from
  proved require every row in @rows() { row.key != key }
  proved require rules.all_belong_to(@rows()[0].natural_key, @rows())
  claim rules.has_one_in_front(key, date, (old self).rows(), @rows())
  claim rules.keeps_closed_versions((old self).rows(), @rows())
  claim rules.all_belong_to((old self).rows()[0].natural_key, @rows())
  claim lemmas.adds_only(key, true, result, (old self).rows(), @rows())
  claim identical(result, Outcome { new_rows: [@rows()[0]] })
  claim @facts() == (old self).facts() and @fact_ids() == (old self).fact_ids()

  first = @row_at(0)
  front = Row { ..first, key, valid_from: date, valid_to: first.valid_from, changed: Set() }
  @insert_first(front)
  prove every i in 1..@rows().size { identical(@rows()[i], (old self).rows()[i - 1]) }
  Outcome { new_rows: [front] }
}

fn History.insert_first(edit self, front: Row) {
  proved require front.valid_from < @rows()[0].valid_from
    and front.valid_to == @rows()[0].valid_from
  proved require every row in @rows() { row.key != front.key }
  claim identical(@rows()[0], front) and rules.is_behind_one((old self).rows(), @rows())
  claim @facts() == (old self).facts() and @fact_ids() == (old self).fact_ids()

  @order.insert(0, @versions.add(front))
}

// Applies a change to the version at `position` and those after it. If that version has to be cut,
// its later part gets `new_key`.
pub fn History.apply(edit self, position: Size, change: Change, new_key: SurrogateKey) -> Outcome {
  require position < @order.size and @row_at(position).covers(change.date)
  proved require every row in @rows() { row.key != new_key }
  proved require rules.all_belong_to(change.natural_key, @rows())
  spec before = (old self).rows()

  claim rules.keeps_versions(before, @rows())
  claim rules.all_belong_to(change.natural_key, @rows())
  claim rules.all_belong_to(change.natural_key, result.rewritten)
  claim rules.all_belong_to(change.natural_key, result.new_rows)
  claim rules.keeps_days_before(change.date, before, @rows())
  claim rules.takes_effect(change, before, @rows())
  claim rules.fills_in_changed(change, before, @rows())
  claim rules.reports_rows(result, before, @rows())
  claim rules.lists_rows_once(result, change.date, before)
  claim rules.reports_facts(result.reassigned, (old self).facts(), @facts())
  claim @fact_ids() == (old self).fact_ids()
  claim lemmas.adds_only(
    new_key,
    before[position].valid_from < change.date,
    result,
    before,
    @rows(),
  )

  // This comes first, since it compares the later versions with this one's old values.
  carried = @carry_forward(position, change.values)
  spec middle = @rows()
  spec altered = carried
  row = @row_at(position)
  if row.valid_from == change.date {
    revised = row.with_values(change.values)
    @revise(position, revised)
    outcome = Outcome { rewritten: [revised] + carried }
    proof lemmas.rewriting_is_right(change, position, before, middle, @rows(), altered, outcome)
    proof lemmas.rows_are_listed_once(change, position, before, middle, altered, outcome)
    return outcome
  }

  later_part = row.later_part(new_key, change.date, change.values)
  reassigned = @cut(position, later_part)
  outcome = Outcome { rewritten: [@row_at(position)] + carried, new_rows: [later_part], reassigned }
  proof lemmas.cutting_is_right(change, position, before, middle, @rows(), altered, outcome)
  proof lemmas.rows_are_listed_once(change, position, before, middle, altered, outcome)
  outcome
}

// Gives each value to the versions after `position`, up to the first that changes that attribute
// itself. Returns the versions that it altered.
fn History.carry_forward(edit self, position: Size, values: Map<Text, Text?>) -> List<Row> {
  require position < @order.size
  spec before = (old self).rows()

  claim lemmas.is_carried_until(before.size, values, position, before, @rows(), result)
  claim @facts() == (old self).facts()

  origin = copy @row_at(position)
  var carried = copy values, altered = List<Row>()
  for later in position + 1..@order.size {
    invariant lemmas.is_carried_until(later, values, position, before, @rows(), altered)
    invariant @facts() == (old self).facts()
    invariant every name: Text {
      carried.get(name)
        == if rules.is_steady(before, position, later - 1, name) { values.get(name) } else { none }
    }

    invariant every name, _ in carried {
      before[later - 1].attributes.get(name) == origin.attributes.get(name)
    }

    prove if carried.is_empty() {
      every i in later..before.size { rules.is_marked(values, before, position, i, before[i]) }
    }

    if carried.is_empty() { break }

    row = @row_at(later)
    revised = row.with_carried(carried, origin)
    prove identical(row, before[later])
    prove every name: Text {
      (carried.has(name) and not row.changes(name, origin))
        == (values.has(name) and rules.is_steady(before, position, later, name))
    }

    prove rules.is_carried(values, before, position, later, revised)
    prove rules.is_marked(values, before, position, later, revised)

    spec arriving = carried
    carried.retain((name, _) => not row.changes(name, origin))
    prove every name: Text {
      carried.get(name) == if row.changes(name, origin) { none } else { arriving.get(name) }
    }

    proof lemmas.unbroken_rows_never_overlap(before)
    prove every done in altered { done.valid_from < row.valid_from }
    if revised != row {
      @revise(later, revised)
      altered.push(revised)
    }

    prove rules.is_carried(values, before, position, later, @row_at(later))
    prove rules.is_marked(values, before, position, later, @row_at(later))
  }

  altered
}

fn History.revise(edit self, position: Size, take revised: Row) {
  require position < @order.size and revised.has_place_of(@row_at(position))
  claim @facts() == (old self).facts()
  claim lemmas.is_revised(position, old revised, (old self).rows(), @rows())

  @versions.at(@order[position]) = revised
}

// Ends a version where `later_part` begins, and moves the facts from that day onward.
fn History.cut(edit self, position: Size, later_part: Row) -> List<Reassignment> {
  require position < @order.size and @row_at(position).covers(later_part.valid_from)
  require @row_at(position).valid_from < later_part.valid_from
  require @row_at(position).valid_to == later_part.valid_to
  proved require every i in 0..@order.size { @row_at(i).key != later_part.key }
  claim lemmas.is_cut(position, later_part, (old self).rows(), @rows())
  claim rules.reports_facts(result, (old self).facts(), @facts())

  earlier = @order[position]
  moving = @facts_from(later_part.valid_from, earlier)
  later = @versions.add(later_part)
  @versions.at(earlier).valid_to = later_part.valid_from
  @order.insert(position + 1, later)
  spec after = @order.map(id => @versions.at(id))
  prove every i in 0..position { identical(after[i], (old self).rows()[i]) }
  prove every i in position + 1..old @order.size { identical(after[i + 1], (old self).rows()[i]) }
  prove lemmas.is_cut(position, later_part, (old self).rows(), after)
  proof lemmas.cut_stays_unbroken(position, later_part, (old self).rows(), after)

  for at, event in moving {
    invariant @links.joins(@versions, @events)
    invariant every id: Id<Event> {
      @links.owner_of(id)
        == if moving[..at].has(id) { some(later) } else { (old @links).owner_of(id) }
    }

    @links.put(later, event)
  }

  prove every id: Id<Event> {
    if @events.get(id) is some(event) {
      @links.owner_of(id) is some(owner)
        and @versions.get(owner) is some(row)
        and row.covers(event.date)
    }
  } by {
    cases moving.has(id)
    cases (old @links).owner_of(id) == earlier
  }

  from = @versions.at(earlier).key
  moves = moving.map(id => Reassignment { fact: @events.at(id).id, from, to: later_part.key })
  proof moves_are_reported(old self, self, moving, from, later_part.key, moves)
  @reclaim_room(moves.size)
  moves
}

// Returns a version's facts that are dated on or after `date`.
fn History.facts_from(self, date: Date, version: Id<Row>) -> List<Id<Event>> {
  claim result.all_distinct(id => id)
  claim every id: Id<Event> {
    result.has(id) == (@links.owner_of(id) == version and @events.at(id).date >= date)
  }

  @links.members_of(version).filter(id => @events.at(id).date >= date)
}

// Call this whenever facts have moved. A group never gives back the room of those that leave it,
// even by `remove_owner`, but a copy has none to spare. Waiting for as many moves as there are
// facts and versions keeps the copying in proportion to the moves.
fn History.reclaim_room(edit self, moves: Size) {
  claim identical(self, History { ..old self, vacated: @vacated })

  if @vacated + moves <= @events.size() + @order.size {
    @vacated += moves
  } else {
    @links = copy @links
    @vacated = 0
  }
}

// Replaces the versions after the first `kept` with `rows`, which have their keys and first days
// among them. It only looks at the facts of versions that are cut, and moves each at most once.
pub fn History.replace_rows(edit self, kept: Size, take rows: List<Row>) -> Outcome {
  proved require lemmas.can_follow(@rows(), kept, rows)
  spec before = (old self).rows()

  claim lemmas.is_settled(before, before[..kept] + old rows, @rows())
  claim rules.reports_rows(result, before, @rows()) and rules.lists_net_rows(result, before)
  claim rules.reports_facts(result.reassigned, (old self).facts(), @facts())
  claim @fact_ids() == (old self).fact_ids()

  var outcome = @compare_rows(kept, edit rows)
  outcome.reassigned = @put_rows(kept, rows)
  outcome
}

// Returns the rows that are new or different. The others aren't written, so they're put back just
// as the warehouse has them, down to the order of their attributes.
fn History.compare_rows(self, kept: Size, edit rows: List<Row>) -> Outcome {
  proved require lemmas.can_follow(@rows(), kept, rows)
  spec past = @rows()[..kept]

  claim lemmas.is_settled(@rows(), past + old rows, past + rows)
  claim lemmas.can_follow(@rows(), kept, rows)
  claim rules.reports_rows(result, @rows(), past + rows) and rules.lists_net_rows(result, @rows())

  var outcome = Outcome {}
  for at in 0..rows.size {
    invariant lemmas.is_compared_until(at, @rows(), old rows, rows, outcome)

    proof lemmas.unbroken_rows_never_overlap(past + old rows)
    prove identical((past + old rows)[kept + at], rows[at])
    position = @position_on(rows[at].valid_from) else panic("the first day stays the same")
    was = @row_at(position)
    prove identical(was, @rows()[position])
    proof lemmas.only_the_covering_version_can_match(@rows(), past + old rows, position, kept + at)
    if was.key != rows[at].key {
      outcome.new_rows.push(rows[at])
    } else if was != rows[at] {
      outcome.rewritten.push(rows[at])
    } else {
      rows[at] = was
    }

    prove lemmas.settles(@rows(), (old rows)[at], rows[at])
  }

  proof lemmas.compared_rows_are_reported(@rows(), kept, old rows, rows, outcome)
  outcome
}

// Puts `rows` after the first `kept` versions, and returns the moves of facts, in date order.
fn History.put_rows(edit self, kept: Size, take rows: List<Row>) -> List<Reassignment> {
  proved require lemmas.can_follow(@rows(), kept, rows)
  claim identical(@rows(), (old self).rows()[..kept] + old rows)
  claim rules.reports_facts(result, (old self).facts(), @facts())
  claim @fact_ids() == (old self).fact_ids()

  ids = rows.map(row => @version_from(row.valid_from))
  cut = @versions_cut_by(rows, ids)
  loose = @facts_in(cut)
  before = @facts_for(loose)
  proof old_ids_can_be_reused(self, kept, rows, ids)
  write_rows(edit @versions, edit @order, kept, rows, ids)
  proof written_rows_follow(old self, @versions, @order, kept, old rows, ids, cut)
  unlink(edit @links, cut)
  link_by_date(edit @links, loose, @versions, @order, @events)

  moves = moves_between(before, @facts_for(loose))
  proof loose_moves_are_all(old self, self, loose, moves)
  @reclaim_room(loose.size)
  moves
}

// Returns the version that begins on a date, if there is one.
fn History.version_from(self, date: Date) -> Id<Row>? {
  claim is_version_from(self, date, result)

  id = @order[try @position_on(date)]
  if @versions.at(id).valid_from == date { id } else { none }
}

// Returns the versions that `rows` give another end. `ids` has the version that each row replaces.
fn History.versions_cut_by(self, rows: [Row], ids: [Id<Row>?]) -> Set<Id<Row>> {
  proved require are_versions_of(self, rows, ids)
  claim has_cut_versions(self, rows, ids, result)

  var cut = Set<Id<Row>>()
  for at, row in rows {
    invariant has_cut_versions(self, rows[..at], ids[..at], cut)

    if ids[at] is some(id) and @versions.at(id).valid_to != row.valid_to { _ = cut.add(id) }
  }

  cut
}

// Returns the facts of some versions, in the order they were added.
fn History.facts_in(self, versions: Set<Id<Row>>) -> List<Id<Event>> {
  claim result.all_distinct(id => id) and every id in result { @events.has(id) }
  claim every id: Id<Event> {
    result.has(id) == (@links.owner_of(id) is some(owner) and versions.has(owner))
  }

  var found = List<Id<Event>>()
  for version in versions {
    invariant found.all_distinct(id => id)
    invariant every id: Id<Event> {
      found.has(id)
        == (@links.owner_of(id) is some(owner) and versions.has(owner) and not _rest.has(owner))
    }

    found.extend(@links.members_of(version))
  }

  var numbered = found.map(id => (@events.position_of(id), id))
  numbered.sort_by(pair => pair.0)
  numbered.map(pair => pair.1)
}

// Puts `rows` after the first `kept` versions. One that replaces a version takes over its id.
fn write_rows(
  edit versions: IdMap<Row>,
  edit order: List<Id<Row>>,
  kept: Size,
  take rows: List<Row>,
  ids: [Id<Row>?],
) {
  proved require ids.size == rows.size and can_reuse(versions, order, kept, ids)
  claim are_written(old versions, old order, versions, order, kept, old rows, ids, ids.size)

  order.truncate(kept)
  for at, row in take rows {
    invariant are_written(old versions, old order, versions, order, kept, old rows, ids, at)

    if ids[at] is some(id) {
      versions.at(id) = row
      order.push(id)
    } else {
      order.push(versions.add(row))
    }
  }
}

fn unlink(edit links: Groups<Row, Event>, versions: Set<Id<Row>>) {
  claim every id: Id<Event> {
    was = (old links).owner_of(id)
    links.owner_of(id) == if was is some(owner) and versions.has(owner) { none } else { was }
  }

  for version in versions {
    invariant every id: Id<Event> {
      was = (old links).owner_of(id)
      links.owner_of(id)
        == if was is some(owner) and versions.has(owner) and not _rest.has(owner) {
          none
        } else {
          was
        }
    }

    _ = links.remove_owner(version)
  }
}

// Links each of the `loose` facts to the version that covers its date.
fn link_by_date(
  edit links: Groups<Row, Event>,
  loose: [Id<Event>],
  versions: IdMap<Row>,
  order: [Id<Row>],
  events: IdMap<Event>,
) {
  proved require links.joins(versions, events) and every id in order { versions.has(id) }
  proved require rules.is_unbroken(order.map(id => versions.at(id)))
  proved require every id in loose {
    events.get(id) is some(event) and versions.at(order[0]).valid_from <= event.date
  }

  claim links.joins(versions, events)
  claim every id: Id<Event> {
    if loose.has(id) {
      is_linked(id, links, versions, order, events)
    } else {
      links.owner_of(id) == (old links).owner_of(id)
    }
  }

  for at, event in loose {
    invariant links.joins(versions, events)
    invariant every id: Id<Event> {
      if loose[..at].has(id) {
        is_linked(id, links, versions, order, events)
      } else {
        links.owner_of(id) == (old links).owner_of(id)
      }
    }

    position = position_in(versions, order, events.at(event).date)
      else panic("a version covers each fact's date")
    links.put(order[position], event)
  }
}

// Returns a move for each fact whose key is different, in date order.
fn moves_between(before: [Fact], after: [Fact]) -> List<Reassignment> {
  require before.size == after.size
  proved require lemmas.are_same_facts(before, after) and rules.has_distinct_ids(before)
  claim rules.reports_facts(result, before, after)

  var moved = List<(Date, Size)>()
  for at, was in before {
    invariant moved.all_distinct(pair => pair.1)
    invariant every pair in moved { pair.1 < at and before[pair.1].key != after[pair.1].key }
    invariant every i in 0..at {
      before[i].key == after[i].key or any pair in moved { pair.1 == i }
    }

    if was.key != after[at].key { moved.push((was.date, at)) }
  }

  moved.sort()
  moved.map(((_, at)) => Reassignment {
    fact: before[at].id,
    from: before[at].key,
    to: after[at].key,
  })
}

spec fn History.key_of(self, id: Id<Event>) -> SurrogateKey? {
  @versions.get(try @links.owner_of(id))?.key
}

proof fn moves_are_reported(
  before: History,
  after: History,
  moving: [Id<Event>],
  from: SurrogateKey,
  to: SurrogateKey,
  moves: [Reassignment],
) {
  require identical(before.events, after.events) and from != to and moves.size == moving.size
  require moving.all_distinct(id => id)
  require every id: Id<Event> {
    after.key_of(id) == if moving.has(id) { some(to) } else { before.key_of(id) }
  }

  require every i, id in moving {
    before.events.get(id) is some(event)
      and before.key_of(id) == from
      and moves[i] == Reassignment { fact: event.id, from, to }
  }

  claim rules.reports_facts(moves, before.facts(), after.facts())

  prove every id in moving { before.events.ids().has(id) }
}
