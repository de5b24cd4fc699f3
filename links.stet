// Which version each fact points to.
//
// A group in idmap never gives back the room of the facts that leave it. So no other module can
// change the groups, and both calls that move facts reclaim that room themselves.

import idmap { Groups, Id, IdMap }
import time { Date }
import ./lemmas
import ./rows { FactId, Row }
import ./rules

// A fact without its key, which is found by following its link.
pub data Event { id: FactId, date: Date }

pub type Links {
  pub readonly groups: Groups<Row, Event> = Groups.new(),
  // How many times a fact has left a group since `groups` was last compacted.
  vacated: Size = 0,
}

pub fn Links.new() -> Links { Links {} }

// Links a new fact.
pub fn Links.add(edit self, version: Id<Row>, event: Id<Event>) {
  proved require @groups.owner_of(event) is none

  @groups.put(version, event)
}

// Links some facts to another version, as a single change does when it cuts one.
pub fn Links.move_all(
  edit self,
  moving: [Id<Event>],
  to: Id<Row>,
  versions: IdMap<Row>,
  events: IdMap<Event>,
) {
  proved require @groups.joins(versions, events) and versions.has(to)
  proved require every id in moving { events.has(id) }
  claim every id: Id<Event> {
    @groups.owner_of(id) == if moving.has(id) { some(to) } else { (old @groups).owner_of(id) }
  }

  for event in moving {
    invariant @groups.joins(versions, events)

    @groups.put(to, event)
  }

  @reclaim_room(moving.size, versions, events)
}

// Links each of the `loose` facts, which are those of the `cut` versions, to the version that now
// covers its date. Extracts use this and not `move_all`, so that single changes stay a separate
// model for their tests.
pub fn Links.relink_by_date(
  edit self,
  cut: Set<Id<Row>>,
  loose: [Id<Event>],
  versions: IdMap<Row>,
  order: [Id<Row>],
  events: IdMap<Event>,
) {
  proved require @groups.joins(versions, events) and every id in order { versions.has(id) }
  proved require rules.is_unbroken(order.map(id => versions.at(id)))
  proved require every id: Id<Event> {
    loose.has(id) == (@groups.owner_of(id) is some(owner) and cut.has(owner))
  }

  proved require every id in loose {
    events.get(id) is some(event) and versions.at(order[0]).valid_from <= event.date
  }

  claim @groups.joins(versions, events)
  claim every id: Id<Event> {
    if loose.has(id) {
      @is_on_its_version(id, versions, order, events)
    } else {
      @groups.owner_of(id) == (old @groups).owner_of(id)
    }
  }

  @unlink(cut)
  for at, event in loose {
    invariant @groups.joins(versions, events)
    invariant every id in loose[..at] { @is_on_its_version(id, versions, order, events) }
    invariant every id: Id<Event> {
      loose.has(id) or @groups.owner_of(id) == (old @groups).owner_of(id)
    }

    position = position_in(versions, order, events.at(event).date)
      else panic("a version covers each fact's date")
    @groups.put(order[position], event)
  }

  @reclaim_room(loose.size, versions, events)
}

fn Links.unlink(edit self, cut: Set<Id<Row>>) {
  claim every id: Id<Event> {
    was = (old @groups).owner_of(id)
    @groups.owner_of(id) == if was is some(owner) and cut.has(owner) { none } else { was }
  }

  for version in cut {
    invariant every id: Id<Event> {
      was = (old @groups).owner_of(id)
      @groups.owner_of(id)
        == if was is some(owner) and cut.has(owner) and not _rest.has(owner) { none } else { was }
    }

    _ = @groups.remove_owner(version)
  }
}

// A copy of the groups has no room to spare. Waiting until as many facts have left as there are
// facts and versions keeps the copying in proportion to the moves.
fn Links.reclaim_room(edit self, removed: Size, versions: IdMap<Row>, events: IdMap<Event>) {
  claim identical(@groups, old @groups)

  if @vacated + removed <= events.size() + versions.size() {
    @vacated += removed
  } else {
    @groups = copy @groups
    @vacated = 0
  }
}

// Returns the position of the version that covers a date, where a fact of that date belongs.
pub fn position_in(versions: IdMap<Row>, order: [Id<Row>], date: Date) -> Size? {
  proved require every id in order { versions.has(id) }
  proved require rules.is_unbroken(order.map(id => versions.at(id)))
  claim (result is none) == (date < versions.at(order[0]).valid_from)
  claim if result is some(position) {
    position < order.size and versions.at(order[position]).covers(date)
  }

  proof lemmas.unbroken_rows_never_overlap(order.map(id => versions.at(id)))
  begun = order.partition_point(id => versions.at(id).valid_from <= date)
  if begun == 0 { none } else { begun - 1 }
}

pub spec fn Links.is_on_its_version(
  self,
  id: Id<Event>,
  versions: IdMap<Row>,
  order: [Id<Row>],
  events: IdMap<Event>,
) -> Bool {
  events.get(id) is some(event)
    and @groups.owner_of(id) is some(owner)
    and order.has(owner)
    and versions.get(owner) is some(row)
    and row.covers(event.date)
}
