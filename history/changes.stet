// Applies a single change to a History.
//
// Single changes are the model that tests/extract_model.tests holds extracts to. So `cut` moves
// facts in its own way, and mustn't be merged with the way that extracts.stet does.

part of history

// Applies a change to the version at `position` and those after it. If that version has to be cut,
// its later part gets `new_key`.
pub fn History.apply(edit self, position: Size, change: Change, new_key: SurrogateKey) -> Outcome {
  require position < @order.size and @row_at(position).covers(change.date)
  proved require every row in @rows() { row.key != new_key }
  proved require rules.all_belong_to(change.natural_key, @rows())
  spec before = (old self).rows()

  claim rules.keeps_versions(before, @rows())
  claim rules.all_belong_to(change.natural_key, @rows())
  claim rules.all_belong_to(change.natural_key, result.rewritten)
  claim rules.all_belong_to(change.natural_key, result.new_rows)
  claim rules.keeps_days_before(change.date, before, @rows())
  claim rules.takes_effect(change, before, @rows())
  claim rules.fills_in_changed(change, before, @rows())
  claim rules.reports_rows(result, before, @rows())
  claim rules.lists_rows_once(result, change.date, before)
  claim rules.reports_facts(result.reassigned, (old self).facts(), @facts())
  claim @fact_ids() == (old self).fact_ids()
  claim lemmas.adds_only(
    new_key,
    before[position].valid_from < change.date,
    result,
    before,
    @rows(),
  )

  // This comes first, since it compares the later versions with this one's old values.
  carried = @carry_forward(position, change.values)
  spec middle = @rows()
  spec altered = carried
  row = @row_at(position)
  if row.valid_from == change.date {
    revised = row.with_values(change.values)
    @revise(position, revised)
    outcome = Outcome { rewritten: [revised] + carried }
    proof lemmas.rewriting_applies_the_change(
      change,
      position,
      before,
      middle,
      @rows(),
      altered,
      outcome,
    )
    proof lemmas.rows_are_listed_once(change, position, before, middle, altered, outcome)
    return outcome
  }

  later_part = row.later_part(new_key, change.date, change.values)
  reassigned = @cut(position, later_part)
  outcome = Outcome { rewritten: [@row_at(position)] + carried, new_rows: [later_part], reassigned }
  proof lemmas.cutting_applies_the_change(
    change,
    position,
    before,
    middle,
    @rows(),
    altered,
    outcome,
  )
  proof lemmas.rows_are_listed_once(change, position, before, middle, altered, outcome)
  outcome
}

// Gives each value to the versions after `position`, up to the first that changes that attribute
// itself. Returns the versions that it altered.
fn History.carry_forward(edit self, position: Size, values: Map<Text, Text?>) -> List<Row> {
  require position < @order.size
  spec before = (old self).rows()

  claim lemmas.is_carried_until(before.size, values, position, before, @rows(), result)
  claim @facts() == (old self).facts()

  origin = copy @row_at(position)
  var carried = copy values, altered = List<Row>()
  for later in position + 1..@order.size {
    invariant lemmas.is_carried_until(later, values, position, before, @rows(), altered)
    invariant @facts() == (old self).facts()
    invariant every name: Text {
      carried.get(name)
        == if rules.is_steady(before, position, later - 1, name) { values.get(name) } else { none }
    }

    invariant every name, _ in carried {
      before[later - 1].attributes.get(name) == origin.attributes.get(name)
    }

    prove if carried.is_empty() {
      every i in later..before.size { rules.is_marked(values, before, position, i, before[i]) }
    }

    if carried.is_empty() { break }

    row = @row_at(later)
    revised = row.with_carried(carried, origin)
    prove identical(row, before[later])
    prove every name: Text {
      (carried.has(name) and not row.changes(name, origin))
        == (values.has(name) and rules.is_steady(before, position, later, name))
    }

    prove rules.is_carried(values, before, position, later, revised)
    prove rules.is_marked(values, before, position, later, revised)

    spec arriving = carried
    carried.retain((name, _) => not row.changes(name, origin))
    prove every name: Text {
      carried.get(name) == if row.changes(name, origin) { none } else { arriving.get(name) }
    }

    proof lemmas.unbroken_rows_never_overlap(before)
    prove every done in altered { done.valid_from < row.valid_from }
    if revised != row {
      @revise(later, revised)
      altered.push(revised)
    }

    prove rules.is_carried(values, before, position, later, @row_at(later))
    prove rules.is_marked(values, before, position, later, @row_at(later))
  }

  altered
}

fn History.revise(edit self, position: Size, take revised: Row) {
  require position < @order.size and revised.has_place_of(@row_at(position))
  claim @facts() == (old self).facts()
  claim lemmas.is_revised(position, old revised, (old self).rows(), @rows())

  @versions.at(@order[position]) = revised
}

// Ends a version where `later_part` begins, and moves the facts from that day onward.
fn History.cut(edit self, position: Size, later_part: Row) -> List<Reassignment> {
  require position < @order.size and @row_at(position).covers(later_part.valid_from)
  require @row_at(position).valid_from < later_part.valid_from
  require @row_at(position).valid_to == later_part.valid_to
  proved require every i in 0..@order.size { @row_at(i).key != later_part.key }
  claim lemmas.is_cut(position, later_part, (old self).rows(), @rows())
  claim rules.reports_facts(result, (old self).facts(), @facts())

  earlier = @order[position]
  moving = @facts_from(later_part.valid_from, earlier)
  later = @versions.add(later_part)
  @versions.at(earlier).valid_to = later_part.valid_from
  @order.insert(position + 1, later)
  spec after = @order.map(id => @versions.at(id))
  prove every i in 0..position { identical(after[i], (old self).rows()[i]) }
  prove every i in position + 1..old @order.size { identical(after[i + 1], (old self).rows()[i]) }
  prove lemmas.is_cut(position, later_part, (old self).rows(), after)
  proof lemmas.cut_stays_unbroken(position, later_part, (old self).rows(), after)

  @links.move_all(moving, later, @versions, @events)
  prove every id: Id<Event> {
    if @events.get(id) is some(event) {
      @links.groups.owner_of(id) is some(owner)
        and @versions.get(owner) is some(row)
        and row.covers(event.date)
    }
  } by {
    cases moving.has(id)
    cases (old @links).groups.owner_of(id) == earlier
  }

  from = @versions.at(earlier).key
  moves = moving.map(id => Reassignment { fact: @events.at(id).id, from, to: later_part.key })
  proof moves_are_reported(old self, self, moving, from, later_part.key, moves)
  moves
}

// Returns a version's facts that are dated on or after `date`.
fn History.facts_from(self, date: Date, version: Id<Row>) -> List<Id<Event>> {
  claim result.all_distinct(id => id)
  claim every id: Id<Event> {
    result.has(id) == (@links.groups.owner_of(id) == version and @events.at(id).date >= date)
  }

  @links.groups.members_of(version).filter(id => @events.at(id).date >= date)
}
