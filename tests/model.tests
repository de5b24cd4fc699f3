// Compares a Dimension with a model that only keeps a log of the changes, and with a warehouse that
// only sees what the package returns.

import splitter { Change, Dimension, Fact, FactId, Outcome, Row, SurrogateKey }
import time { Date }
import ./helpers { DrawnValue, ann, ann_rows, change, day, first_of, key, loaded, values_of }

// There are few of each, so that steps often meet. Every date is the first of a month.
type Member = ann | bob
type Month = Int where 1 <= it <= 9
type StrayId = Int where -3 <= it <= -1

type Step =
  | change(Member, Month, region: DrawnValue, tier: DrawnValue, may_split: Bool)
  | sale(Member, Month)
  | stray_sale(StrayId, Month, row_number: u8)
  | add_bob(Month)
  | start_earlier(Member, Month)
  | reload

type Model {
  // The accepted changes, in the order they arrived. A start is logged as one with no values.
  log: List<Change>,
  // What's true of each member until a change says otherwise.
  first_values: Map<Text, Map<Text, Text>>,
}

// A version begins on each date that has a change.
fn Model.first_days(self, natural_key: Str) -> List<Date> {
  var days =
    @log.filter(entry => entry.natural_key == natural_key).map(entry => entry.date).sorted()
  days.dedup()
  days
}

// Returns the first day of the version that covers a date.
fn Model.first_day_on(self, natural_key: Str, date: Date) -> Date? {
  @first_days(natural_key).last_where(first_day => first_day <= date)
}

// Replays the changes as if each had arrived on time.
fn Model.attributes_on(self, natural_key: Str, date: Date) -> Map<Text, Text> {
  var attributes = copy @first_values[natural_key]
  for entry in @log.sorted_by(each_entry => each_entry.date) {
    if entry.natural_key != natural_key or entry.date > date { continue }
    for name, value in entry.values {
      if value is some(text) { attributes[name] = text } else { attributes.swap_remove(name) }
    }
  }

  attributes
}

fn Model.accepts(self, proposed: Change, may_split: Bool) -> Bool {
  days = @first_days(proposed.natural_key)
  earliest = (if may_split { days.first() } else { days.last() }) else return false
  proposed.date >= earliest and proposed.values.size > 0
}

// No change is ever given another date. A member that has only its start gets that moved, and any
// other gets one more.
fn Model.start_earlier(edit self, natural_key: Str, date: Date) {
  @first_values[natural_key] = @attributes_on(natural_key, @first_days(natural_key)[0])
  if @log.count(entry => entry.natural_key == natural_key) == 1 {
    @log.retain(entry => entry.natural_key != natural_key)
  }

  @log.push(Change { natural_key, date, values: Map() })
}

type Warehouse { rows: Map<SurrogateKey, Row>, facts: Map<FactId, Fact> = Map() }

fn Warehouse.write(edit self, outcome: Outcome, may_split: Bool) {
  expect outcome.rewritten.map(row => row.valid_from).is_sorted()
  for at, row in outcome.rewritten {
    expect at == 0 or @rows[row.key] != row
    expect may_split or @rows[row.key].valid_to is none
    expect @rows.put(row.key, row) is not none
  }

  for row in outcome.new_rows {
    expect row.key >= key(10) and @rows.put(row.key, row) is none
  }

  for reassignment in outcome.reassigned {
    expect @facts[reassignment.fact].key == reassignment.from
    @facts[reassignment.fact].key = reassignment.to
  }
}

fn Warehouse.agrees(self, model: Model, dimension: Dimension, natural_key: Str) {
  rows =
    @rows.values().filter(row => row.natural_key == natural_key).sorted_by(row => row.valid_from)
  days = model.first_days(natural_key)
  expect dimension.versions_of(natural_key) == rows
  expect rows.map(row => row.valid_from) == days
  for at, row in rows {
    expect row.valid_to == days.get(at + 1)
    expect row.attributes == model.attributes_on(natural_key, row.valid_from)
  }

  facts = @facts.values().filter(sale => @rows[sale.key].natural_key == natural_key)
  expect dimension.facts_of(natural_key) == facts
  for sale in facts {
    expect @rows[sale.key].valid_from == model.first_day_on(natural_key, sale.date)
  }
}

test "late changes give the history that timely ones would have" (steps: List<Step>) {
  var dimension = ann()
  var warehouse = Warehouse { rows: Map.of(ann_rows(), row => (row.key, row)) }
  var model = Model {
    log: [
      Change { natural_key: "ann", date: day("01-01"), values: Map() },
      change("ann", "04-01", "tier", "gold"),
      change("ann", "07-01", "region", "West"),
    ],
    first_values: Map.of_pairs([("ann", ann_rows()[0].attributes), ("bob", Map())]),
  }

  for number, step in steps {
    match step {
      :change(member, month, region, tier, may_split) => {
        next = Change {
          natural_key: member.name,
          date: first_of(month),
          values: values_of(region, tier),
        }

        outcome = attempt(edit dimension, next, may_split)
        expect (outcome is not none) == model.accepts(next, may_split)
        if outcome is some(accepted) {
          warehouse.write(accepted, may_split)
          model.log.push(next)
        }
      }
      :sale(member, month) => {
        date = first_of(month)
        found = dimension.key_on(member.name, date)
        expect (found is not none) == model.first_days(member.name).any(first => first <= date)
        sale = Fact { id: FactId(number), date, key: found else continue }
        dimension.add_fact(sale)
        warehouse.facts[sale.id] = sale
      }
      // This one's id may be taken, and it may point to any version of any member.
      :stray_sale(id, month, row_number) => {
        row = warehouse.rows.values()[row_number % warehouse.rows.size]
        sale = Fact { id: FactId(id), date: first_of(month), key: row.key }
        if warehouse.facts.has(sale.id) {
          expect dimension.add_fact(sale) fails :duplicate_id(sale.id)
        } else if model.first_day_on(row.natural_key, sale.date) != row.valid_from {
          expect dimension.add_fact(sale) fails :outside_version(sale.id, sale.key)
        } else {
          dimension.add_fact(sale)
          warehouse.facts[sale.id] = sale
        }
      }
      :add_bob(month) => if model.first_days("bob").is_empty() {
        first = dimension.add_member("bob", first_of(month), Map())
        warehouse.write(Outcome { new_rows: [first] }, may_split: false)
        model.log.push(Change { natural_key: "bob", date: first_of(month), values: Map() })
      }
      :start_earlier(member, month) => {
        date = first_of(month)
        days = model.first_days(member.name)
        if days.is_empty() {
          expect dimension.start_earlier(member.name, date) fails :unknown_natural_key
        } else if days[0] <= date {
          expect dimension.start_earlier(member.name, date) == Outcome {}
        } else {
          warehouse.write(dimension.start_earlier(member.name, date), may_split: false)
          model.start_earlier(member.name, date)
        }
      }
      :reload =>
        dimension = loaded(warehouse.rows.values(), dimension.next_key, warehouse.facts.values())
    }

    for member in Member.all { warehouse.agrees(model, dimension, member.name) }
  }
}

fn attempt(edit dimension: Dimension, next: Change, may_split: Bool) -> Outcome? {
  if may_split {
    dimension.apply_splitting_closed(next) catch _ { return none }
  } else {
    dimension.apply(next) catch _ { return none }
  }
}
