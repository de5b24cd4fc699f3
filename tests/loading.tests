import splitter { BadRows, Dimension, Row, SurrogateKey }
import time { Date }
import ./helpers { ann_rows, day, key, version }

fn load(rows: [Row]) -> Dimension { Dimension.load(rows, key(10)) }

test "rows load in any order, and come back by date" {
  bob = version("bob", 4, "02-01", none, "North", "basic")
  ann = ann_rows()
  dimension = load([ann[2], bob, ann[0], ann[1]])
  expect dimension.versions_of("ann") == ann
  expect dimension.versions_of("bob") == [bob]
  expect dimension.versions_of("cy").is_empty()
}

test "a dimension can be empty" { expect load([]).next_key == key(10) }

test "a gap is refused, even of one day" {
  rows = [
    version("ann", 1, "01-01", "03-31", "East", "basic"),
    version("ann", 2, "04-01", none, "West", "basic"),
  ]
  expect load(rows) fails :gap(key(1), key(2))
}

test "a gap late in a history names the versions on each side of it" {
  rows = ann_rows()[..2] + [version("ann", 3, "07-02", none, "West", "basic")]
  expect load(rows) fails :gap(key(2), key(3))
}

test "an overlap is refused" {
  earlier = each(
    version("ann", 1, "01-01", "04-02", "East", "basic"),
    version("ann", 1, "01-01", none, "East", "basic"),
    version("ann", 1, "04-01", "05-01", "East", "basic"),
  )
  expect load([earlier, version("ann", 2, "04-01", none, "West", "basic")]) fails :overlap(
    key(1),
    key(2),
  )
}

test "a version has to cover a day" {
  rows = [
    version("ann", 1, "04-01", each("04-01", "03-01"), "East", "basic"),
    version("ann", 2, "04-01", none, "West", "basic"),
  ]
  expect load(rows) fails :covers_no_days(key(1))
}

test "the last version has to be open" {
  expect load(ann_rows()[..2]) fails :no_open_version(key(2))
}

test "two versions can't share a key, even under different natural keys" {
  bob = version("bob", 2, "01-01", none, "North", "basic")
  expect load(ann_rows() + [bob]) fails :duplicate_key(key(2))
}

test "the next key has to be above every loaded key" {
  expect Dimension.load(ann_rows(), key(3)) fails :key_not_below_next(key(3))
  expect Dimension.load(ann_rows(), key(4)).next_key == key(4)
}

// Every version of two members that begins in January to March, and is open or ends by April.
fn small_versions() -> List<Row> {
  var rows = List<Row>()
  for natural_key in ["ann", "bob"] {
    for from in ["01-01", "02-01", "03-01"] {
      open = version(natural_key, 0, from, none, "East", "basic")
      rows.push(open)
      for to in ["01-01", "02-01", "03-01", "04-01"] {
        rows.push(Row { ..open, valid_to: day(to) })
      }
    }
  }

  rows
}

// A row is sound if it covers a day, and its member has one version on each day from its first on.
fn is_sound(row: Row, rows: [Row], days: [Date]) -> Bool {
  own = rows.filter(other => other.natural_key == row.natural_key)
  covers(row, row.valid_from)
    and days.all(date => date < row.valid_from or own.count(other => covers(other, date)) == 1)
}

// This isn't `Row.covers`, so that a slip there can't change what's expected too.
fn covers(row: Row, date: Date) -> Bool {
  row.valid_from <= date and (row.valid_to.map(end => date < end) else true)
}

// Returns true if the rows that a reason names have that fault.
fn has_fault(rows: [Row], reason: BadRows, days: [Date]) -> Bool {
  match reason {
    :covers_no_days(named) => not days.any(date => covers(row_of(rows, named), date))
    :overlap(a, b) => {
      earlier = row_of(rows, a)
      later = row_of(rows, b)
      a != b
        and earlier.natural_key == later.natural_key
        and days.any(date => covers(earlier, date) and covers(later, date))
    }
    :gap(a, b) => {
      earlier = row_of(rows, a)
      later = row_of(rows, b)
      own = rows.filter(row => row.natural_key == earlier.natural_key)
      own.has(later)
        and earlier.valid_to is some(end)
        and end < later.valid_from
        and not own.any(row => covers(row, end))
    }
    :no_open_version(named) => {
      last = row_of(rows, named)
      own = rows.filter(row => row.natural_key == last.natural_key)
      own.all(row => row.valid_to is not none and row.valid_from <= last.valid_from)
    }
    :duplicate_key(_) | :key_not_below_next(_) => false
  }
}

fn row_of(rows: [Row], wanted: SurrogateKey) -> Row {
  rows.first_where(row => row.key == wanted) else panic("no row has the key {wanted}")
}

test "any three versions load just if each member has one for every day from its first" {
  days = ["01-01", "02-01", "03-01", "04-01"].map(text => day(text))
  choices = small_versions()
  for a in choices {
    for b in choices {
      for c in choices {
        rows = [Row { ..a, key: key(1) }, Row { ..b, key: key(2) }, Row { ..c, key: key(3) }]
        if rows.all(row => is_sound(row, rows, days)) {
          dimension = load(rows)
          loaded = dimension.versions_of("ann") + dimension.versions_of("bob")
          expect loaded.sorted_by(row => row.key) == rows
        } else {
          expect load(rows) fails reason and has_fault(rows, reason, days)
        }
      }
    }
  }
}
