#!/bin/sh
# A loader can hand its Dimension on, but can't go on using two of it, which would each give out the
# same keys.
set -e
. test/support/project.sh

# The loader keeps `customers` in a record, moves Ann there, and then moves Bob in $1.
write_loader() {
  cat > src/main.stet <<END
import time { Date }
import warehouse/splitter { Change, Dimension, SurrogateKey }

type Loader { customers: Dimension }

fn move_west(edit customers: Dimension, natural_key: Str) -> SurrogateKey {
  date = Date { year: 2026, month: 6, day: 1 }
  change = Change { natural_key, date, values: Map.of_pairs([("region", "West")]) }
  customers.apply(change).new_rows[0].key
}

fn main() {
  var customers = Dimension.load([], next_key: SurrogateKey(1))
  for name in ["ann", "bob"] {
    _ = customers.add_member(name, Date { year: 2026, month: 1, day: 1 }, Map())
  }

  var loader = Loader { customers }
  ann = move_west(edit loader.customers, "ann")
  bob = move_west(edit $1, "bob")
  Console.print("ann {ann}, bob {bob}")
}
END
}

write_loader loader.customers
stet build
test "$(tmp/main)" = "ann 3, bob 4"

write_loader customers
if stet build > refusal.txt 2>&1; then
  echo "a loader that copies its Dimension was built, and gave out these keys: $(tmp/main)" >&2
  exit 1
fi
grep "use-after-move" refusal.txt
