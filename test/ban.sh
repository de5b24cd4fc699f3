#!/bin/sh
# A warehouse that bans splitting can still build a loader, but not one that splits.
set -e

package=$PWD
work=$(mktemp -d)
trap 'rm -rf "$work"' EXIT
cd "$work"
mkdir src

head -n 1 "$package/package.stet" > package.stet
cat >> package.stet <<'END'

limits src/main.stet
  nobody may use warehouse/splitter.Dimension.apply_splitting_closed
END

write_loader() {
  cat > src/main.stet <<END
import time { Date }
import warehouse/splitter { Change, Dimension, SurrogateKey }

fn main() {
  var customers = Dimension.load([], next_key: SurrogateKey(1))
  date = Date { year: 2026, month: 1, day: 1 }
  _ = customers.add_member("ann", date, Map())
  change = Change { natural_key: "ann", date, values: Map.of_pairs([("region", "West")]) }
  _ = customers.$1(change)
}
END
}

write_loader apply
stet add "$package" warehouse/splitter
stet build
tmp/main

write_loader apply_splitting_closed
if stet build > refusal.txt 2>&1; then
  echo "a loader that splits was built despite the ban" >&2
  exit 1
fi
grep "apply_splitting_closed, which nobody may use" refusal.txt
