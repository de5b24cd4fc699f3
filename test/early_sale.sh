#!/bin/sh
# The loader in README.md builds, takes an early sale, and updates nothing for one that's covered.
set -e

package=$PWD
work=$(mktemp -d)
trap 'rm -rf "$work"' EXIT
cd "$work"
mkdir src
head -n 1 "$package/package.stet" > package.stet

{
  sed -n '/^## An early sale/,/^```$/p' "$package/README.md" | sed '1,/^```stet/d; $d'
  cat <<'END'

fn main() {
  var customers = Dimension.load([], next_key: splitter.SurrogateKey(3))
  _ = customers.add_member("bob", Date { year: 2026, month: 8, day: 1 }, Map())
  take_sale(edit customers, "bob", FactId(602), Date { year: 2026, month: 7, day: 20 })
  take_sale(edit customers, "bob", FactId(603), Date { year: 2026, month: 7, day: 25 })
}
END
} > src/main.stet

stet add "$package" warehouse/splitter
stet build
tmp/main > written.txt
diff - written.txt <<END
update version 3, from 2026-07-20
insert sale 602 with key 3
insert sale 603 with key 3
END
