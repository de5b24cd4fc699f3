#!/bin/sh
# The loader in README.md builds, and writes a version that moved back or went in front. It writes
# none for a sale that's covered.
set -e
. test/support/project.sh

{
  readme_block "An early sale" stet
  cat <<'END'

fn main() {
  var customers = Dimension.load([], next_key: splitter.SurrogateKey(3))
  _ = customers.add_member("bob", Date { year: 2026, month: 8, day: 1 }, Map())
  take_sale(edit customers, "bob", FactId(602), Date { year: 2026, month: 7, day: 20 })
  take_sale(edit customers, "bob", FactId(603), Date { year: 2026, month: 7, day: 25 })

  date = Date { year: 2026, month: 9, day: 1 }
  _ = customers.apply(splitter.Change { natural_key: "bob", date, values: Map.of_pairs([("region", "West")]) })
  take_sale(edit customers, "bob", FactId(604), Date { year: 2026, month: 7, day: 10 })
}
END
} > src/main.stet

stet build
tmp/main > written.txt
diff - written.txt <<END
update version 3, from 2026-07-20
save next key 4
insert sale 602 with key 3
save next key 4
insert sale 603 with key 3
insert version 5, from 2026-07-10
save next key 6
insert sale 604 with key 5
END
