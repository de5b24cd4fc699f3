#!/bin/sh
# The nightly load in README.md builds, writes a night's outcome, and reports a refusal.
set -e
. test/support/project.sh

{
  echo 'import time { Date }'
  readme_block "A nightly load" stet
  cat <<'END'

fn ann(month: Int, region: Text) -> Record {
  date = Date.of(2026, month, 1) else panic("no such month")
  Record { natural_key: "ann", date, values: Map.of_pairs([("region", region)]) }
}

fn main() {
  valid_from = Date { year: 2026, month: 2, day: 1 }
  row = Row { key: SurrogateKey(1), natural_key: "ann", valid_from, attributes: Map() }
  sale = Fact { id: splitter.FactId(501), date: Date { ..valid_from, month: 9 }, key: row.key }
  load_night([row], [sale], SurrogateKey(2), [ann(6, "West"), ann(7, "West")])
  load_night([row], [sale], SurrogateKey(2), [ann(6, "West"), ann(1, "West")]) catch _ {}
}
END
} > src/main.stet

stet build
tmp/main > written.txt 2> logged.txt
diff - written.txt <<END
update version 1
insert version 2
point 501 at 2
save next key 3
END
grep "record 1: .*before the first day, 2026-02-01" logged.txt
