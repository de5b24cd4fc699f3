#!/bin/sh
# A warehouse that bans splitting as README.md says can still build a loader, but not one that splits.
set -e
. test/support/project.sh

mkdir -p src/backfill tools
echo >> package.stet
sed -n '/^    limits/,/^$/s/^    //p' "$package/README.md" >> package.stet

# Writes a loader to the file $1, which calls $2 with a change and $3 with an extract.
write_loader() {
  cat > "$1" <<END
import time { Date }
import warehouse/splitter { Change, Dimension, Record, SurrogateKey }

fn main() {
  var customers = Dimension.load([], next_key: SurrogateKey(1))
  date = Date { year: 2026, month: 1, day: 1 }
  _ = customers.add_member("ann", date, Map())
  change = Change { natural_key: "ann", date, values: Map.of_pairs([("region", "West")]) }
  _ = customers.${2:-apply}(change)
  _ = customers.${3:-apply_extract}([Record { natural_key: "ann", date, values: change.values }])
}
END
}

# Writes a loader to the file $1 that puts a version in front of a closed one, for an early sale.
write_early_sale() {
  cat > "$1" <<END
import time { Date }
import warehouse/splitter { Dimension, Fact, FactId, Record, SurrogateKey }

fn cy(day: Int, region: Text) -> Record {
  date = Date.of(2026, 8, day) else panic("no such day")
  Record { natural_key: "cy", date, values: Map.of_pairs([("region", region)]) }
}

fn main() {
  var customers = Dimension.load([], next_key: SurrogateKey(1))
  _ = customers.apply_extract([cy(1, "North"), cy(2, "South")])
  early = Date { year: 2026, month: 7, day: 20 }
  front = customers.start_earlier("cy", early).new_rows[0]
  customers.add_fact(Fact { id: FactId(1), date: early, key: front.key })
}
END
}

expect_to_run() {
  stet build "$1" -o tmp/loader
  tmp/loader
}

# The program $1 isn't built, and is refused with the words $2.
expect_refusal() {
  if stet build "$1" -o tmp/loader > refusal.txt 2>&1; then
    echo "$1 splits, and was built despite the ban" >&2
    exit 1
  fi
  grep "$2" refusal.txt
}

# The program $1 builds until it splits in either way. Then it's refused with the method's name,
# between the words $2 and $3.
expect_ban() {
  write_loader "$1"
  expect_to_run "$1"

  write_loader "$1" apply_splitting_closed
  expect_refusal "$1" "$2apply_splitting_closed$3"
  write_loader "$1" apply apply_extract_splitting_closed
  expect_refusal "$1" "$2apply_extract_splitting_closed$3"
  write_loader "$1"
}

# Stet builds a main from any file, inside src/ or not.
for program in src/main.stet src/backfill/main.stet src/repair.stet tools/repair.stet; do
  expect_ban $program "" ", which nobody may use"
done

cp package.stet banning.txt

# They're marked opt-outs, so a warehouse that bans all of those needn't name them.
sed 's/nobody may use .*/nobody may use other opt-outs/' banning.txt | uniq > no_opt_outs.txt
cp no_opt_outs.txt package.stet
expect_ban src/main.stet "other opt-outs. refuses .*" ""

# One module can be allowed to split.
sed 's|nobody|only src/corrections|' banning.txt > one_module.txt
cp one_module.txt package.stet
write_loader src/corrections.stet apply_splitting_closed apply_extract_splitting_closed
expect_to_run src/corrections.stet
expect_ban src/main.stet "" ", which only src/corrections may use"

# No form of the ban stops an early sale, since that changes no closed version.
write_early_sale src/main.stet
for ban in banning.txt no_opt_outs.txt one_module.txt; do
  cp $ban package.stet
  expect_to_run src/main.stet
done
