#!/bin/sh
# A warehouse that bans splitting as README.md says can still build a loader, but not one that splits.
set -e

package=$PWD
work=$(mktemp -d)
trap 'rm -rf "$work"' EXIT
cd "$work"
mkdir -p src/backfill tools

head -n 1 "$package/package.stet" > package.stet
echo >> package.stet
sed -n '/^    limits/,/^$/s/^    //p' "$package/README.md" >> package.stet

# Writes a loader to the file $1, which calls the method $2.
write_loader() {
  cat > "$1" <<END
import time { Date }
import warehouse/splitter { Change, Dimension, SurrogateKey }

fn main() {
  var customers = Dimension.load([], next_key: SurrogateKey(1))
  date = Date { year: 2026, month: 1, day: 1 }
  _ = customers.add_member("ann", date, Map())
  change = Change { natural_key: "ann", date, values: Map.of_pairs([("region", "West")]) }
  _ = customers.$2(change)
}
END
}

# The program $1 builds until it splits, and then it's refused with the words $2.
expect_ban() {
  write_loader "$1" apply
  stet build "$1" -o tmp/loader
  tmp/loader

  write_loader "$1" apply_splitting_closed
  if stet build "$1" -o tmp/loader > refusal.txt 2>&1; then
    echo "$1 splits, and was built despite the ban" >&2
    exit 1
  fi
  grep "$2" refusal.txt
  write_loader "$1" apply
}

write_loader src/main.stet apply
stet add "$package" warehouse/splitter

# Stet builds a main from any file, inside src/ or not.
for program in src/main.stet src/backfill/main.stet src/repair.stet tools/repair.stet; do
  expect_ban $program "apply_splitting_closed, which nobody may use"
done

cp package.stet banning.txt

# It's a marked opt-out, so a warehouse that bans all of those needn't name it.
sed 's/nobody may use .*/nobody may use other opt-outs/' banning.txt > package.stet
expect_ban src/main.stet "other opt-outs. refuses .*apply_splitting_closed"

# One module can be allowed to split.
sed 's|nobody|only src/corrections|' banning.txt > package.stet
write_loader src/corrections.stet apply_splitting_closed
stet build src/corrections.stet -o tmp/loader
tmp/loader
expect_ban src/main.stet "apply_splitting_closed, which only src/corrections may use"
