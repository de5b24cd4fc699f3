#!/bin/sh
# Memory follows the rows and facts that are held, however often the facts have moved.
set -e

work=$(mktemp -d)
trap 'rm -rf "$work"' EXIT
stet build test/support/memory.stet -o "$work/memory"

status=0
run() { "$work/memory" "$@" || status=1; }

run plain oldest_first 1 1460
run splitting oldest_first 1 1460
run splitting newest_first 1 1460

# Each way of moving facts, in each order that it accepts, for one product and for many.
for members in 1 100; do
  run plain oldest_first $members 146
  for order in oldest_first newest_first shuffled; do
    run splitting $order $members 146
    run extract $order $members 146
  done
done

exit $status
