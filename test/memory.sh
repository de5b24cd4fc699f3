#!/bin/sh
# Memory follows the rows and facts that are held, however often the facts have moved.
set -e

work=$(mktemp -d)
trap 'rm -rf "$work"' EXIT
stet build bench/memory.stet -o "$work/memory"
"$work/memory" plain oldest_first
"$work/memory" splitting oldest_first
"$work/memory" splitting newest_first
