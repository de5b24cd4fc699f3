#!/bin/sh
# Runs support/large_extracts.stet, optimized. A .stet script would get a development build, where
# idmap checks all its slots on each add, so that just loading so long a history takes many minutes.
set -e

work=$(mktemp -d)
trap 'rm -rf "$work"' EXIT
stet build test/support/large_extracts.stet -o "$work/extracts"
"$work/extracts"
