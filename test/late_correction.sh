#!/bin/sh
# The first example in README.md runs as it says, and prints just what it shows.
set -e
. test/support/project.sh

readme_block "Making a late correction" stet > src/main.stet
stet run > printed.txt
readme_block "Making a late correction" text | diff - printed.txt
test -s printed.txt
