#!/bin/sh
# The limits on time are for an optimized build. A .stet script in this folder would get a plain
# one, so the program is in tests/.
set -eu

mkdir -p tmp
program=tmp/quick_trims
trap 'rm -f $program' EXIT
stet build tests/quick_trims.stet -o $program
$program
