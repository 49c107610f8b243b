#!/bin/sh
# The limits on time are for an optimized build, which a .stet script doesn't get.
set -eu

mkdir -p tmp
program=tmp/quick_trims
trap 'rm -f $program' EXIT
stet build bench/quick_trims.stet -o $program
$program
