#!/bin/sh
# Checks that a program can't get an arena whose id it never wrote.
set -eu

mkdir -p tmp
program=tmp/misuse.stet
trap 'rm -f $program' EXIT
status=0

# Checks a program that makes an arena with this expression.
check() {
  cat >$program <<END
import arena { Arena, Options }

fn main() {
  var north = Arena.new(Options { id: 0 })
  var south = $1
  Console.print("{south.has(north.store("Elm"))} {north.has(south.store("Ash"))}")
}
END
  stet check $program 2>&1
}

# The error has to be the named one, so that a typo here can't pass for a refusal.
is_refused() {
  if report=$(check "$1"); then
    echo "expected $1 not to compile"
    status=1
  elif ! echo "$report" | grep -q "error: $2:"; then
    echo "expected $1 to be refused as $2: $report"
    status=1
  fi
}

compiles() {
  if ! report=$(check "$1"); then
    echo "expected $1 to compile: $report"
    status=1
  fi
}

is_refused 'Arena.new()' arg-count
is_refused 'Arena()' arg-count

# A copy would have its original's id.
is_refused 'north' use-after-move

# Whichever of the other options are given, it's the id alone that decides.
for first in '' 'first_chunk_size: 64,'; do
  for second in '' 'recycle_after: 16,'; do
    for third in '' 'listed_changes: 4,'; do
      is_refused "Arena.new(Options { $first $second $third })" missing-field
      compiles "Arena.new(Options { $first $second $third id: 1 })"
    done
  done
done

exit $status
