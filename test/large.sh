#!/bin/sh
# Runs the built program, $PROGRAM, on a long run, a crowded one and a wide one.
set -eu

run() {
  "$PROGRAM" "$@" > out
  grep -qx 'Audit: both runs kept every rule.' out
}

run --jobs 5000 --failures 200
run --crews 1000 --jobs 2
run --crews 1000 --jobs 5 --materials 1000 --shards 20

# Here 2,000 transactions wait in one line. Finding their chains once took minutes.
timeout 60 "$PROGRAM" --crews 2000 --jobs 1 --hop 1us --failures 0 > out
grep -qx 'Audit: both runs kept every rule.' out
