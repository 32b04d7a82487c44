#!/bin/sh
# Runs the built program, $PROGRAM, through many storms. It audits each run itself, and exits with
# 1 if a rule is broken, or 3 if it stalls.
set -eu

run() {
  "$PROGRAM" "$@" > out || { echo "failed with $*"; exit 1; }
  grep -qx 'Audit: both runs kept every rule.' out
}

for trigger in grant prepare vote commit abort election; do
  for replicas in 1 2 3 5; do
    for seed in $(seq 1 10); do
      run --seed "$seed" --fail-at "$trigger" --replicas "$replicas" --failures 12 --jobs 15 \
        --stock 10 --loss $((seed % 3 * 10)) --repeats $((seed % 2 * 30))
    done
  done
done

# A shard with two leaders mustn't drive the crews through thousands of doomed retries.
for seed in 957 $(seq 1 300); do
  run --seed "$seed" --crews 15 --jobs 6 --stock 5 --replicas 4 --hop 1us --repeats 100 \
    --failures 80
  grep -Eq '^transactions +[0-9]{1,3} ' out || { echo "a storm with seed $seed"; exit 1; }
done

# Here late copies of a lock and a prepare once put an aborted transaction on top of newer work.
run --seed 1633 --crews 10 --jobs 9 --materials 6 --hop 1us --replication 3ms --loss 40 \
  --repeats 100 --failures 20

# Here a large group once lost its leader, and never elected another.
run --replicas 31 --loss 45 --jobs 10

# With the default delays and no failures, leaning saves most of the time, and nothing aborts.
run --failures 0
grep -Eq '^Time saved: .* or [89][0-9]\.[0-9]%' out
grep -Eq '^  aborted with a leader +0 +0$' out
grep -Eq '^  aborted in a cascade +0 +0$' out
