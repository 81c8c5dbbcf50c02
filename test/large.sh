#!/bin/sh
# Runs the built program at sizes that the other tests don't reach.
set -eu

# Prints how many lines of the file out match.
count() { grep -c -- "$1" out || true; }

# Many jobs on many workers, with faults throughout. Every job ends, and no receipt is shared.
"$PROGRAM" run --jobs 200000 --workers 2000 --faults-for 1h > out
published=$(count '^job .*: published')
test $((published + $(count '^job .*: given up'))) = 200000
test "$(sed -n 's/^job .*, receipt //p' out | sort -u | wc -l)" -eq "$published"

# A long run replays from its script, event for event.
"$PROGRAM" run --jobs 5000 --faults-for 1h --trace > traced
"$PROGRAM" record --jobs 5000 --faults-for 1h | "$PROGRAM" replay - > replayed
cmp traced replayed

# Many short runs with heavy faults.
"$PROGRAM" check --runs 10000 --loss 30 --repeats 50 --delays 40 --stalls 30 --crashes 10 > out
grep -q '^every rule held for seeds 1 to 10000$' out

# The same with heartbeats, and a long run of those replays too.
"$PROGRAM" check --runs 5000 --loss 30 --repeats 50 --delays 40 --stalls 30 --crashes 10 \
  --max-time 2s > out
grep -q '^every rule held for seeds 1 to 5000$' out
"$PROGRAM" run --jobs 5000 --faults-for 1h --max-time 3s --trace > traced
"$PROGRAM" record --jobs 5000 --faults-for 1h --max-time 3s | "$PROGRAM" replay - > replayed
cmp traced replayed

# Heartbeats keep every slow conversion alive.
"$PROGRAM" check --stalls 100 --workers 10 --loss 0 --repeats 0 --delays 0 --crashes 0 \
  --faults-for 1h --max-time 6s > out
grep -q '^jobs      10000 published, 0 given up, 0 unfinished$' out
grep -q '^attempts  10000 assigned, 0 timed out$' out
