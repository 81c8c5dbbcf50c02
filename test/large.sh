#!/bin/sh
# Runs the built program at sizes that the other tests don't reach.
set -eu

# Prints how many lines of the file out match.
count() { grep -c -- "$1" out || true; }

# Many jobs on many workers, with faults throughout. Every job ends, and no receipt is shared.
"$PROGRAM" run --jobs 200000 --workers 2000 --faults-for 1h > out
published=$(count '^job .*: published')
test $((published + $(count '^job .*: given up'))) = 200000
test "$(sed -n 's/^job .*, receipt //p' out | sort -u | wc -l)" -eq "$published"

# A long run replays from its script, event for event.
"$PROGRAM" run --jobs 5000 --faults-for 1h --trace > traced
"$PROGRAM" record --jobs 5000 --faults-for 1h | "$PROGRAM" replay - > replayed
cmp traced replayed

# Many short runs with heavy faults.
"$PROGRAM" check --runs 10000 --loss 30 --repeats 50 --delays 40 --stalls 30 --crashes 10 > out
grep -q '^every rule held for seeds 1 to 10000$' out

# The same with heartbeats, and a long run of those replays too.
"$PROGRAM" check --runs 5000 --loss 30 --repeats 50 --delays 40 --stalls 30 --crashes 10 \
  --max-time 2s > out
grep -q '^every rule held for seeds 1 to 5000$' out
"$PROGRAM" run --jobs 5000 --faults-for 1h --max-time 3s --trace > traced
"$PROGRAM" record --jobs 5000 --faults-for 1h --max-time 3s | "$PROGRAM" replay - > replayed
cmp traced replayed

# Heartbeats keep every slow conversion alive.
"$PROGRAM" check --stalls 100 --workers 10 --loss 0 --repeats 0 --delays 0 --crashes 0 \
  --faults-for 1h --max-time 6s > out
grep -q '^jobs      10000 published, 0 given up, 0 unfinished$' out
grep -q '^attempts  10000 assigned, 0 timed out$' out

# A long line of jobs is cancelled from its far end, apart from the last, which is then retried.
awk -v n=100000 'BEGIN {
  print "setup jobs " n " workers " n " timeout 1s attempts 2"
  for (i = 1; i <= n; i++) print "tick w" i "\ndeliver m" (2 * i - 1)
  print "wait 1s\ntick coordinator"
  for (i = n - 1; i >= 1; i--) print "cancel job " i
  print "tick w1\ndeliver m" (2 * n + 1)
}' | "$PROGRAM" replay - > out
grep -q '^job 100000: assigned to w1 as attempt 2$' out
grep -q '^jobs      0 published, 0 given up, 99999 cancelled, 1 unfinished$' out
