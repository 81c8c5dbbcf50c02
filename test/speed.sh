#!/usr/bin/env bash
# Times long runs with crashes throughout. The limits leave room for a slow or busy machine.
set -eu

heavy='--loss 30 --repeats 50 --delays 40 --stalls 30 --crashes 10'

for faults in "$heavy" '--stalls 100 --max-time 6s'; do
  timeout 20 "$PROGRAM" run --jobs 100000 --faults-for 1000h $faults > out
  grep -q '^every rule held' out
done

# People keep seeds, so a run has to stay the same through thousands of restarts.
"$PROGRAM" check --runs 1 --jobs 40000 --faults-for 1000h $heavy > out
diff - out <<END
jobs      39108 published, 892 given up, 0 unfinished
attempts  68246 assigned, 37911 timed out
receipts  69132 for repeated reports
refusals  15475 superseded, 660 given up, 2604 different output
messages  847635 sent, 569316 lost, 296906 repeated
crashes   20938 of the coordinator, 68715 of workers
every rule held for seeds 1 to 1
END

# Prints the processor time that a check takes, in milliseconds.
time_check() {
  local TIMEFORMAT=%3U
  { time "$PROGRAM" check --faults-for 1000h "$@" > out; } 2> seconds || return
  echo $((10#$(tr -d '.,' < seconds)))
}

# Whatever the faults, a job costs about as much in a long run as in a short one. If a step's work
# grew with the run so far, the long run would take up to 20 times as long as the short ones.
for faults in '' "$heavy" '--crashes 0' '--crashes 30' '--workers 1' '--workers 30 --crashes 10' \
  '--stalls 100 --max-time 6s' '--timeout 50ms'; do
  short=$(time_check --runs 20 --jobs 1500 $faults)
  long=$(time_check --runs 1 --jobs 30000 $faults)
  echo "with '$faults', 20 short runs took ${short}ms and a long one took ${long}ms"
  test "$long" -le $((4 * short))
done
