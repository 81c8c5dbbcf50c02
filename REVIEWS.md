# Reviews

## 2027-01-06, at 73ecc8b

One bug, which is about speed. I found no double publication, lost data or panic.

### Bug: 100,000 jobs take minutes if crashes are frequent

    pubqueue run --jobs 100000 --faults-for 1000h \
      --loss 30 --repeats 50 --delays 40 --stalls 30 --crashes 10

- **The right answer** comes in seconds. README.md says that runs with coordinator crashes
  throughout "are meant for up to 100,000 jobs, which take about 10s", and NOTES.md only excuses
  larger ones. These are the heavy faults that test/large.sh uses for short runs.
- **The program took 293s,** printing nothing until the end, and every rule held. 10,000 jobs took
  2.6s, 20,000 took 11s and 40,000 took 45s. With `--crashes 0`, all 100,000 took 1.3s, for nearly
  as many messages.
- With the default faults, `run --jobs 100000 --faults-for 1000h` took 12s. Adding `--crashes 10`
  made that 62s, `--stalls 100 --max-time 6s` made it 49s, and `--workers 1` made it 25s.

### For the owner to decide

Each of these follows from NOTES.md, so none is counted as a bug. In the scripts, `;` stands for a
new line.

1. **A cancellation and then a restart can take another job out of line.** Rule 14 says that
   cancelling never does, which is true of the step itself.

       setup jobs 2 workers 3 timeout 1s attempts 3
       tick w1; deliver m1; tick w2; deliver m3; wait 1s; tick coordinator; tick w2; deliver m5
       cancel job 1; crash coordinator; restart coordinator; tick w3; deliver m7

   Without the cancellation, w3 gets job 2. With it, w3 gets nothing, since w2 holds its timed-out
   attempt at job 2 again, for a whole new timeout. Is that delay acceptable?
2. **A cancellation can cost another job an attempt, even its last.**

       setup jobs 2 workers 2 timeout 1s attempts 1
       tick w1; repeat m1; deliver m2; cancel job 1; deliver m1; deliver m3; tick w2; deliver m4
       wait 1s; tick coordinator

   w1 is still converting job 1 when a late copy of its request gets it job 2, which it ignores.
   Job 2 is given up without ever being converted, though w2 is idle. Should such an attempt count?
3. **Not every report for a cancelled job is refused as `cancelled`,** though the ticket makes no
   exception. This is the open question in NOTES.md.

       setup jobs 1 workers 2 timeout 1s attempts 3
       tick w1; deliver m1; deliver m2; wait 1s; tick coordinator; tick w2; deliver m3
       cancel job 1; finish w1 7; deliver m5

   w1's first report is refused as `superseded`, and the totals count it that way.
4. **Without heartbeats, cancelling doesn't free a hung worker, and may not spare the next.**

       setup jobs 1 workers 1 timeout 1s attempts 1
       tick w1; deliver m1; cancel job 1; deliver m2; wait 1h; tick w1

   w1 starts on the file after its cancellation, and is never told to stop.

### What I tried

- 20,000 random scripts, against a model written in Python for this review. They mixed cancellations,
  heartbeats, exact deadlines, repeats and crashes on either side of a write. Every event, result
  and total matched. So did the 21 given cases.
- 1,500 mixes of options, with 100 seeds each, faults from 0 to 100% and timeouts from 1ms to 40s.
  None broke a rule or got stuck. For one seed of each, `record` piped into `replay` matched
  `run --trace`, and no node crashed after the faults stopped.
- The largest and smallest seeds and times, the end of the clock, job and worker numbers out of
  range, a million jobs, 100,000 workers, and README.md's 220ms timeout with heartbeats.
- Scripts that are empty, doubled, linked or piped, or have CR LF, tabs or a byte-order mark, and
  output to a full disk.

## 2027-01-06, a second look, at 03236b9

One small bug, at the edge of README.md's advice on timeouts. I found no double publication, lost
data or panic. The code hasn't changed since the review above, so its bug is still open.

### Bug: the 220ms timeout that README.md calls enough can time out a healthy worker

    pubqueue run --seed 2207 --jobs 2000 --workers 1 --attempts 1 \
      --timeout 220ms --max-time 6s --faults-for 0s

- **The right answer** is 2,000 jobs published and no timeout. The run has no faults, and README.md
  says that the timeout needs "220ms if nothing is lost or delayed".
- **The program gave up job 1887,** and stopped its worker. `--trace` shows the assignment at
  475.617, and both the timeout and the first heartbeat's arrival at 475.837.
- It's rare, which is how the review above missed it. I picked 14 of the first 2,499 seeds by when
  their nodes tick, and each gave up 11 to 23 of 500,000 jobs. With 221ms, the four that I ran again
  had no timeout. With the default workers and attempts it cost just a retry, in
  `run --seed 3 --jobs 100000 --timeout 220ms --max-time 6s --faults-for 0s`.

### For the owner to decide

1. **The totals can show more attempts timed out than were assigned.**
   `run --stalls 100 --crashes 10` prints `attempts  30 assigned, 36 timed out`, though only 29
   different attempts timed out. After a restart an attempt can time out again, and each time counts.
   With the default options, 6 of 500 seeds counted one more than once. The total does match the
   trace's lines, and neither the notes nor the given cases say which is meant. Should it count
   attempts, or timeouts?
2. **A recording that's cut short can replay as a pass,** as README.md warns.
   `pubqueue record | head -100 | pubqueue replay -` keeps 100 of 418 lines, says that every rule
   held, and exits with 0. Its totals show 7 unfinished jobs, but a caller that only reads the exit
   code can't tell. Should a replay notice that a recording has lost its end?

### What I tried

- 2,000 traces over 200 mixes of options, read by a script written for this review. Each message,
  conversion and downtime kept to README.md's times, and no fault began after `--faults-for`. For
  each mix, `check`'s totals were the sum of its ten runs'.
- 9,000 edits of 300 recordings: a step removed, doubled or swapped, a cancellation put in, or the
  text cut at any byte. Each exited with 0 or 2, and none broke a rule.
- Timeouts from 1us to 100,000h, in many spellings. Each that was accepted replayed from its
  recording just as it ran. Also repeated, misspelled and malformed options.
- Scripts with a NUL, a no-break space, Latin-1 or signed numbers, a folder as the script, closed
  input and output, and a trace piped into `replay`. A script whose lines end in CR alone is read as
  one line, so a comment on its setup line hides every step.
- Time and memory: 300,000 seeds in one `check` (18s, 14 MB), a million jobs on one worker (3s,
  589 MB), a million workers (6s), 1,000h of total loss or constant crashes (17s and 7s), and 100,000
  jobs on 10,000 workers (under 8s). Recording and replaying 100,000 jobs took 29s in all.
