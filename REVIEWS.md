# Reviews

## 2027-01-06, at 73ecc8b

One bug, which is about speed. I found no double publication, lost data or panic.

### Bug: 100,000 jobs take minutes if crashes are frequent

    pubqueue run --jobs 100000 --faults-for 1000h \
      --loss 30 --repeats 50 --delays 40 --stalls 30 --crashes 10

- **The right answer** comes in seconds. README.md says that runs with coordinator crashes
  throughout "are meant for up to 100,000 jobs, which take about 10s", and NOTES.md only excuses
  larger ones. These are the heavy faults that test/large.sh uses for short runs.
- **The program took 293s,** printing nothing until the end, and every rule held. 10,000 jobs took
  2.6s, 20,000 took 11s and 40,000 took 45s. With `--crashes 0`, all 100,000 took 1.3s, for nearly
  as many messages.
- With the default faults, `run --jobs 100000 --faults-for 1000h` took 12s. Adding `--crashes 10`
  made that 62s, `--stalls 100 --max-time 6s` made it 49s, and `--workers 1` made it 25s.

### For the owner to decide

Each of these follows from NOTES.md, so none is counted as a bug. In the scripts, `;` stands for a
new line.

1. **A cancellation and then a restart can take another job out of line.** Rule 14 says that
   cancelling never does, which is true of the step itself.

       setup jobs 2 workers 3 timeout 1s attempts 3
       tick w1; deliver m1; tick w2; deliver m3; wait 1s; tick coordinator; tick w2; deliver m5
       cancel job 1; crash coordinator; restart coordinator; tick w3; deliver m7

   Without the cancellation, w3 gets job 2. With it, w3 gets nothing, since w2 holds its timed-out
   attempt at job 2 again, for a whole new timeout. Is that delay acceptable?
2. **A cancellation can cost another job an attempt, even its last.**

       setup jobs 2 workers 2 timeout 1s attempts 1
       tick w1; repeat m1; deliver m2; cancel job 1; deliver m1; deliver m3; tick w2; deliver m4
       wait 1s; tick coordinator

   w1 is still converting job 1 when a late copy of its request gets it job 2, which it ignores.
   Job 2 is given up without ever being converted, though w2 is idle. Should such an attempt count?
3. **Not every report for a cancelled job is refused as `cancelled`,** though the ticket makes no
   exception. This is the open question in NOTES.md.

       setup jobs 1 workers 2 timeout 1s attempts 3
       tick w1; deliver m1; deliver m2; wait 1s; tick coordinator; tick w2; deliver m3
       cancel job 1; finish w1 7; deliver m5

   w1's first report is refused as `superseded`, and the totals count it that way.
4. **Without heartbeats, cancelling doesn't free a hung worker, and may not spare the next.**

       setup jobs 1 workers 1 timeout 1s attempts 1
       tick w1; deliver m1; cancel job 1; deliver m2; wait 1h; tick w1

   w1 starts on the file after its cancellation, and is never told to stop.

### What I tried

- 20,000 random scripts, against a model written in Python for this review. They mixed cancellations,
  heartbeats, exact deadlines, repeats and crashes on either side of a write. Every event, result
  and total matched. So did the 21 given cases.
- 1,500 mixes of options, with 100 seeds each, faults from 0 to 100% and timeouts from 1ms to 40s.
  None broke a rule or got stuck. For one seed of each, `record` piped into `replay` matched
  `run --trace`, and no node crashed after the faults stopped.
- The largest and smallest seeds and times, the end of the clock, job and worker numbers out of
  range, a million jobs, 100,000 workers, and README.md's 220ms timeout with heartbeats.
- Scripts that are empty, doubled, linked or piped, or have CR LF, tabs or a byte-order mark, and
  output to a full disk.
