   0.000  w1           sends m1: ready
   0.000  coordinator  gets m1
   0.000  coordinator  saves job 1: assigned to w1 as attempt 1
   0.000  coordinator  sends m2: w1, convert job 1 attempt 1
   0.000  coordinator  crashes
   0.000  coordinator  restarts
   0.000  w1           sends m3: ready
   0.000  coordinator  gets m3
   0.000  coordinator  sends m4: w1, convert job 1 attempt 1
   0.000  w1           gets m4
   0.000  w1           starts converting job 1 attempt 1
   0.000  coordinator  saves job 1: cancelled after attempt 1
   0.000  coordinator  crashes
   0.000  coordinator  restarts
   0.000  w1           sends m5: job 1 attempt 1 made 7
   0.000  coordinator  gets m5
   0.000  coordinator  sends m6: w1, job 1 attempt 1 is refused (cancelled)
   0.000  w1           gets m6
   0.000  w1           sends m7: ready
   0.000  coordinator  gets m7
   0.000  coordinator  saves job 2: assigned to w1 as attempt 1
   0.000  coordinator  sends m8: w1, convert job 2 attempt 1
job 1: cancelled after attempt 1
job 2: assigned to w1 as attempt 1
jobs      0 published, 0 given up, 1 cancelled, 1 unfinished
attempts  2 assigned, 0 timed out
receipts  0 for repeated reports
refusals  1 cancelled
messages  8 sent, 0 lost, 0 repeated
crashes   2 of the coordinator, 0 of workers
every rule held for 0s
