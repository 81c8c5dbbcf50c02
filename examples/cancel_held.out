   0.000  w1           sends m1: ready
   0.000  coordinator  gets m1
   0.000  coordinator  saves job 1: assigned to w1 as attempt 1
   0.000  coordinator  sends m2: w1, convert job 1 attempt 1
   0.000  w1           gets m2
   0.000  w1           starts converting job 1 attempt 1
   0.000  coordinator  saves job 1: cancelled after attempt 1
   0.000  w1           sends m3: job 1 attempt 1 made 4711
   0.000  network      repeats m3
   0.000  coordinator  gets m3
   0.000  coordinator  sends m4: w1, job 1 attempt 1 is refused (cancelled)
   0.000  coordinator  gets m3
   0.000  coordinator  sends m5: w1, job 1 attempt 1 is refused (cancelled)
   0.000  w1           gets m4
   0.000  w1           sends m6: ready
   0.000  coordinator  gets m6
   0.000  coordinator  saves job 2: assigned to w1 as attempt 1
   0.000  coordinator  sends m7: w1, convert job 2 attempt 1
   0.000  w1           gets m7
   0.000  w1           starts converting job 2 attempt 1
   0.000  w1           sends m8: job 2 attempt 1 made 42
   0.000  coordinator  gets m8
   0.000  coordinator  saves job 2: published 42 from w1, attempt 1, receipt 1
   0.000  coordinator  sends m9: w1, job 2 attempt 1 has receipt 1
job 1: cancelled after attempt 1
job 2: published 42 from w1, attempt 1, receipt 1
jobs      1 published, 0 given up, 1 cancelled, 0 unfinished
attempts  2 assigned, 0 timed out
receipts  0 for repeated reports
refusals  2 cancelled
messages  9 sent, 0 lost, 1 repeated
crashes   0 of the coordinator, 0 of workers
every rule held for 0s
