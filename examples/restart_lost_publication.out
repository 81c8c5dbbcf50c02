   0.000  w1           sends m1: ready
   0.000  coordinator  gets m1
   0.000  coordinator  saves job 1: assigned to w1 as attempt 1
   0.000  coordinator  sends m2: w1, convert job 1 attempt 1
   0.000  w1           gets m2
   0.000  w1           starts converting job 1 attempt 1
   0.000  w2           sends m3: ready
   0.000  coordinator  gets m3
   0.000  coordinator  saves job 2: assigned to w2 as attempt 1
   0.000  coordinator  sends m4: w2, convert job 2 attempt 1
   0.000  w2           gets m4
   0.000  w2           starts converting job 2 attempt 1
   0.000  w1           sends m5: job 1 attempt 1 made 11
   0.000  w2           sends m6: job 2 attempt 1 made 22
   0.000  coordinator  crashes
   0.000  coordinator  restarts
   0.000  network      repeats m5
   0.000  coordinator  gets m5
   0.000  coordinator  crashes
   0.000  coordinator  restarts
   0.000  coordinator  gets m6
   0.000  coordinator  saves job 2: published 22 from w2, attempt 1, receipt 1
   0.000  coordinator  sends m7: w2, job 2 attempt 1 has receipt 1
   0.000  coordinator  crashes
   0.000  coordinator  restarts
   0.000  coordinator  gets m5
   0.000  coordinator  saves job 1: published 11 from w1, attempt 1, receipt 2
   0.000  coordinator  sends m8: w1, job 1 attempt 1 has receipt 2
   0.000  w1           gets m8
   0.000  w1           sends m9: ready
   0.000  coordinator  gets m9
   0.000  coordinator  saves job 3: assigned to w1 as attempt 1
   0.000  coordinator  sends m10: w1, convert job 3 attempt 1
job 1: published 11 from w1, attempt 1, receipt 2
job 2: published 22 from w2, attempt 1, receipt 1
job 3: assigned to w1 as attempt 1
jobs      2 published, 0 given up, 1 unfinished
attempts  3 assigned, 0 timed out
receipts  0 for repeated reports
refusals  none
messages  10 sent, 0 lost, 1 repeated
crashes   3 of the coordinator, 0 of workers
every rule held for 0s
