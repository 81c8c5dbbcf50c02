   0.000  w1           sends m1: ready
   0.000  coordinator  gets m1
   0.000  coordinator  saves job 1: assigned to w1 as attempt 1
   0.000  coordinator  sends m2: w1, convert job 1 attempt 1
   0.000  w2           sends m3: ready
   0.000  coordinator  gets m3
   0.000  coordinator  saves job 2: assigned to w2 as attempt 1
   0.000  coordinator  sends m4: w2, convert job 2 attempt 1
   1.000  coordinator  times out w1 on job 1 attempt 1
   1.000  coordinator  times out w2 on job 2 attempt 1
   1.000  w2           sends m5: ready
   1.000  coordinator  gets m5
   1.000  coordinator  saves job 1: assigned to w2 as attempt 2
   1.000  coordinator  sends m6: w2, convert job 1 attempt 2
   1.000  w2           gets m6
   1.000  w2           starts converting job 1 attempt 2
   1.000  w2           sends m7: job 1 attempt 2 made 11
   1.000  coordinator  gets m7
   1.000  coordinator  saves job 1: published 11 from w2, attempt 2, receipt 1
   1.000  coordinator  sends m8: w2, job 1 attempt 2 has receipt 1
   1.000  coordinator  crashes
   1.000  coordinator  restarts
   1.000  w3           sends m9: ready
   1.000  coordinator  gets m9
   1.000  w2           gets m8
   1.000  w2           sends m10: ready
   1.000  coordinator  gets m10
   1.000  coordinator  sends m11: w2, convert job 2 attempt 1
job 1: published 11 from w2, attempt 2, receipt 1
job 2: assigned to w2 as attempt 1
jobs      1 published, 0 given up, 1 unfinished
attempts  3 assigned, 2 timed out
receipts  0 for repeated reports
refusals  none
messages  11 sent, 0 lost, 0 repeated
crashes   1 of the coordinator, 0 of workers
every rule held for 1s
