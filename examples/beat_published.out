   0.000  w1           sends m1: ready
   0.000  coordinator  gets m1
   0.000  coordinator  saves job 1: assigned to w1 as attempt 1
   0.000  coordinator  sends m2: w1, convert job 1 attempt 1
   0.000  w1           gets m2
   0.000  w1           starts converting job 1 attempt 1
   0.000  w1           sends m3: job 1 attempt 1 made 11
   0.000  w1           crashes
   0.000  w1           restarts
   0.000  w1           sends m4: ready
   0.000  coordinator  gets m4
   0.000  coordinator  sends m5: w1, convert job 1 attempt 1
   0.000  w1           gets m5
   0.000  w1           starts converting job 1 attempt 1
   0.000  coordinator  gets m3
   0.000  coordinator  saves job 1: published 11 from w1, attempt 1, receipt 1
   0.000  coordinator  sends m6: w1, job 1 attempt 1 has receipt 1
   0.000  w1           gets m6
   0.000  w1           sends m7: job 1 attempt 1 is under way
   0.000  coordinator  gets m7
   0.000  coordinator  sends m8: w1, stop job 1 attempt 1
   0.000  network      repeats m8
   0.000  w1           gets m8
   0.000  w1           stops converting job 1 attempt 1
   0.000  w1           sends m9: ready
   0.000  coordinator  gets m9
   0.000  coordinator  saves job 2: assigned to w1 as attempt 1
   0.000  coordinator  sends m10: w1, convert job 2 attempt 1
   0.000  w1           gets m10
   0.000  w1           starts converting job 2 attempt 1
   0.000  w1           gets m8
   0.000  w1           sends m11: job 2 attempt 1 made 22
   0.000  coordinator  gets m11
   0.000  coordinator  saves job 2: published 22 from w1, attempt 1, receipt 2
   0.000  coordinator  sends m12: w1, job 2 attempt 1 has receipt 2
job 1: published 11 from w1, attempt 1, receipt 1
job 2: published 22 from w1, attempt 1, receipt 2
jobs      2 published, 0 given up, 0 unfinished
attempts  2 assigned, 0 timed out
beats     1 sent, 0 renewed, 0 overran, 1 stopped
receipts  0 for repeated reports
refusals  none
messages  12 sent, 0 lost, 1 repeated
crashes   0 of the coordinator, 1 of workers
every rule held for 0s
