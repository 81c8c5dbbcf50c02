   0.000  w1           sends m1: ready
   0.000  coordinator  gets m1
   0.000  coordinator  saves job 1: assigned to w1 as attempt 1
   0.000  coordinator  sends m2: w1, convert job 1 attempt 1
   0.000  w1           gets m2
   0.000  w1           starts converting job 1 attempt 1
   0.900  w1           sends m3: job 1 attempt 1 is under way
   0.900  coordinator  gets m3
   0.900  coordinator  renews w1 on job 1 attempt 1
   1.800  w1           sends m4: job 1 attempt 1 is under way
   1.800  coordinator  gets m4
   1.800  coordinator  renews w1 on job 1 attempt 1
   2.000  w1           sends m5: job 1 attempt 1 is under way
   2.000  network      repeats m5
   2.000  coordinator  gets m5
   2.000  coordinator  renews w1 on job 1 attempt 1
   2.000  coordinator  times out w1 on job 1 attempt 1 (overran)
   2.000  coordinator  gets m5
   2.000  w2           sends m6: ready
   2.000  coordinator  gets m6
   2.000  coordinator  saves job 1: assigned to w2 as attempt 2
   2.000  coordinator  sends m7: w2, convert job 1 attempt 2
   2.000  w2           gets m7
   2.000  w2           starts converting job 1 attempt 2
   2.000  w1           sends m8: job 1 attempt 1 is under way
   2.000  coordinator  gets m8
   2.000  coordinator  sends m9: w1, stop job 1 attempt 1
   2.000  w1           gets m9
   2.000  w1           stops converting job 1 attempt 1
   2.000  w1           sends m10: ready
   2.000  w2           sends m11: job 1 attempt 2 made 22
   2.000  coordinator  gets m11
   2.000  coordinator  saves job 1: published 22 from w2, attempt 2, receipt 1
   2.000  coordinator  sends m12: w2, job 1 attempt 2 has receipt 1
job 1: published 22 from w2, attempt 2, receipt 1
jobs      1 published, 0 given up, 0 unfinished
attempts  2 assigned, 1 timed out
beats     4 sent, 3 renewed, 1 overran, 1 stopped
receipts  0 for repeated reports
refusals  none
messages  12 sent, 0 lost, 1 repeated
crashes   0 of the coordinator, 0 of workers
every rule held for 2s
