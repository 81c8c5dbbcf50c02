   0.000  w1           sends m1: ready
   0.000  coordinator  gets m1
   0.000  coordinator  saves job 1: assigned to w1 as attempt 1
   0.000  coordinator  sends m2: w1, convert job 1 attempt 1
   0.000  w1           gets m2
   0.000  w1           starts converting job 1 attempt 1
   0.900  w1           sends m3: job 1 attempt 1 is under way
   0.900  coordinator  gets m3
   0.900  coordinator  renews w1 on job 1 attempt 1
   1.800  w2           sends m4: ready
   1.800  coordinator  gets m4
   1.800  w1           sends m5: job 1 attempt 1 is under way
   1.800  coordinator  gets m5
   1.800  coordinator  renews w1 on job 1 attempt 1
   2.799  w1           sends m6: job 1 attempt 1 made 4711
   2.799  coordinator  gets m6
   2.799  coordinator  saves job 1: published 4711 from w1, attempt 1, receipt 1
   2.799  coordinator  sends m7: w1, job 1 attempt 1 has receipt 1
   2.799  w1           gets m7
   2.799  w1           sends m8: ready
job 1: published 4711 from w1, attempt 1, receipt 1
jobs      1 published, 0 given up, 0 unfinished
attempts  1 assigned, 0 timed out
beats     2 sent, 2 renewed, 0 overran, 0 stopped
receipts  0 for repeated reports
refusals  none
messages  8 sent, 0 lost, 0 repeated
crashes   0 of the coordinator, 0 of workers
every rule held for 2.799s
