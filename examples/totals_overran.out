   0.000  w1           sends m1: ready
   0.000  coordinator  gets m1
   0.000  coordinator  saves job 1: assigned to w1 as attempt 1
   0.000  coordinator  sends m2: w1, convert job 1 attempt 1
   0.000  w1           gets m2
   0.000  w1           starts converting job 1 attempt 1
   1.000  coordinator  times out w1 on job 1 attempt 1
   1.000  coordinator  crashes
   1.000  coordinator  restarts
   1.900  w1           sends m3: job 1 attempt 1 is under way
   1.900  coordinator  gets m3
   1.900  coordinator  renews w1 on job 1 attempt 1
   2.500  coordinator  times out w1 on job 1 attempt 1 (overran)
   2.500  coordinator  crashes
   2.500  coordinator  restarts
   3.400  w1           sends m4: job 1 attempt 1 is under way
   3.400  coordinator  gets m4
   3.400  coordinator  renews w1 on job 1 attempt 1
   4.000  coordinator  times out w1 on job 1 attempt 1 (overran)
   4.000  w1           sends m5: job 1 attempt 1 made 7
   4.000  coordinator  gets m5
   4.000  coordinator  saves job 1: published 7 from w1, attempt 1, receipt 1
   4.000  coordinator  sends m6: w1, job 1 attempt 1 has receipt 1
job 1: published 7 from w1, attempt 1, receipt 1
jobs      1 published, 0 given up, 0 unfinished
attempts  1 assigned, 1 timed out
beats     2 sent, 2 renewed, 1 overran, 0 stopped
receipts  0 for repeated reports
refusals  none
messages  6 sent, 0 lost, 0 repeated
crashes   2 of the coordinator, 0 of workers
every rule held for 4s
