   0.000  w1           sends m1: ready
   0.000  network      repeats m1
   0.000  coordinator  gets m1
   0.000  coordinator  saves job 1: assigned to w1 as attempt 1
   0.000  coordinator  sends m2: w1, convert job 1 attempt 1
   0.000  w1           gets m2
   0.000  w1           starts converting job 1 attempt 1
   0.000  w1           sends m3: job 1 attempt 1 is under way
   1.500  coordinator  gets m3
   1.500  coordinator  renews w1 on job 1 attempt 1
   2.499  coordinator  gets m1
   2.499  coordinator  sends m4: w1, convert job 1 attempt 1
   2.500  coordinator  times out w1 on job 1 attempt 1
   2.500  w1           sends m5: job 1 attempt 1 is under way
   2.500  coordinator  gets m5
   2.500  w1           sends m6: job 1 attempt 1 made 4711
   2.500  coordinator  gets m6
   2.500  coordinator  saves job 1: published 4711 from w1, attempt 1, receipt 1
   2.500  coordinator  sends m7: w1, job 1 attempt 1 has receipt 1
job 1: published 4711 from w1, attempt 1, receipt 1
jobs      1 published, 0 given up, 0 unfinished
attempts  1 assigned, 1 timed out
beats     2 sent, 1 renewed, 0 overran, 0 stopped
receipts  0 for repeated reports
refusals  none
messages  7 sent, 0 lost, 1 repeated
crashes   0 of the coordinator, 0 of workers
every rule held for 2.5s
