   0.000  w1           sends m1: ready
   0.000  coordinator  gets m1
   0.000  coordinator  saves job 1: assigned to w1 as attempt 1
   0.000  coordinator  crashes
   0.000  coordinator  restarts
   1.000  coordinator  times out w1 on job 1 attempt 1
   1.000  w1           sends m2: ready
   1.000  coordinator  gets m2
   1.000  coordinator  saves job 1: assigned to w1 as attempt 2
   1.000  coordinator  sends m3: w1, convert job 1 attempt 2
   1.000  w1           gets m3
   1.000  w1           starts converting job 1 attempt 2
   1.000  w1           sends m4: job 1 attempt 2 made 4711
   1.000  network      repeats m4
   1.000  coordinator  gets m4
   1.000  coordinator  crashes
   1.000  coordinator  restarts
   1.000  network      repeats m4
   1.000  coordinator  gets m4
   1.000  coordinator  saves job 1: published 4711 from w1, attempt 2, receipt 1
   1.000  coordinator  crashes
   1.000  coordinator  restarts
   1.000  coordinator  gets m4
   1.000  coordinator  sends m5: w1, job 1 attempt 2 has receipt 1
job 1: published 4711 from w1, attempt 2, receipt 1
jobs      1 published, 0 given up, 0 unfinished
attempts  2 assigned, 1 timed out
receipts  1 for repeated reports
refusals  none
messages  5 sent, 0 lost, 2 repeated
crashes   3 of the coordinator, 0 of workers
every rule held for 1s
