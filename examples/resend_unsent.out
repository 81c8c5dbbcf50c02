   0.000  w1           sends m1: ready
   0.000  coordinator  gets m1
   0.000  coordinator  saves job 1: assigned to w1 as attempt 1
   0.000  coordinator  crashes
   1.000  coordinator  restarts
   1.000  w2           sends m2: ready
   1.000  coordinator  gets m2
   1.000  w1           sends m3: ready
   1.000  coordinator  gets m3
   1.000  coordinator  sends m4: w1, convert job 1 attempt 1
   1.000  w1           gets m4
   1.000  w1           starts converting job 1 attempt 1
   1.000  w1           sends m5: job 1 attempt 1 made 4711
   1.000  network      repeats m5
   1.000  coordinator  gets m5
   1.000  coordinator  crashes
   1.000  coordinator  restarts
   1.000  coordinator  gets m5
   1.000  coordinator  saves job 1: published 4711 from w1, attempt 1, receipt 1
   1.000  coordinator  sends m6: w1, job 1 attempt 1 has receipt 1
job 1: published 4711 from w1, attempt 1, receipt 1
jobs      1 published, 0 given up, 0 unfinished
attempts  1 assigned, 0 timed out
receipts  0 for repeated reports
refusals  none
messages  6 sent, 0 lost, 1 repeated
crashes   2 of the coordinator, 0 of workers
every rule held for 1s
