   0.000  w1           sends m1: ready
   0.000  network      repeats m1
   0.000  coordinator  gets m1
   0.000  coordinator  saves job 1: assigned to w1 as attempt 1
   0.000  coordinator  sends m2: w1, convert job 1 attempt 1
   0.000  w1           gets m2
   0.000  w1           starts converting job 1 attempt 1
   0.000  network      repeats m1
   0.000  coordinator  gets m1
   0.000  coordinator  sends m3: w1, convert job 1 attempt 1
   0.000  network      repeats m3
   0.000  w1           gets m3
   0.000  w1           sends m4: job 1 attempt 1 made 4711
   0.000  w1           gets m3
   0.000  coordinator  gets m4
   0.000  coordinator  saves job 1: published 4711 from w1, attempt 1, receipt 1
   0.000  coordinator  sends m5: w1, job 1 attempt 1 has receipt 1
   0.000  coordinator  gets m1
   0.000  coordinator  saves job 2: assigned to w1 as attempt 1
   0.000  coordinator  sends m6: w1, convert job 2 attempt 1
job 1: published 4711 from w1, attempt 1, receipt 1
job 2: assigned to w1 as attempt 1
jobs      1 published, 0 given up, 1 unfinished
attempts  2 assigned, 0 timed out
receipts  0 for repeated reports
refusals  none
messages  6 sent, 0 lost, 3 repeated
crashes   0 of the coordinator, 0 of workers
every rule held for 0s
