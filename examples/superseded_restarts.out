   0.000  w1           sends m1: ready
   0.000  coordinator  gets m1
   0.000  coordinator  saves job 1: assigned to w1 as attempt 1
   0.000  coordinator  sends m2: w1, convert job 1 attempt 1
   0.000  w1           gets m2
   0.000  w1           starts converting job 1 attempt 1
   1.000  coordinator  times out w1 on job 1 attempt 1
   1.000  w2           sends m3: ready
   1.000  coordinator  gets m3
   1.000  coordinator  saves job 1: assigned to w2 as attempt 2
   1.000  coordinator  sends m4: w2, convert job 1 attempt 2
   1.000  w2           gets m4
   1.000  w2           starts converting job 1 attempt 2
   1.000  w1           sends m5: job 1 attempt 1 made 4711
   1.000  w2           sends m6: job 1 attempt 2 made 4711
   1.000  network      repeats m5
   1.000  coordinator  gets m5
   1.000  coordinator  sends m7: w1, job 1 attempt 1 is refused (superseded)
   1.000  network      repeats m6
   1.000  coordinator  gets m6
   1.000  coordinator  saves job 1: published 4711 from w2, attempt 2, receipt 1
   1.000  coordinator  crashes
   1.000  coordinator  restarts
   1.000  network      repeats m6
   1.000  coordinator  gets m6
   1.000  coordinator  sends m8: w2, job 1 attempt 2 has receipt 1
   1.000  coordinator  crashes
   1.000  coordinator  restarts
   1.000  coordinator  gets m6
   1.000  coordinator  sends m9: w2, job 1 attempt 2 has receipt 1
   1.000  coordinator  gets m5
   1.000  coordinator  sends m10: w1, job 1 attempt 1 is refused (superseded)
job 1: published 4711 from w2, attempt 2, receipt 1
jobs      1 published, 0 given up, 0 unfinished
attempts  2 assigned, 1 timed out
receipts  2 for repeated reports
refusals  2 superseded
messages  10 sent, 0 lost, 3 repeated
crashes   2 of the coordinator, 0 of workers
every rule held for 1s
