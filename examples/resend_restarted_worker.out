   0.000  w1           sends m1: ready
   0.000  coordinator  gets m1
   0.000  coordinator  saves job 1: assigned to w1 as attempt 1
   0.000  coordinator  sends m2: w1, convert job 1 attempt 1
   0.000  w1           gets m2
   0.000  w1           starts converting job 1 attempt 1
   0.000  w1           sends m3: job 1 attempt 1 made 4711
   0.000  w1           crashes
   0.000  w1           restarts
   0.000  w1           sends m4: ready
   0.000  coordinator  gets m4
   0.000  coordinator  sends m5: w1, convert job 1 attempt 1
   0.000  w1           gets m5
   0.000  w1           starts converting job 1 attempt 1
   0.000  w1           sends m6: job 1 attempt 1 made 815
   0.000  coordinator  gets m6
   0.000  coordinator  saves job 1: published 815 from w1, attempt 1, receipt 1
   0.000  coordinator  sends m7: w1, job 1 attempt 1 has receipt 1
   0.000  network      repeats m3
   0.000  coordinator  gets m3
   0.000  coordinator  sends m8: w1, job 1 attempt 1 is refused (different output)
   0.000  coordinator  gets m3
   0.000  coordinator  sends m9: w1, job 1 attempt 1 is refused (different output)
   0.000  w1           sends m10: job 1 attempt 1 made 815
   0.000  coordinator  gets m10
   0.000  coordinator  sends m11: w1, job 1 attempt 1 has receipt 1
job 1: published 815 from w1, attempt 1, receipt 1
jobs      1 published, 0 given up, 0 unfinished
attempts  1 assigned, 0 timed out
receipts  1 for repeated reports
refusals  2 different output
messages  11 sent, 0 lost, 1 repeated
crashes   0 of the coordinator, 1 of workers
every rule held for 0s
