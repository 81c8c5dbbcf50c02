   0.079  w1           sends m1: ready
   0.088  network      repeats m1
   0.088  coordinator  gets m1
   0.088  coordinator  saves job 1: assigned to w1 as attempt 1
   0.088  coordinator  sends m2: w1, convert job 1 attempt 1
   0.090  coordinator  gets m1
   0.090  coordinator  sends m3: w1, convert job 1 attempt 1
   0.092  w1           gets m3
   0.092  w1           starts converting job 1 attempt 1
   0.095  w1           gets m2
   0.184  w1           sends m4: job 1 attempt 1 made 1779
   0.279  w1           sends m5: job 1 attempt 1 made 1779
   0.289  coordinator  gets m5
   0.289  coordinator  saves job 1: published 1779 from w1, attempt 1, receipt 1
   0.289  coordinator  sends m6: w1, job 1 attempt 1 has receipt 1
   0.473  coordinator  gets m4
   0.473  coordinator  sends m7: w1, job 1 attempt 1 has receipt 1
   0.479  w1           sends m8: job 1 attempt 1 made 1779
   0.481  w1           gets m7
   0.481  w1           sends m9: ready
   0.482  coordinator  gets m9
   0.483  coordinator  gets m8
   0.483  coordinator  sends m10: w1, job 1 attempt 1 has receipt 1
   0.488  w1           gets m10
   0.679  w1           sends m11: ready
   0.689  coordinator  gets m11
   0.879  w1           sends m12: ready
   0.881  network      loses m12
   1.079  w1           crashes
   1.285  coordinator  crashes
   1.482  w1           is down, and misses m6
   2.667  w1           restarts
   2.679  w1           sends m13: ready
   2.681  coordinator  is down, and misses m13
   2.783  coordinator  restarts
   2.879  w1           sends m14: ready
job 1: published 1779 from w1, attempt 1, receipt 1
jobs      1 published, 0 given up, 0 unfinished
attempts  1 assigned, 0 timed out
beats     0 sent, 0 renewed, 0 overran, 0 stopped
receipts  2 for repeated reports
refusals  none
messages  14 sent, 3 lost, 1 repeated
crashes   1 of the coordinator, 1 of workers
every rule held for 2.885s
