   0.000  w1           sends m1: ready
   0.000  coordinator  gets m1
   0.000  coordinator  saves job 1: assigned to w1 as attempt 1
   0.000  coordinator  sends m2: w1, convert job 1 attempt 1
   0.000  w1           gets m2
   0.000  w1           starts converting job 1 attempt 1
   0.900  coordinator  crashes
   0.900  w1           sends m3: job 1 attempt 1 is under way
   0.900  coordinator  is down, and misses m3
   1.000  coordinator  restarts
   1.900  w1           sends m4: job 1 attempt 1 is under way
   1.900  coordinator  gets m4
   1.900  coordinator  renews w1 on job 1 attempt 1
   2.500  coordinator  times out w1 on job 1 attempt 1 (overran)
   2.500  coordinator  saves job 1: given up after attempt 1
   2.500  coordinator  crashes
   2.500  coordinator  restarts
   2.500  w1           sends m5: job 1 attempt 1 is under way
   2.500  coordinator  gets m5
   2.500  coordinator  sends m6: w1, stop job 1 attempt 1
   2.500  w1           gets m6
   2.500  w1           stops converting job 1 attempt 1
   2.500  w1           sends m7: ready
job 1: given up after attempt 1
jobs      0 published, 1 given up, 0 unfinished
attempts  1 assigned, 1 timed out
beats     3 sent, 1 renewed, 1 overran, 1 stopped
receipts  0 for repeated reports
refusals  none
messages  7 sent, 1 lost, 0 repeated
crashes   2 of the coordinator, 0 of workers
every rule held for 2.5s
