   0.000  w2           sends m1: ready
   0.000  network      repeats m1
   0.000  coordinator  gets m1
   0.000  coordinator  saves job 1: assigned to w2 as attempt 1
   0.000  coordinator  sends m2: w2, convert job 1 attempt 1
   0.500  w1           sends m3: ready
   0.500  network      repeats m3
   0.500  coordinator  gets m3
   0.500  coordinator  saves job 2: assigned to w1 as attempt 1
   0.500  coordinator  sends m4: w1, convert job 2 attempt 1
   1.000  coordinator  times out w2 on job 1 attempt 1
   1.500  coordinator  times out w1 on job 2 attempt 1
   1.500  network      repeats m3
   1.500  coordinator  gets m3
   1.500  coordinator  saves job 1: assigned to w1 as attempt 2
   1.500  coordinator  sends m5: w1, convert job 1 attempt 2
   1.500  coordinator  crashes
   1.500  coordinator  restarts
   1.500  coordinator  gets m3
   1.500  coordinator  sends m6: w1, convert job 1 attempt 2
   1.500  coordinator  gets m1
   1.500  coordinator  saves job 2: assigned to w2 as attempt 2
   1.500  coordinator  sends m7: w2, convert job 2 attempt 2
job 1: assigned to w1 as attempt 2
job 2: assigned to w2 as attempt 2
jobs      0 published, 0 given up, 2 unfinished
attempts  4 assigned, 2 timed out
receipts  0 for repeated reports
refusals  none
messages  7 sent, 0 lost, 3 repeated
crashes   1 of the coordinator, 0 of workers
every rule held for 1.5s
