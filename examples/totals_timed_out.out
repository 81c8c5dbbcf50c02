   0.000  w1           sends m1: ready
   0.000  coordinator  gets m1
   0.000  coordinator  saves job 1: assigned to w1 as attempt 1
   0.000  coordinator  sends m2: w1, convert job 1 attempt 1
   1.000  coordinator  times out w1 on job 1 attempt 1
   1.000  coordinator  crashes
   1.000  coordinator  restarts
   2.000  coordinator  times out w1 on job 1 attempt 1
   2.000  w2           sends m3: ready
   2.000  coordinator  gets m3
   2.000  coordinator  saves job 1: assigned to w2 as attempt 2
   2.000  coordinator  sends m4: w2, convert job 1 attempt 2
   3.000  coordinator  times out w2 on job 1 attempt 2
   3.000  coordinator  crashes
   3.000  coordinator  restarts
   4.000  coordinator  times out w2 on job 1 attempt 2
   4.000  coordinator  saves job 1: given up after attempt 2
job 1: given up after attempt 2
jobs      0 published, 1 given up, 0 unfinished
attempts  2 assigned, 2 timed out
receipts  0 for repeated reports
refusals  none
messages  4 sent, 0 lost, 0 repeated
crashes   2 of the coordinator, 0 of workers
every rule held for 4s
