   0.000  w1           sends m1: ready
   0.000  coordinator  gets m1
   0.000  coordinator  saves job 1: assigned to w1 as attempt 1
   0.000  coordinator  sends m2: w1, convert job 1 attempt 1
   0.000  w2           sends m3: ready
   0.000  coordinator  gets m3
   0.000  coordinator  saves job 2: assigned to w2 as attempt 1
   0.000  coordinator  sends m4: w2, convert job 2 attempt 1
   1.000  coordinator  times out w1 on job 1 attempt 1
   1.000  coordinator  times out w2 on job 2 attempt 1
   1.000  coordinator  saves job 1: cancelled after attempt 1
   1.000  w3           sends m5: ready
   1.000  coordinator  gets m5
   1.000  coordinator  saves job 2: assigned to w3 as attempt 2
   1.000  coordinator  sends m6: w3, convert job 2 attempt 2
   1.000  coordinator  saves job 2: cancelled after attempt 2
   1.000  w3           sends m7: ready
   1.000  coordinator  gets m7
   1.000  coordinator  saves job 3: assigned to w3 as attempt 1
   1.000  coordinator  sends m8: w3, convert job 3 attempt 1
job 1: cancelled after attempt 1
job 2: cancelled after attempt 2
job 3: assigned to w3 as attempt 1
jobs      0 published, 0 given up, 2 cancelled, 1 unfinished
attempts  4 assigned, 2 timed out
receipts  0 for repeated reports
refusals  none
messages  8 sent, 0 lost, 0 repeated
crashes   0 of the coordinator, 0 of workers
every rule held for 1s
