   0.000  w1           sends m1: ready
   0.000  coordinator  gets m1
   0.000  coordinator  saves job 1: assigned to w1 as attempt 1
   0.000  coordinator  sends m2: w1, convert job 1 attempt 1
   0.000  w1           gets m2
   0.000  w1           starts converting job 1 attempt 1
   0.000  coordinator  saves job 1: cancelled after attempt 1
   1.000  w1           sends m3: job 1 attempt 1 is under way
   1.000  coordinator  gets m3
   1.000  coordinator  sends m4: w1, stop job 1 attempt 1
   1.000  w1           gets m4
   1.000  w1           stops converting job 1 attempt 1
   1.000  w1           sends m5: ready
   1.000  coordinator  gets m5
   1.000  coordinator  saves job 2: assigned to w1 as attempt 1
   1.000  coordinator  sends m6: w1, convert job 2 attempt 1
job 1: cancelled after attempt 1
job 2: assigned to w1 as attempt 1
jobs      0 published, 0 given up, 1 cancelled, 1 unfinished
attempts  2 assigned, 0 timed out
beats     1 sent, 0 renewed, 0 overran, 1 stopped
receipts  0 for repeated reports
refusals  none
messages  6 sent, 0 lost, 0 repeated
crashes   0 of the coordinator, 0 of workers
every rule held for 1s
