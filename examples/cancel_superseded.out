   0.000  w1           sends m1: ready
   0.000  coordinator  gets m1
   0.000  coordinator  saves job 1: assigned to w1 as attempt 1
   0.000  coordinator  sends m2: w1, convert job 1 attempt 1
   0.000  w1           gets m2
   0.000  w1           starts converting job 1 attempt 1
   1.000  coordinator  times out w1 on job 1 attempt 1
   1.000  w2           sends m3: ready
   1.000  coordinator  gets m3
   1.000  coordinator  saves job 1: assigned to w2 as attempt 2
   1.000  coordinator  sends m4: w2, convert job 1 attempt 2
   1.000  w2           gets m4
   1.000  w2           starts converting job 1 attempt 2
   1.000  w1           sends m5: job 1 attempt 1 made 7
   1.000  network      repeats m5
   1.000  coordinator  gets m5
   1.000  coordinator  sends m6: w1, job 1 attempt 1 is refused (superseded)
   1.000  coordinator  saves job 1: cancelled after attempt 2
   1.000  coordinator  crashes
   1.000  coordinator  restarts
   1.000  coordinator  gets m5
   1.000  coordinator  sends m7: w1, job 1 attempt 1 is refused (superseded)
   1.000  w2           sends m8: job 1 attempt 2 made 8
   1.000  coordinator  gets m8
   1.000  coordinator  sends m9: w2, job 1 attempt 2 is refused (cancelled)
job 1: cancelled after attempt 2
jobs      0 published, 0 given up, 1 cancelled, 0 unfinished
attempts  2 assigned, 1 timed out
receipts  0 for repeated reports
refusals  2 superseded, 1 cancelled
messages  9 sent, 0 lost, 1 repeated
crashes   1 of the coordinator, 0 of workers
every rule held for 1s
