   0.000  w1           sends m1: ready
   0.000  network      repeats m1
   0.000  coordinator  gets m1
   0.000  coordinator  saves job 1: assigned to w1 as attempt 1
   0.000  coordinator  sends m2: w1, convert job 1 attempt 1
   0.000  w1           gets m2
   0.000  w1           starts converting job 1 attempt 1
   0.000  w1           sends m3: job 1 attempt 1 is under way
   1.000  coordinator  times out w1 on job 1 attempt 1
   1.000  w1           sends m4: job 1 attempt 1 made 11
   1.000  network      loses m4
   1.000  coordinator  gets m1
   1.000  coordinator  saves job 1: assigned to w1 as attempt 2
   1.000  coordinator  sends m5: w1, convert job 1 attempt 2
   1.000  w1           gets m5
   1.000  w1           starts converting job 1 attempt 2
   1.500  network      repeats m3
   1.500  coordinator  gets m3
   1.500  coordinator  sends m6: w1, stop job 1 attempt 1
   1.500  coordinator  gets m3
   1.500  coordinator  sends m7: w1, stop job 1 attempt 1
   1.500  w1           gets m6
   1.500  w1           sends m8: job 1 attempt 1 made 11
   1.500  w1           sends m9: job 1 attempt 2 is under way
   1.500  network      loses m9
   1.500  coordinator  gets m8
   1.500  coordinator  sends m10: w1, job 1 attempt 1 is refused (superseded)
   1.500  w1           gets m10
   2.000  coordinator  times out w1 on job 1 attempt 2
job 1: assigned to w1 as attempt 2
jobs      0 published, 0 given up, 1 unfinished
attempts  2 assigned, 2 timed out
beats     2 sent, 0 renewed, 0 overran, 0 stopped
receipts  0 for repeated reports
refusals  1 superseded
messages  10 sent, 2 lost, 2 repeated
crashes   0 of the coordinator, 0 of workers
every rule held for 2s
