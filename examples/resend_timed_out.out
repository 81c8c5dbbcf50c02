   0.000  w1           sends m1: ready
   0.000  network      repeats m1
   0.000  coordinator  gets m1
   0.000  coordinator  saves job 1: assigned to w1 as attempt 1
   0.000  coordinator  sends m2: w1, convert job 1 attempt 1
   0.000  network      loses m2
   0.999  network      repeats m1
   0.999  coordinator  gets m1
   0.999  coordinator  sends m3: w1, convert job 1 attempt 1
   0.999  network      loses m3
   1.000  network      repeats m1
   1.000  coordinator  gets m1
   1.000  coordinator  sends m4: w1, convert job 1 attempt 1
   1.000  network      loses m4
   1.000  coordinator  times out w1 on job 1 attempt 1
   1.000  network      repeats m1
   1.000  coordinator  gets m1
   1.000  coordinator  saves job 1: assigned to w1 as attempt 2
   1.000  coordinator  sends m5: w1, convert job 1 attempt 2
   1.000  network      loses m5
   2.000  coordinator  times out w1 on job 1 attempt 2
   2.000  coordinator  saves job 1: given up after attempt 2
   2.000  coordinator  gets m1
job 1: given up after attempt 2
jobs      0 published, 1 given up, 0 unfinished
attempts  2 assigned, 2 timed out
receipts  0 for repeated reports
refusals  none
messages  5 sent, 4 lost, 4 repeated
crashes   0 of the coordinator, 0 of workers
every rule held for 2s
