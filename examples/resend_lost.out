   0.000  w1           sends m1: ready
   0.000  coordinator  gets m1
   0.000  coordinator  saves job 1: assigned to w1 as attempt 1
   0.000  coordinator  sends m2: w1, convert job 1 attempt 1
   0.000  network      loses m2
   0.200  w1           sends m3: ready
   0.200  coordinator  gets m3
   0.200  coordinator  sends m4: w1, convert job 1 attempt 1
   0.200  w1           gets m4
   0.200  w1           starts converting job 1 attempt 1
   0.500  w1           sends m5: job 1 attempt 1 made 4711
   0.500  coordinator  gets m5
   0.500  coordinator  saves job 1: published 4711 from w1, attempt 1, receipt 1
   0.500  coordinator  sends m6: w1, job 1 attempt 1 has receipt 1
   0.500  w1           gets m6
   0.500  w1           sends m7: ready
job 1: published 4711 from w1, attempt 1, receipt 1
jobs      1 published, 0 given up, 0 unfinished
attempts  1 assigned, 0 timed out
receipts  0 for repeated reports
refusals  none
messages  7 sent, 1 lost, 0 repeated
crashes   0 of the coordinator, 0 of workers
every rule held for 1s
