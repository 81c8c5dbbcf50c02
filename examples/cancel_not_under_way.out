   0.000  coordinator  can't cancel job 1: it isn't under way
   0.000  w1           sends m1: ready
   0.000  coordinator  gets m1
   0.000  coordinator  saves job 1: assigned to w1 as attempt 1
   0.000  coordinator  sends m2: w1, convert job 1 attempt 1
   0.000  w1           gets m2
   0.000  w1           starts converting job 1 attempt 1
   0.000  w2           sends m3: ready
   0.000  coordinator  gets m3
   0.000  coordinator  saves job 2: assigned to w2 as attempt 1
   0.000  coordinator  sends m4: w2, convert job 2 attempt 1
   0.000  w2           gets m4
   0.000  w2           starts converting job 2 attempt 1
   0.000  w3           sends m5: ready
   0.000  coordinator  gets m5
   0.000  coordinator  saves job 3: assigned to w3 as attempt 1
   0.000  coordinator  sends m6: w3, convert job 3 attempt 1
   0.000  w3           gets m6
   0.000  w3           starts converting job 3 attempt 1
   0.000  w1           sends m7: job 1 attempt 1 made 11
   0.000  coordinator  gets m7
   0.000  coordinator  saves job 1: published 11 from w1, attempt 1, receipt 1
   0.000  coordinator  sends m8: w1, job 1 attempt 1 has receipt 1
   0.000  coordinator  saves job 3: cancelled after attempt 1
   1.000  coordinator  times out w2 on job 2 attempt 1
   1.000  coordinator  saves job 2: given up after attempt 1
   1.000  coordinator  can't cancel job 1: it isn't under way
   1.000  coordinator  can't cancel job 2: it isn't under way
   1.000  coordinator  can't cancel job 3: it isn't under way
   1.000  coordinator  can't cancel job 4: it isn't under way
   1.000  w3           sends m9: job 3 attempt 1 made 33
   1.000  coordinator  gets m9
   1.000  coordinator  sends m10: w3, job 3 attempt 1 is refused (cancelled)
   1.000  w2           sends m11: job 2 attempt 1 made 22
   1.000  coordinator  gets m11
   1.000  coordinator  sends m12: w2, job 2 attempt 1 is refused (given up)
job 1: published 11 from w1, attempt 1, receipt 1
job 2: given up after attempt 1
job 3: cancelled after attempt 1
jobs      1 published, 1 given up, 1 cancelled, 1 unfinished
attempts  3 assigned, 1 timed out
receipts  0 for repeated reports
refusals  1 given up, 1 cancelled
messages  12 sent, 0 lost, 0 repeated
crashes   0 of the coordinator, 0 of workers
every rule held for 1s
