# A cancelled job's report is refused each time, and its worker goes on to the next job.
setup jobs 2 workers 1 timeout 1s attempts 3
tick w1
deliver m1
deliver m2
cancel job 1
finish w1 4711
repeat m3
deliver m3
deliver m4
deliver m6
deliver m7
finish w1 42
deliver m8
