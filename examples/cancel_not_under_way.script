# A job that hasn't started or has ended can't be cancelled, and nothing is written.
setup jobs 4 workers 3 timeout 1s attempts 1
cancel job 1
tick w1
deliver m1
deliver m2
tick w2
deliver m3
deliver m4
tick w3
deliver m5
deliver m6
finish w1 11
deliver m7
cancel job 3
wait 1s
tick coordinator
crash coordinator before write
cancel job 1
cancel job 2
cancel job 3
cancel job 4
finish w3 33
deliver m9
finish w2 22
deliver m11
