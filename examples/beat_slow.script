# A slow conversion outlasts its timeout, and the idle worker isn't given its job.
setup jobs 1 workers 2 timeout 1s attempts 3 max-time 5s
tick w1
deliver m1
deliver m2
wait 900ms
tick w1
deliver m3
wait 900ms
tick coordinator
tick w2
deliver m4
tick w1
deliver m5
wait 999ms
tick coordinator
finish w1 4711
deliver m6
deliver m7
