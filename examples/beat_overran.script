# An attempt overruns. Its worker is only stopped once the job has gone to another.
setup jobs 1 workers 2 timeout 1s attempts 3 max-time 2s
tick w1
deliver m1
deliver m2
wait 900ms
tick w1
deliver m3
wait 900ms
tick w1
deliver m4
wait 199ms
tick coordinator
wait 1ms
tick w1
repeat m5
tick coordinator
deliver m5
tick w2
deliver m6
deliver m7
tick w1
deliver m8
deliver m9
finish w2 22
deliver m11
