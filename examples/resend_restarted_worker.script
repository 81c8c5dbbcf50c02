# A worker that restarts converts its attempt again. The first report to arrive stands.
setup jobs 1 workers 1 timeout 1s attempts 3
tick w1
deliver m1
deliver m2
finish w1 4711
crash w1
restart w1
tick w1
deliver m4
deliver m5
finish w1 815
deliver m6
repeat m3
deliver m3
tick w1
deliver m10
