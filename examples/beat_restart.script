# A restart begins both times again. A crash waits through a renewal, and the last attempt is given up.
setup jobs 1 workers 1 timeout 1s attempts 1 max-time 1500ms
tick w1
deliver m1
deliver m2
wait 900ms
crash coordinator
tick w1
deliver m3
wait 100ms
restart coordinator
crash coordinator after write
wait 900ms
tick coordinator
tick w1
deliver m4
wait 599ms
tick coordinator
wait 1ms
tick coordinator
restart coordinator
tick w1
deliver m5
deliver m6
