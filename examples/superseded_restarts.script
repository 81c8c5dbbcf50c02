# A superseded worker is refused though it reports first, and the winner's receipt outlives two restarts.
setup jobs 1 workers 2 timeout 1s attempts 3
tick w1
deliver m1
deliver m2
wait 1s
tick coordinator
tick w2
deliver m3
deliver m4
finish w1 4711
finish w2 4711
repeat m5
crash coordinator after write
repeat m6
restart coordinator
repeat m6
crash coordinator
restart coordinator
deliver m6
deliver m5
