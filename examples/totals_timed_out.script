# Each attempt times out twice, with a restart between, and the totals count it once.
setup jobs 1 workers 2 timeout 1s attempts 2
tick w1
deliver m1
wait 1s
tick coordinator
crash coordinator
restart coordinator
wait 1s
tick coordinator
tick w2
deliver m3
wait 1s
crash coordinator before write
tick coordinator
restart coordinator
wait 1s
tick coordinator
