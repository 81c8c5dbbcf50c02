# An attempt times out, and after restarts overruns twice. It adds one to each total.
setup jobs 1 workers 1 timeout 1s attempts 2 max-time 1500ms
tick w1
deliver m1
deliver m2
wait 1s
tick coordinator
crash coordinator
restart coordinator
wait 900ms
tick w1
deliver m3
wait 600ms
tick coordinator
crash coordinator
restart coordinator
wait 900ms
tick w1
deliver m4
wait 600ms
tick coordinator
finish w1 7
deliver m5
