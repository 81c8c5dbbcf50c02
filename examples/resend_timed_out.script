# Asking doesn't put off the timeout, and nothing is sent again once a tick has timed it out.
setup jobs 1 workers 1 timeout 1s attempts 2
tick w1
repeat m1
lose m2
wait 999ms
repeat m1
lose m3
tick coordinator
wait 1ms
repeat m1
lose m4
tick coordinator
repeat m1
lose m5
wait 1s
tick coordinator
deliver m1
