# A cancelled job doesn't time out, and its heartbeat gets a stop.
setup jobs 2 workers 1 timeout 1s attempts 3 max-time 5s
tick w1
deliver m1
deliver m2
cancel job 1
wait 1s
tick coordinator
tick w1
deliver m3
deliver m4
deliver m5
