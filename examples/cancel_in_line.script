# A job is cancelled while it's in line, and the one behind it is still retried.
setup jobs 3 workers 3 timeout 1s attempts 3
tick w1
deliver m1
tick w2
deliver m3
wait 1s
tick coordinator
cancel job 1
tick w3
deliver m5
cancel job 2
tick w3
deliver m7
