# A superseded report keeps its answer after a cancellation and a restart. Only the latest is refused as cancelled.
setup jobs 1 workers 2 timeout 1s attempts 3
tick w1
deliver m1
deliver m2
wait 1s
tick coordinator
tick w2
deliver m3
deliver m4
finish w1 7
repeat m5
cancel job 1
crash coordinator
restart coordinator
deliver m5
finish w2 8
deliver m8
