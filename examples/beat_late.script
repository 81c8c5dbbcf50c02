# A late heartbeat renews from when it arrives. After a silence the worker times out, but may still publish.
setup jobs 1 workers 1 timeout 1s attempts 3 max-time 10s
tick w1
repeat m1
deliver m2
tick w1
wait 1500ms
deliver m3
wait 999ms
deliver m1
tick coordinator
wait 1ms
tick coordinator
tick w1
deliver m5
finish w1 4711
deliver m6
