# A lost assignment is sent again, and the job's only attempt publishes.
setup jobs 1 workers 1 timeout 1s attempts 1
tick w1
deliver m1
lose m2
wait 200ms
tick w1
deliver m3
deliver m4
wait 300ms
finish w1 4711
deliver m5
deliver m6
wait 500ms
tick coordinator
