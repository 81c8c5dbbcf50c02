# A heartbeat for an old attempt doesn't renew the same worker's new one, and a stop doesn't cancel a report.
setup jobs 1 workers 1 timeout 1s attempts 3 max-time 5s
tick w1
repeat m1
deliver m2
tick w1
wait 1s
tick coordinator
finish w1 11
lose m4
deliver m1
deliver m5
wait 500ms
repeat m3
deliver m3
deliver m6
tick w1
lose m9
deliver m8
deliver m10
wait 500ms
tick coordinator
