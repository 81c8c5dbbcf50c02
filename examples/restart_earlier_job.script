# After a publication and a restart, the freed worker holds its earlier job again, which was in line.
setup jobs 2 workers 3 timeout 1s attempts 3
tick w1
deliver m1
tick w2
deliver m3
wait 1s
tick coordinator
tick w2
deliver m5
deliver m6
finish w2 11
deliver m7
crash coordinator
restart coordinator
tick w3
deliver m9
deliver m8
deliver m10
