# An attempt that was saved but never sent goes to its own worker alone, and with no write.
setup jobs 1 workers 2 timeout 1s attempts 3
crash coordinator after write
tick w1
deliver m1
wait 1s
restart coordinator
tick w2
deliver m2
crash coordinator before write
tick w1
deliver m3
deliver m4
finish w1 4711
repeat m5
restart coordinator
deliver m5
