# A cancellation is lost in a crash before its write, and kept in one after it.
setup jobs 2 workers 1 timeout 1s attempts 3
tick w1
deliver m1
crash coordinator before write
cancel job 1
restart coordinator
tick w1
deliver m3
deliver m4
crash coordinator after write
cancel job 1
restart coordinator
finish w1 7
deliver m5
deliver m6
deliver m7
