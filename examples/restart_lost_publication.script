# A publication that's lost in a crash uses up no receipt number, whatever earlier restarts had read.
setup jobs 3 workers 2 timeout 1s attempts 3
tick w1
deliver m1
deliver m2
tick w2
deliver m3
deliver m4
finish w1 11
finish w2 22
crash coordinator
restart coordinator
crash coordinator before write
repeat m5
restart coordinator
deliver m6
crash coordinator
restart coordinator
deliver m5
deliver m8
deliver m9
