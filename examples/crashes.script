# The coordinator crashes at its writes, and neither reuses an attempt nor publishes twice.
setup jobs 1 workers 1 timeout 1s attempts 3

# Attempt 1 is saved, but never sent, since w1 doesn't ask again before it times out.
crash coordinator after write
tick w1
deliver m1
restart coordinator
wait 1s
tick coordinator

# So the next is attempt 2.
tick w1
deliver m2
deliver m3
finish w1 4711

# The first crash comes before the publication is saved, and the second before its receipt is sent.
crash coordinator before write
repeat m4
restart coordinator
crash coordinator after write
repeat m4
restart coordinator
deliver m4
