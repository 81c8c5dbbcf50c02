# A slow worker is refused though it reports first, and the winner's receipt outlives a crash.
setup jobs 1 workers 2 timeout 1s attempts 3

# w1 gets attempt 1, and stalls.
tick w1
deliver m1
deliver m2
wait 1s
tick coordinator

# w2 gets attempt 2.
tick w2
deliver m3
deliver m4

# Both make the same good output, and w1's arrives first.
wait 200ms
finish w1 4711
finish w2 4711
deliver m5
deliver m6

# w2's receipt is lost, and the coordinator crashes.
lose m8
crash coordinator
wait 500ms
restart coordinator

# w2 reports again.
tick w2
deliver m9
deliver m10
