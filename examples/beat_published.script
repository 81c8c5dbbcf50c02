# A restarted worker is stopped, as its first output has been published. A copy of the stop leaves its next job alone.
setup jobs 2 workers 1 timeout 1s attempts 3 max-time 1s
tick w1
deliver m1
deliver m2
finish w1 11
crash w1
restart w1
tick w1
deliver m4
deliver m5
deliver m3
deliver m6
tick w1
deliver m7
repeat m8
deliver m9
deliver m10
deliver m8
finish w1 22
deliver m11
