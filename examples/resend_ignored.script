# A worker ignores a copy of what it has taken. Once its job is published, it gets the next.
setup jobs 2 workers 1 timeout 1s attempts 3
tick w1
repeat m1
deliver m2
repeat m1
repeat m3
finish w1 4711
deliver m3
deliver m4
deliver m1
