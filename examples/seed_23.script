setup jobs 1 workers 1 timeout 1s attempts 5 max-time 2s
wait 79ms
tick w1
wait 6ms
tick coordinator
wait 3ms
repeat m1
wait 2ms
deliver m1
wait 2ms
deliver m3
wait 3ms
deliver m2
wait 89ms
finish w1 1779
wait 95ms
tick w1
wait 6ms
tick coordinator
wait 4ms
deliver m5
wait 184ms
deliver m4
wait 6ms
tick w1
wait 2ms
deliver m7
wait 1ms
deliver m9
wait 1ms
deliver m8
wait 2ms
tick coordinator
wait 3ms
deliver m10
wait 191ms
tick w1
wait 6ms
crash coordinator after write
wait 4ms
deliver m11
wait 190ms
tick w1
wait 2ms
lose m12
wait 4ms
tick coordinator
wait 194ms
crash w1
wait 6ms
tick coordinator
wait 194ms
wait 6ms
crash coordinator
wait 194ms
wait 3ms
deliver m6
wait 3ms
wait 194ms
wait 6ms
wait 194ms
wait 6ms
wait 194ms
wait 6ms
wait 194ms
wait 6ms
wait 194ms
wait 6ms
wait 182ms
restart w1
wait 12ms
tick w1
wait 2ms
deliver m13
wait 4ms
wait 98ms
restart coordinator
wait 96ms
tick w1
wait 6ms
tick coordinator
# every rule held for 2.885s
