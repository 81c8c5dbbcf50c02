# After a restart w1 holds only its latest attempt. Its earlier job is retried by w2.
setup jobs 2 workers 2 timeout 1s attempts 3
tick w2
repeat m1
wait 500ms
tick w1
repeat m3
wait 500ms
tick coordinator
wait 500ms
tick coordinator
repeat m3
crash coordinator
restart coordinator
deliver m3
deliver m1
