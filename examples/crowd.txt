# Three hundred readers want the same story. The link that most of them depend on is cut.
router core east west
link core east 10ms
link core west 20ms
link east west 15ms

publisher paper takes 30ms
link paper core 5ms
advertise paper /news
item paper /news/today Rain, then sun

reader fans at east count 200
reader critics at west count 100
reader ann at west

cut core east until 2s

ask fans /news/today every 1ms
ask critics /news/today at 480ms
ask ann /newsletter
ask ann /news/today at 1s lifetime 60ms
