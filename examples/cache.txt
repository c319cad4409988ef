# Five hundred readers arrive over one second, and their router keeps a copy of the story.
router core east
link core east 10ms

publisher paper takes 30ms
link paper core 5ms
advertise paper /news
item paper /news/today Rain, then sun
fresh paper /news 10s

cache 100 east

reader fans at east count 500
ask fans /news/today every 2ms
