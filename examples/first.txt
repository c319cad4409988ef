router hub
publisher paper takes 30ms
link hub paper 5ms
advertise paper /news
item paper /news/today Rain

reader ann at hub
reader bo at hub
ask ann /news/today
ask bo /news/today at 10ms
ask bo /sport
