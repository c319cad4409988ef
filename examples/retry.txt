router hub
publisher paper
link hub paper 5ms
advertise paper /news
item paper /news/today Rain

reader ann at hub
cut hub paper until 1s
ask ann /news/today retry 600ms
