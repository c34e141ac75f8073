a - - [04/Jan/2027:09:00:00 +1100] "GET /news HTTP/1.1" 200 512 "-" "Mozilla/5.0"
a - - [04/Jan/2027:09:00:10 +1100] "GET /old/ HTTP/1.1" 301 512 "https://www.council.example/news" "Mozilla/5.0"
a - - [04/Jan/2027:09:00:10 +1100] "GET /old HTTP/1.1" 404 512 "https://www.council.example/news" "Mozilla/5.0"
a - - [04/Jan/2027:09:00:20 +1100] "GET /pool HTTP/1.1" 200 512 "https://www.council.example/old" "Mozilla/5.0"
