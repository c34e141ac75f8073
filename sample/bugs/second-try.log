a - - [04/Jan/2027:09:00:00 +1100] "GET /old HTTP/1.1" 404 512 "-" "Mozilla/5.0"
a - - [04/Jan/2027:09:00:20 +1100] "GET /pets HTTP/1.1" 200 512 "-" "Mozilla/5.0"
a - - [04/Jan/2027:09:00:30 +1100] "GET /old HTTP/1.1" 404 512 "https://www.council.example/pets" "Mozilla/5.0"
a - - [04/Jan/2027:09:00:40 +1100] "GET /dogs.pdf HTTP/1.1" 200 512 "https://www.council.example/pets" "Mozilla/5.0"
