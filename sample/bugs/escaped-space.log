a - - [04/Jan/2027:09:00:00 +1100] "GET /old HTTP/1.1" 404 512 "-" "Mozilla/5.0"
a - - [04/Jan/2027:09:00:10 +1100] "GET /news%20letter.pdf HTTP/1.1" 200 512 "https://www.council.example/old" "Mozilla/5.0"
a - - [04/Jan/2027:09:00:20 +1100] "GET /bins.pdf HTTP/1.1" 200 512 "https://www.council.example/old" "Mozilla/5.0"
