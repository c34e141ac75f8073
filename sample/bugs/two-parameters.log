a - - [04/Jan/2027:09:00:00 +1100] "GET /old HTTP/1.1" 404 512 "-" "Mozilla/5.0"
a - - [04/Jan/2027:09:00:10 +1100] "GET /bins.pdf?sid=1&t=1 HTTP/1.1" 200 512 "https://www.council.example/old" "Mozilla/5.0"
b - - [04/Jan/2027:09:01:40 +1100] "GET /old HTTP/1.1" 404 512 "-" "Mozilla/5.0"
b - - [04/Jan/2027:09:01:50 +1100] "GET /bins.pdf?sid=2&t=2 HTTP/1.1" 200 512 "https://www.council.example/old" "Mozilla/5.0"
d - - [04/Jan/2027:09:02:30 +1100] "GET /bins.pdf?sid=9 HTTP/1.1" 404 512 "-" "Mozilla/5.0"
c - - [04/Jan/2027:09:03:20 +1100] "GET /old HTTP/1.1" 404 512 "-" "Mozilla/5.0"
c - - [04/Jan/2027:09:03:30 +1100] "GET /bins.pdf?sid=3&t=3 HTTP/1.1" 200 512 "https://www.council.example/old" "Mozilla/5.0"
