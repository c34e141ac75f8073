5a1e - - [04/Jan/2027:09:00:00 +1100] "GET /pool-hours HTTP/1.1" 404 512 "-" "Mozilla/5.0"
5a1e - - [04/Jan/2027:09:00:06 +1100] "GET /search?q=pool HTTP/1.1" 200 512 "https://www.council.example/pool-hours" "Mozilla/5.0"
5a1e - - [04/Jan/2027:09:00:15 +1100] "GET /leisure/pool HTTP/1.1" 200 512 "https://www.council.example/search?q=pool" "Mozilla/5.0"
e7c4 - - [04/Jan/2027:09:05:00 +1100] "GET /pool-hours HTTP/1.1" 404 512 "-" "Mozilla/5.0"
e7c4 - - [04/Jan/2027:09:05:08 +1100] "GET /newsletter.pdf HTTP/1.1" 200 512 "https://www.council.example/pool-hours" "Mozilla/5.0"
e7c4 - - [04/Jan/2027:09:05:31 +1100] "GET /leisure/pool HTTP/1.1" 200 512 "https://www.council.example/pool-hours" "Mozilla/5.0"
30bd - - [04/Jan/2027:09:10:00 +1100] "GET /pool-hours HTTP/1.1" 404 512 "-" "Mozilla/5.0"
30bd - - [04/Jan/2027:09:10:05 +1100] "GET /search?q=swim HTTP/1.1" 200 512 "https://www.council.example/pool-hours" "Mozilla/5.0"
30bd - - [04/Jan/2027:09:10:09 +1100] "GET /leisure/gym HTTP/1.1" 200 512 "https://www.council.example/search?q=swim" "Mozilla/5.0"
30bd - - [04/Jan/2027:09:10:20 +1100] "GET /leisure/pool HTTP/1.1" 200 512 "https://www.council.example/search?q=swim" "Mozilla/5.0"
