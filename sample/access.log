9f2c - - [04/Jan/2027:09:00:00 +1100] "GET /waste/bin-calendar.pdf HTTP/1.1" 404 5120 "https://search.example/" "Mozilla/5.0"
9f2c - - [04/Jan/2027:09:00:00 +1100] "GET /assets/site.css HTTP/1.1" 200 5120 "https://www.council.example/waste/bin-calendar.pdf" "Mozilla/5.0"
9f2c - - [04/Jan/2027:09:00:11 +1100] "GET /search?q=bin+calendar HTTP/1.1" 200 5120 "https://www.council.example/waste/bin-calendar.pdf" "Mozilla/5.0"
9f2c - - [04/Jan/2027:09:00:17 +1100] "GET /news/new-green-bins HTTP/1.1" 200 5120 "https://www.council.example/search?q=bin+calendar" "Mozilla/5.0"
9f2c - - [04/Jan/2027:09:00:34 +1100] "GET /services/bins HTTP/1.1" 200 5120 "https://www.council.example/search?q=bin+calendar" "Mozilla/5.0"
9f2c - - [04/Jan/2027:09:00:49 +1100] "GET /files/bin-calendar-2027.pdf HTTP/1.1" 200 5120 "https://www.council.example/services/bins" "Mozilla/5.0"
b519 - - [04/Jan/2027:09:02:00 +1100] "GET /forms HTTP/1.1" 404 5120 "-" "Mozilla/5.0"
b519 - - [04/Jan/2027:09:02:08 +1100] "GET /services/pets/register HTTP/1.1" 200 5120 "https://www.council.example/forms" "Mozilla/5.0"
41d7 - - [04/Jan/2027:09:05:00 +1100] "GET /services/rates HTTP/1.1" 200 5120 "-" "Mozilla/5.0"
b519 - - [04/Jan/2027:09:05:34 +1100] "POST /services/pets/register HTTP/1.1" 303 5120 "https://www.council.example/services/pets/register" "Mozilla/5.0"
b519 - - [04/Jan/2027:09:05:34 +1100] "GET /thank-you HTTP/1.1" 200 5120 "https://www.council.example/services/pets/register" "Mozilla/5.0"
41d7 - - [04/Jan/2027:09:05:40 +1100] "GET /waste/bin-calendar.pdf?utm_source=newsletter HTTP/1.1" 404 5120 "-" "Mozilla/5.0"
41d7 - - [04/Jan/2027:09:05:47 +1100] "GET /services/bins HTTP/1.1" 200 5120 "https://www.council.example/waste/bin-calendar.pdf?utm_source=newsletter" "Mozilla/5.0"
41d7 - - [04/Jan/2027:09:05:55 +1100] "GET /files/rates-brochure.pdf HTTP/1.1" 200 5120 "https://www.council.example/services/rates" "Mozilla/5.0"
41d7 - - [04/Jan/2027:09:06:11 +1100] "GET /files/bin-calendar-2027.pdf HTTP/1.1" 200 5120 "https://www.council.example/services/bins" "Mozilla/5.0"
77ae - - [04/Jan/2027:09:07:00 +1100] "GET /waste/bin-calendar.pdf HTTP/1.1" 404 5120 "https://search.example/" "Mozilla/5.0"
77ae - - [04/Jan/2027:09:07:09 +1100] "GET /contact HTTP/1.1" 200 5120 "https://www.council.example/waste/bin-calendar.pdf" "Mozilla/5.0"
d3b0 - - [04/Jan/2027:09:10:10 +1100] "GET /leisure/pool-hours HTTP/1.1" 404 5120 "https://search.example/" "Mozilla/5.0"
02e6 - - [04/Jan/2027:09:11:40 +1100] "GET /forms HTTP/1.1" 404 5120 "https://search.example/" "Mozilla/5.0"
02e6 - - [04/Jan/2027:09:11:54 +1100] "GET /search?q=verge+permit HTTP/1.1" 200 5120 "https://www.council.example/forms" "Mozilla/5.0"
02e6 - - [04/Jan/2027:09:12:02 +1100] "GET /files/verge-permit.pdf HTTP/1.1" 200 5120 "https://www.council.example/search?q=verge+permit" "Mozilla/5.0"
c803 - - [04/Jan/2027:09:15:00 +1100] "GET /news/new-green-bins HTTP/1.1" 200 5120 "https://search.example/" "Mozilla/5.0"
c803 - - [04/Jan/2027:09:15:25 +1100] "GET /waste/bin-calendar.pdf HTTP/1.1" 404 5120 "https://www.council.example/news/new-green-bins" "Mozilla/5.0"
c803 - - [04/Jan/2027:09:15:33 +1100] "GET /services/bins HTTP/1.1" 200 5120 "https://www.council.example/news/new-green-bins" "Mozilla/5.0"
c803 - - [04/Jan/2027:09:15:41 +1100] "GET /services/hard-rubbish HTTP/1.1" 200 5120 "https://www.council.example/services/bins" "Mozilla/5.0"
c803 - - [04/Jan/2027:09:16:02 +1100] "GET /files/bin-calendar-2027.pdf HTTP/1.1" 200 5120 "https://www.council.example/services/bins" "Mozilla/5.0"
