8d02 - - [04/Jan/2027:09:00:00 +1100] "GET /dog-form HTTP/1.1" 404 512 "-" "Mozilla/5.0"
8d02 - - [04/Jan/2027:09:00:09 +1100] "GET /pets/register?sid=a1 HTTP/1.1" 200 512 "https://www.council.example/dog-form" "Mozilla/5.0"
8d02 - - [04/Jan/2027:09:01:35 +1100] "POST /pets/register?sid=a1 HTTP/1.1" 303 512 "https://www.council.example/pets/register?sid=a1" "Mozilla/5.0"
c61f - - [04/Jan/2027:09:05:00 +1100] "GET /dog-form HTTP/1.1" 404 512 "-" "Mozilla/5.0"
c61f - - [04/Jan/2027:09:05:09 +1100] "GET /pets/register?sid=b2 HTTP/1.1" 200 512 "https://www.council.example/dog-form" "Mozilla/5.0"
c61f - - [04/Jan/2027:09:07:20 +1100] "POST /pets/register?sid=b2 HTTP/1.1" 303 512 "https://www.council.example/pets/register?sid=b2" "Mozilla/5.0"
47e9 - - [04/Jan/2027:09:10:00 +1100] "GET /dog-form HTTP/1.1" 404 512 "-" "Mozilla/5.0"
47e9 - - [04/Jan/2027:09:10:09 +1100] "GET /pets/register?sid=c3 HTTP/1.1" 200 512 "https://www.council.example/dog-form" "Mozilla/5.0"
47e9 - - [04/Jan/2027:09:11:58 +1100] "POST /pets/register?sid=c3 HTTP/1.1" 303 512 "https://www.council.example/pets/register?sid=c3" "Mozilla/5.0"
