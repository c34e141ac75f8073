#!/bin/sh
# Runs the built program, $PROGRAM, on a million requests, and on the visits that cost it most.
set -eu

logger='function line(method, visitor, second, page, status, referrer) {
  printf "v%d - - [04/Jan/2027:%02d:%02d:%02d +1100] \"%s %s HTTP/1.1\" %d 512 \"%s\" \"Firefox\"\n",
    visitor, second / 3600, second / 60 % 60, second % 60, method, page, status,
    referrer == "" ? "-" : "https://council.example" referrer
}
function request(visitor, second, page, status, referrer) {
  line("GET", visitor, second, page, status, referrer)
}
function submit(visitor, second, referrer) { line("POST", visitor, second, "/submit", 200, referrer) }'

redirects_for() {
  requests=$1
  shift
  awk "$logger BEGIN { $requests }" | "$PROGRAM" --site council.example --csv "$@" > out
}

# Each of 200,000 visitors finds a calendar, while another tab downloads something else.
redirects_for 'for (v = 0; v < 200000; v++) {
  t = v % 80000; n = v % 1000
  request(v, t, "/rates", 200, "")
  request(v, t + 5, "/old/" n, 404, "")
  request(v, t + 10, "/bins", 200, "/old/" n)
  request(v, t + 15, "/rates.pdf", 200, "/rates")
  request(v, t + 20, "/new/" n ".pdf", 200, "/bins")
}'
[ "$(grep -c '^/old/\([0-9]*\),/new/\1\.pdf,200,200$' out)" = 1000 ]

# Three visitors each follow one chain of 20,000 pages, which begins with 50 dead links.
redirects_for 'for (v = 0; v < 3; v++) {
  for (n = 1; n <= 20000; n++) request(v, n, "/" n, n <= 50 ? 404 : 200, "/" (n - 1))
  request(v, 20003, "/end.pdf", 200, "/20000")
}'
[ "$(grep -c ',/end\.pdf,3,3$' out)" = 50 ]

# The same, with the dead links at the end of the chain, so that each has a long way in.
redirects_for 'for (v = 0; v < 3; v++) {
  for (n = 1; n <= 20000; n++) request(v, n, "/" n, n > 19950 ? 404 : 200, "/" (n - 1))
  request(v, 20003, "/end.pdf", 200, "/20000")
}'
[ "$(grep -c ',/end\.pdf,3,3$' out)" = 50 ]

# Three visitors each make 20,000 clicks in one second, which are logged backwards.
redirects_for 'for (v = 0; v < 3; v++) {
  request(v, 3, "/end.pdf", 200, "/20000")
  for (n = 20000; n >= 1; n--) request(v, 0, "/" n, n == 1 ? 404 : 200, "/" (n - 1))
}'
grep -qx '/1,/end\.pdf,3,3' out

# A script on a page of the trail posts 300,000 times in one second.
redirects_for 'for (v = 0; v < 3; v++) {
  request(v, 0, "/old", 404, "")
  for (n = 0; v == 0 && n < 300000; n++) submit(v, 5, "/old")
  request(v, 9, "/end.pdf", 200, "/old")
}'
grep -qx '/old,/end\.pdf,3,3' out

# Each of 200,000 visitors passes a newsletter and reads a page, while another tab shows a different one.
redirects_for 'for (v = 0; v < 200000; v++) {
  t = v % 80000; n = v % 1000
  request(v, t, "/old/" n, 404, "")
  request(v, t + 5, "/newsletter.pdf", 200, "/old/" n)
  request(v, t + 10, "/new/" n, 200, "/old/" n)
  submit(v, t + 15, "/new/" n)
  request(v, t + 20, "/new/rates", 200, "")
}' --answer '/new/*' --not-answer /newsletter.pdf --not-answer /submit
[ "$(grep -c '^/old/\([0-9]*\),/new/\1,200,200$' out)" = 1000 ]

# Three visitors each meet 50 dead links, and then send one page's feedback box 20,000 times.
redirects_for 'for (v = 0; v < 3; v++) {
  for (n = 1; n <= 50; n++) request(v, n, "/" n, 404, "/" (n - 1))
  request(v, 53, "/51", 200, "/50")
  for (n = 0; n < 20000; n++) submit(v, 60 + n, "/51")
}' --answer '*' --not-answer /submit
[ "$(grep -c ',/51,3,3$' out)" = 50 ]

# Each of 200,000 visitors has a session id in every address, and an older session in another tab.
redirects_for 'for (v = 0; v < 200000; v++) {
  t = v % 80000; n = v % 1000; id = "?sid=" v
  request(v, t, "/old/" n "?member=" v, 404, "")
  request(v, t + 5, "/pets" id, 200, "/old/" n "?member=" v)
  request(v, t + 10, "/rates.pdf", 200, "/pets?sid=older")
  request(v, t + 15, "/new/" n id, 200, "/pets" id)
  submit(v, t + 20, "/new/" n id)
}' --drop-parameter sid --drop-parameter member
[ "$(grep -c '^/old/\([0-9]*\),/new/\1,200,200$' out)" = 1000 ]

# Three visitors each meet 50 dead links, and then load one page with 20,000 different tokens.
redirects_for 'for (v = 0; v < 3; v++) {
  for (n = 1; n <= 51; n++) request(v, n, "/" n "?t=0", n <= 50 ? 404 : 200, "/" (n - 1) "?t=0")
  for (n = 1; n <= 20000; n++) request(v, 60 + n, "/51?t=" n, 200, "/51?t=" (n - 1))
  request(v, 20070, "/end.pdf?t=1", 200, "/51?t=20000")
}' --drop-parameter t
[ "$(grep -c ',/end\.pdf,3,3$' out)" = 50 ]

# Each of 200,000 visitors is sent on to a dead link with a doubled slash, and passes a page with a map.
# A hundred of the links are error pages, which every visitor reaches by another path.
redirects_for 'for (v = 0; v < 200000; v++) {
  t = v % 80000; n = v % 1000
  request(v, t, "/moved/" (n < 100 ? v : n), 302, "")
  request(v, t, "/old//" n, 404, "")
  request(v, t + 5, "/map", 200, "/old//" n)
  request(v, t + 6, "/zones.kml", 200, "/map")
  request(v, t + 20, "/new//" n ".pdf", 200, "/map")
}'
[ "$(grep -c '^/old/\([0-9]*\),/new/\1\.pdf,200,200$' out)" = 900 ]
[ "$(grep -c . out)" = 901 ]

# In one second, three visitors each meet 50 dead links and are redirected 20,000 times from two paths.
redirects_for 'for (v = 0; v < 3; v++) {
  for (n = 1; n <= 50; n++) request(v, 0, "/old/" n, 404, "/news")
  for (n = 0; n < 20000; n++) request(v, 0, "/moved/" n % 2 "?n=" n, 302, "/news")
  request(v, 9, "/end.pdf", 200, "/news")
}'
[ "$(grep -c ',/end\.pdf,3,3$' out)" = 50 ]

# A scanner tries 200,000 missing pages.
redirects_for 'for (n = 0; n < 200000; n++) request(0, n / 10, "/" n, 404, "/")'
[ "$(grep -c . out)" = 1 ]
