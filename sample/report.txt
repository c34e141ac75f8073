Found 7 hunts from 3 dead links.

== Proposed redirects (1) ==

/waste/bin-calendar.pdf -> /files/bin-calendar-2027.pdf
  4 hunts: 3 succeeded, 1 gave up
  3 visitors ended at /files/bin-calendar-2027.pdf
    Trail from 2027-01-04T09:00:00
       0s  /waste/bin-calendar.pdf (missing)
      11s  /search?q=bin+calendar (search)
      17s  ├─ /news/new-green-bins
      34s  /services/bins
      49s  /files/bin-calendar-2027.pdf (downloaded)
    Trail from 2027-01-04T09:05:40
       0s  /waste/bin-calendar.pdf (missing)
       7s  /services/bins
      31s  /files/bin-calendar-2027.pdf (downloaded)
    Trail from 2027-01-04T09:15:25
       0s  /waste/bin-calendar.pdf (missing)
       8s  back to /news/new-green-bins, then /services/bins
      16s  ├─ /services/hard-rubbish
      37s  /files/bin-calendar-2027.pdf (downloaded)

== Links whose visitors wanted different things (1) ==

/forms (no destination has a large enough share)
  2 hunts: 2 succeeded
  1 visitor ended at /files/verge-permit.pdf
    Trail from 2027-01-04T09:11:40
       0s  /forms (missing)
      14s  /search?q=verge+permit (search)
      22s  /files/verge-permit.pdf (downloaded)
  1 visitor ended at /services/pets/register
    Trail from 2027-01-04T09:02:00
       0s  /forms (missing)
       8s  /services/pets/register
     214s  POST /services/pets/register (form completed)

== Other dead links (1) ==

/leisure/pool-hours (no hunt succeeded)
  1 hunt: 1 gave up
