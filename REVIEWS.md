# Reviews

## 2027-01-08, of 88145f5

Tried on the built program:
- About 50 hand-made logs of tabs, forms, redirects, spellings and dropped parameters, with the gaps that
  README.md and NOTES.md name. The bugs below came from these.
- 4,000 random logs with `--drop-parameter`. None panicked, printed a dropped parameter, changed when
  shuffled or given an unused name, chained two redirects, or had a CSV that differed from its report.
- 200,000 corrupted lines, wrong options, and logs that were empty, cut short, compressed, in CR LF, given
  twice through a link, or the program's own output. All were handled as README.md says.
- A million requests took 3 s, or about 20 s as one visit with 50 dead links.

In the inputs, a line is: seconds, method, target, status, referrer on the site. Three visitors each make
those requests, 100 s apart, and N is the visitor's number. Run with `--site council.example --csv`.

### Bugs

**1. A mistyped link gets a working page replaced.** The server refuses a doubled slash.

     0 GET //bins        404 -
     5 GET /bins         200 //bins
    10 GET /calendar.pdf 200 /bins
    At 400, a fourth visitor gets a 404 for //bins, and leaves.

- Right: no redirect from `/bins`, which was served every time that it was asked for, and during each hunt.
  NOTES.md makes the two spellings one address, but its rules 5 and 8 say that such a page is never
  replaced. With `/bins?fbclid=1` in place of `//bins`, it isn't.
- Got: `/bins,/calendar.pdf,3,3`. A doubled slash further along the path does the same.
- In reverse, hunts that download `/files//bins.pdf` get `/old -> /files/bins.pdf`, though that spelling's
  only answer was an earlier 404.

**2. A second request for a form's address loses the completed form, and a later download wins.**

     0 GET  /old         404 -
    10 GET  /dogs        200 /old
    61 POST /dogs        302 /dogs
    62 GET  /thanks      200 /dogs
    70 GET  /privacy.pdf 200 /thanks

That rightly gives `/old,/dogs,3,3`. Now add any one of these:

    60 POST /dogs     499 /dogs    a double click on Submit, as nginx logs it
    60 POST /dogs     308 /dogs    the form is sent on to https
    10 GET  /dogs     499 /old     a double click on the link
    60 GET  /dogs?_=N 200 /dogs    the page's script, run with --drop-parameter _

- Right: still `/old,/dogs,3,3`. By NOTES.md, the form is completed, as its POST was accepted 51 s after its
  page was served, and that ends the hunt. NOTES.md also says that a redirect back to its own address
  within a second is left out. The fourth case is right without the option.
- Got: `/old,/privacy.pdf,3,3`, each time. With no later download they "gave up", so if three others fetch
  `/bins.pdf`, a link that's divided three to three gets `/old -> /bins.pdf`, against rule 6.
- The double click on the link also loses a reading under `--answer /dogs`.

**3. With two dropped parameters, a redirect goes to a file that's missing without its token.** Run with
`--drop-parameter sid --drop-parameter t`.

     0 GET /old                404 -
    10 GET /bins.pdf?sid=N&t=N 200 /old
    At 150, a fourth visitor gets a 404, or a 403, for /bins.pdf?sid=9.

- Right: no redirect. README.md says that there's none to `/bins.pdf` "if it was missing or refused when it
  was last asked for without its token", and rule 5 says that none points at a missing page. Where every
  address has a session id, this is the only way that a log can show it.
- Got: `/old,/bins.pdf,3,3`. It's only held back if the refused request has neither parameter.

### For the owner to decide
Each of these was seen to give a redirect that could hurt. README.md and NOTES.md don't warn of the first three.

- **Other answers without the token.** With `--drop-parameter t`, `/old -> /bins.pdf` is proposed though plain
  `/bins.pdf` only ever answered 400, 500 or a redirect. That redirect may lead to a sign-in, or back to
  `/old`, which would loop. A robot's later 301 also cancels a 404 there.
- **A shared error page.** If dead links are redirected to `/not-found`, which answers 404, they all count
  as that one link. Three people who want the calendar get `/not-found -> /bins.pdf`, for every dead link.
- **A session id in a file's path.** `/dogs.pdf;sid=N` isn't taken for a download, so those visitors "gave up",
  and three others got `/old -> /bins.pdf` for a link that's divided three to three.
- **A file that may need its token** is proposed if nobody asked for it without one (the open question).
- **A page that works is replaced** if only `/news?member=N` or `/news?fbclid=N` was refused, and `/news` was last
  served just before the hunts. So is a page that fails now and then, if its last answer was a 404.
- **Another tab's download counts,** as `/old -> /rates.pdf`, if that tab:
  - is on the page that held the dead link, or is opened anew where the visitor came in;
  - was left open on a page that the hunt then loads, even as `/pets?sid=N` against the hunt's plain `/pets`;
  - has its referrer cut to the host, in a small log, while the hunt is on `/`.
- **The wrong thing counts as the success.** A form that's sent to `/api/` or another host lets a later
  `/privacy.pdf` win. A cookie box on the home page gives `/old -> /`. A menu that `--answer` matches is read.
  A missing embedded video gets a redirect to whatever its page's readers download.
- **`/Bins.pdf -> /bins.pdf`** is in the CSV with no mark, and loops where a redirect manager ignores case.

## 2027-01-08, of 606efc6

The code is the same as in the review above, so its bugs still stand. This one looked elsewhere:
- About 50 hand-made logs of repeated tries of a dead link, redirects that lead to one, files that pages load
  by themselves, patterns, and kinds of form. The bugs below came from these.
- 3,000 random logs with `--answer`, `--not-answer`, `--form` and `--pause`. None panicked, ended a hunt at
  what `--not-answer` matches, changed when shuffled into overlapping files, or lost a hunt to `--answer`.
- Years from 0000 to 9999, extreme options and a 7 MB address, with no fault.
- A million requests as a flood, as 500,000 dead links, as 500,000 destinations and in 5,000 files. Each took
  under 4 s. With 200 patterns, a million took 9 s.

The inputs are written as above. Run with `--site council.example`.

### Bugs

**1. A dead link is redirected to the form that holds it,** if visitors met the link somewhere else first.

     0 GET  /old  404 -
    10 GET  /dogs 200 /old
    20 GET  /old  404 /dogs
    60 POST /dogs 302 /dogs

- Right: no redirect. NOTES.md says that completing the form that held the dead link is a surrender, and
  README.md calls it proved that a destination "isn't the page that held the dead link". Without the first
  line, all three give up.
- Got: `/old -> /dogs`, so the link on `/dogs` would lead back to `/dogs`. The trail draws the second try under
  the first, so it doesn't show that `/dogs` has the link.
- A reading does the same: with `--answer /dogs`, and `30 GET /dogs 200 /old` in place of the POST.

**2. An earlier try of the dead link loses a visitor's download, and a divided link gets a redirect.**

     0 GET /old      404 -
    20 GET /pets     200 -
    30 GET /old      404 /pets
    40 GET /dogs.pdf 200 /pets
    Three other visitors get a 404 for /old, and download /bins.pdf from there.

- Right: divided, three to three, as it is without the first line. By NOTES.md, the page that held the dead
  link is part of the hunt, and the click on it is a back step (rule 6).
- Got: `/old -> /bins.pdf`, with "3 succeeded, 3 gave up". They aren't even unclear, so rule 7 doesn't help.
  It's the same if Back fetches `/pets` again, or if the first try was 25 minutes earlier.

**3. A file that a page loads by itself is taken for what the visitor wanted.** Here, `/waste` has a map.

     0 GET /old       404 -
    10 GET /waste     200 /old
    10 GET /zones.kml 200 /waste
    30 GET /bins.pdf  200 /waste
    Three other visitors do the same, but end with /tip.pdf.

- Right: divided, three to three (rule 6). Nobody chose the map's data, which came in the same second as its
  page. NOTES.md discounts a form or a back step that comes so soon. `--ignore '*.kml'` gives the right answer,
  but nothing warns that it's needed.
- Got: `/old -> /zones.kml`, with all six agreeing. An `/alerts.csv` that the error page loads does the same.
- With README.md's own patterns, so does a video in the same second as its page. `--download '/media/*'` gives
  `/old -> /media/hero.mp4`, and `--answer '/leisure/*'` gives `/old -> /leisure/tour.mp4`.

**4. A redirect on the way to a dead link makes hunts unclear, if its address sorts after the link's.** Run with
`--answer /pool`. The server takes off a trailing slash.

     0 GET /news 200 -
    10 GET /old/ 301 /news
    10 GET /old  404 /news
    20 GET /pool 200 /old

- Right: `/old -> /pool`. There's one tab, and that's the answer if the 301 is logged a second earlier, or is
  for `/garbage`. NOTES.md orders a second's requests by address, but the spelling shouldn't decide the result.
- Got: "no hunt succeeded", and "3 couldn't be told from other tabs". So do `/old.aspx` and `/waste`.
- With no option, those who give up count against a redirect, which NOTES.md rules out. If three download
  `/bins.pdf` and two leave, `/old -> /bins.pdf` is held back.

**5. In a pattern, `?` doesn't match a space or an accented letter.** Run with `--not-answer '/news?letter.pdf'`.

     0 GET /old               404 -
    10 GET /news%20letter.pdf 200 /old
    20 GET /bins.pdf          200 /old

- Right: `/old -> /bins.pdf`, as with `'/news letter.pdf'`. NOTES.md says that `?` is one character (rule 11).
- Got: `/old -> /news%20letter.pdf`. Nor does `'/caf?.pdf'` match `/caf%C3%A9.pdf`.

### For the owner to decide
Each of these was seen, and the review above doesn't list it.

- **Successes that are in the log, but count as giving up.** Each let a link that's divided three to three get
  `/old -> /bins.pdf`:
  - a form that answers 202 or 204, or is sent by PUT, even with `--form`;
  - a form that's sent by GET, such as a bin-day lookup;
  - a form that takes longer than `--pause` to fill in;
  - a file that's fetched under another browser name, such as a phone's download manager.
- **An unclear download doesn't end a hunt.** Visitors who fetch `/dogs.pdf` from a page that was loaded twice, and
  `/rates.pdf` ten minutes later, are sure votes for `/old -> /rates.pdf`.
- **A slow search is a completed form.** A search box that posts to `/` gives `/old -> /`, if its results are
  logged 3 s later.
- **A redirect within one path,** such as `/dogs?v=1 -> /dogs` or `/f?id=1 -> /f?id=1&l=en`, is in the CSV with no
  mark. It would loop on a server that passes the query on, or that matches just part of it.
- **A file that has gone** is proposed as `/bins.pdf?v=1`, though `/bins.pdf` and `/bins.pdf?v=2` have since
  answered 404.
- **A pattern with a query** is accepted and matches nothing. With `--not-answer '/index.php?p=login'`, that
  sign-in is still proposed.
- **Lines with a syslog prefix** are all read as one visitor's, `Jan`. The report says "too few hunts agree",
  with no warning, and it exits with 0.
