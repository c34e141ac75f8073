# Reviews

## 2027-01-08, of 88145f5

Tried on the built program:
- About 50 hand-made logs of tabs, forms, redirects, spellings and dropped parameters, with the gaps that
  README.md and NOTES.md name. The bugs below came from these.
- 4,000 random logs with `--drop-parameter`. None panicked, printed a dropped parameter, changed when
  shuffled or given an unused name, chained two redirects, or had a CSV that differed from its report.
- 200,000 corrupted lines, wrong options, and logs that were empty, cut short, compressed, in CR LF, given
  twice through a link, or the program's own output. All were handled as README.md says.
- A million requests took 3 s, or about 20 s as one visit with 50 dead links.

In the inputs, a line is: seconds, method, target, status, referrer on the site. Three visitors each make
those requests, 100 s apart, and N is the visitor's number. Run with `--site council.example --csv`.

### Bugs

**1. A mistyped link gets a working page replaced.** The server refuses a doubled slash.

     0 GET //bins        404 -
     5 GET /bins         200 //bins
    10 GET /calendar.pdf 200 /bins
    At 400, a fourth visitor gets a 404 for //bins, and leaves.

- Right: no redirect from `/bins`, which was served every time that it was asked for, and during each hunt.
  NOTES.md makes the two spellings one address, but its rules 5 and 8 say that such a page is never
  replaced. With `/bins?fbclid=1` in place of `//bins`, it isn't.
- Got: `/bins,/calendar.pdf,3,3`. A doubled slash further along the path does the same.
- In reverse, hunts that download `/files//bins.pdf` get `/old -> /files/bins.pdf`, though that spelling's
  only answer was an earlier 404.

**2. A second request for a form's address loses the completed form, and a later download wins.**

     0 GET  /old         404 -
    10 GET  /dogs        200 /old
    61 POST /dogs        302 /dogs
    62 GET  /thanks      200 /dogs
    70 GET  /privacy.pdf 200 /thanks

That rightly gives `/old,/dogs,3,3`. Now add any one of these:

    60 POST /dogs     499 /dogs    a double click on Submit, as nginx logs it
    60 POST /dogs     308 /dogs    the form is sent on to https
    10 GET  /dogs     499 /old     a double click on the link
    60 GET  /dogs?_=N 200 /dogs    the page's script, run with --drop-parameter _

- Right: still `/old,/dogs,3,3`. By NOTES.md, the form is completed, as its POST was accepted 51 s after its
  page was served, and that ends the hunt. NOTES.md also says that a redirect back to its own address
  within a second is left out. The fourth case is right without the option.
- Got: `/old,/privacy.pdf,3,3`, each time. With no later download they "gave up", so if three others fetch
  `/bins.pdf`, a link that's divided three to three gets `/old -> /bins.pdf`, against rule 6.
- The double click on the link also loses a reading under `--answer /dogs`.

**3. With two dropped parameters, a redirect goes to a file that's missing without its token.** Run with
`--drop-parameter sid --drop-parameter t`.

     0 GET /old                404 -
    10 GET /bins.pdf?sid=N&t=N 200 /old
    At 150, a fourth visitor gets a 404, or a 403, for /bins.pdf?sid=9.

- Right: no redirect. README.md says that there's none to `/bins.pdf` "if it was missing or refused when it
  was last asked for without its token", and rule 5 says that none points at a missing page. Where every
  address has a session id, this is the only way that a log can show it.
- Got: `/old,/bins.pdf,3,3`. It's only held back if the refused request has neither parameter.

### For the owner to decide
Each of these was seen to give a redirect that could hurt. README.md and NOTES.md don't warn of the first three.

- **Other answers without the token.** With `--drop-parameter t`, `/old -> /bins.pdf` is proposed though plain
  `/bins.pdf` only ever answered 400, 500 or a redirect. That redirect may lead to a sign-in, or back to
  `/old`, which would loop. A robot's later 301 also cancels a 404 there.
- **A shared error page.** If dead links are redirected to `/not-found`, which answers 404, they all count
  as that one link. Three people who want the calendar get `/not-found -> /bins.pdf`, for every dead link.
- **A session id in a file's path.** `/dogs.pdf;sid=N` isn't taken for a download, so those visitors "gave up",
  and three others got `/old -> /bins.pdf` for a link that's divided three to three.
- **A file that may need its token** is proposed if nobody asked for it without one (the open question).
- **A page that works is replaced** if only `/news?member=N` or `/news?fbclid=N` was refused, and `/news` was last
  served just before the hunts. So is a page that fails now and then, if its last answer was a 404.
- **Another tab's download counts,** as `/old -> /rates.pdf`, if that tab:
  - is on the page that held the dead link, or is opened anew where the visitor came in;
  - was left open on a page that the hunt then loads, even as `/pets?sid=N` against the hunt's plain `/pets`;
  - has its referrer cut to the host, in a small log, while the hunt is on `/`.
- **The wrong thing counts as the success.** A form that's sent to `/api/` or another host lets a later
  `/privacy.pdf` win. A cookie box on the home page gives `/old -> /`. A menu that `--answer` matches is read.
  A missing embedded video gets a redirect to whatever its page's readers download.
- **`/Bins.pdf -> /bins.pdf`** is in the CSV with no mark, and loops where a redirect manager ignores case.
