# After the Dead Link

`deadlink` reads a website's anonymized requests and rebuilds the hunt that followed each missing
page (404 or 410), through extra tabs, back steps and site searches, to a download, a completed form
or surrender. It proposes redirects with the trails that support them, and lists the links whose
visitors wanted different things.

## Running it

    stet build -o tmp/deadlink
    tmp/deadlink --site council.example sample/access.log
    tmp/deadlink --site council.example --csv < sample/access.log

The second run prints only the redirects. The first prints [sample/report.txt](sample/report.txt),
where side branches are set in from the way to the success:

    /waste/bin-calendar.pdf -> /files/bin-calendar-2027.pdf
      4 hunts: 3 succeeded, 1 gave up
      3 visitors ended at /files/bin-calendar-2027.pdf
        Trail from 2027-01-04T09:00:00
           0s  /waste/bin-calendar.pdf (missing)
          11s  /search?q=bin+calendar (search)
          17s  ├─ /news/new-green-bins
          34s  /services/bins
          49s  /files/bin-calendar-2027.pdf (downloaded)

Logs are in the combined format of Apache and nginx, uncompressed, in any order. The first field can
be any id that's stable for a visitor, and referrers have to include their paths. A million page
requests take about 2 seconds and 500 MB.

| Option | Default | Meaning |
|-|-|-|
| `--site HOST` | required | The site's host name. Repeat it for aliases. |
| `--min-hunts N` | 3 | How many visitors have to agree. |
| `--min-share PERCENT` | 70 | Their share of the visitors who found anything. |
| `--pause TIME` | 30m | A longer pause ends a hunt. |
| `--trails N` | 3 | How many of the latest trails to show for each destination. |
| `--search`, `--download`, `--ignore` | | Paths such as `'/media/*'` that it would otherwise misjudge. Ignore any analytics path that pages post to, or it can look like a form. |

It exits with 0, with 1 if it had to leave out damaged lines, with 2 for a wrong option or a log that
can't be read, and with 3 if the report couldn't be written.

It never contacts the site, so a page "works" if it did when the logs last showed it. A log doesn't
name tabs either. If it shows a page being loaded both for the hunt and for another tab, clicks on
that page aren't counted, unless it's the dead link itself.
[NOTES.md](NOTES.md) has the finer rules.

## What's proved

- Every proposed redirect has at least `--min-hunts` hunts by different visitor ids that ended at its
  destination, and they are at least `--min-share` of the visitors whose hunts for that link succeeded.
- Every proposed redirect leads from an address that's recorded as missing to one that's recorded as
  working. Once an address has answered 404 or 410, only being served later makes it count as working.
- No proposed redirect leads to the start of another, with or without its query, so there's no loop.
- A hunt's success is never a request from an unrelated tab, even one that shows the same pages as
  the hunt, or the pages that led to the dead link. A tab is unrelated if it never loads the dead
  link, and none of its clicks led there. It may have been opened before the dead link from anywhere,
  or after it from outside the site or from another unrelated tab. The proof stops at three things:
  - A tab that's opened after the dead link, from outside the site, at the very page where the way
    to the dead link began. That looks just like the Back button, and can count as the hunt's.
  - Pages from the cache. Each page that an unrelated tab clicks on after the dead link has to be in
    the log for that visit, and so does the hunt's own copy of any page on its way in that an
    unrelated tab had loaded first.
  - The order of the requests, which it takes as given.

## What's only tested

- Reading logs, spelling addresses, splitting visits, and recognizing robots, searches, downloads and
  forms.
- That real successes are found, that a link with enough agreement does get its redirect, and that a
  divided one is listed as such.
- Telling a back step from a tab that was opened from a page before the dead link. The two can look
  the same in a log, and a later click on the page that held the dead link can count as the hunt's.
- Writing the report and the CSV.
