# After the Dead Link

When a council reorganizes its website, residents keep following dead links to forms and bin calendars.
`deadlink` reads the site's access logs to see where they went next, and proposes redirects to what they
were looking for. It also lists the links whose visitors wanted different things.

A *hunt* is what one visitor does after a link answers 404 or 410. The program follows its *trail* through
extra tabs, back steps and site searches. The hunt succeeds at its first download or completed form, which
is its *destination*. Otherwise the visitor gave up, or the hunt is *unclear* because it can't be told from
their other tabs. Each successful visitor has one *vote* for the link, and by default a redirect needs three
votes that agree and a share of 70%.

## From a log to redirects

**1. Build the program.** Run this and the later commands in the project's top folder.

    stet build -o tmp/deadlink

**2. Gather the logs.** They have to be uncompressed, and in the combined format of Apache and nginx, as
[sample/access.log](sample/access.log) is. The first field can be any id that's stable for a visitor, and
referrers have to include their paths. Lines can come in any order, and logs may overlap if they're given
as separate files. If you name no file, the program reads standard input.

**3. Read the report.** In each trail, side branches are set in from the way to the success.

```console
$ tmp/deadlink --site council.example --trails 1 sample/access.log
Found 7 hunts from 3 dead links.

== Proposed redirects (1) ==

/waste/bin-calendar.pdf -> /files/bin-calendar-2027.pdf
  4 hunts: 3 succeeded, 1 gave up
  3 visitors ended at /files/bin-calendar-2027.pdf
    Trail from 2027-01-04T09:15:25
       0s  /waste/bin-calendar.pdf (missing)
       8s  back to /news/new-green-bins, then /services/bins
      16s  ├─ /services/hard-rubbish
      37s  /files/bin-calendar-2027.pdf (downloaded)

== Links whose visitors wanted different things (1) ==

/forms (no destination has a large enough share)
  2 hunts: 2 succeeded
  1 visitor ended at /files/verge-permit.pdf
    Trail from 2027-01-04T09:11:40
       0s  /forms (missing)
      14s  /search?q=verge+permit (search)
      22s  /files/verge-permit.pdf (downloaded)
  1 visitor ended at /services/pets/register
    Trail from 2027-01-04T09:02:00
       0s  /forms (missing)
       8s  /services/pets/register
     214s  POST /services/pets/register (form completed)

== Other dead links (1) ==

/leisure/pool-hours (no hunt succeeded)
  1 hunt: 1 gave up
```

Without `--trails 1`, it shows up to three trails for each destination, as in
[sample/report.txt](sample/report.txt). Read each redirect's trails. If one ends at the wrong thing, such as
a newsletter or a sign-in, correct that with the [options](#options) and run it again.

**4. Write the CSV.** Give the same options, and add `--csv`.

```console
$ tmp/deadlink --site council.example --csv sample/access.log > tmp/redirects.csv
$ cat tmp/redirects.csv
from,to,agreeing_visitors,successful_visitors
/waste/bin-calendar.pdf,/files/bin-calendar-2027.pdf,3,3
```

**5. Check the CSV before you load it.** The program never contacts the site, and doesn't know how your
redirect manager matches addresses.

- Open each destination. A page only "works" in the sense that it did when the logs last showed it.
- Take out a redirect that changes only case or a trailing slash, such as `/Bins.pdf -> /bins.pdf`, if your
  redirect manager ignores that difference. It would loop.
- Take out a redirect within one path, such as `/dogs?v=1 -> /dogs`, if your server passes the query on or
  matches just part of it. That can loop too.

The program exits with 0 if all went well, and with 1 if it had to leave out damaged lines. It exits with 2
for a wrong option, a log that can't be read or referrers that seem cut, and with 3 if the report couldn't
be written.

A million page requests take about 2 seconds and 500 MB, or 800 MB if every address has a session id.
A million different addresses take up to 1.2 GB.

## Options

| Option | Default | Meaning |
|-|-|-|
| `--site HOST` | required | This is the site's host name. Repeat it for aliases. |
| `--min-hunts N` | 3 | This many visitors have to agree. |
| `--min-share PERCENT` | 70 | They need this share of the visitors who found anything, or may have. |
| `--pause TIME` | 30m | A longer pause ends a hunt. |
| `--trails N` | 3 | The report shows this many of the latest trails for each destination. |
| `--csv` | | It prints only the proposed redirects, as CSV. |
| `--search`, `--download`, `--ignore` | | Each takes a pattern such as `'/media/*'`, for paths that the program would otherwise misjudge. Ignore any analytics path that pages post to, or it can look like a form. |
| `--form PATTERN` | | Forms are sent to these paths, such as `'/api/forms/*'`. Without it, a form that's sent to `/api/` is missed, and a later download can count. A POST to such a path is judged as any form is, whatever its name or extension. `--ignore` and `--search` outrank it. |
| `--answer PATTERN` | | These pages, such as `'/leisure/*'`, are answers in themselves. |
| `--not-answer PATTERN` | | Nobody was hunting for these pages, files and forms, such as `/login`. It outranks `--answer`, `--download` and `--form`. |
| `--drop-parameter NAME` | | This query parameter, such as `sid`, is left out of addresses. |

Each option that takes a pattern or a name can be repeated. A pattern is matched with an address's whole
path, without its query. In a pattern, `*` stands for any text and `?` for one character.

### Saying which pages are answers

Some visitors only want to read a page. In [sample/answers.log](sample/answers.log), three look for the
pool's hours. With no options, two seem to give up, and the third counts for a newsletter that they opened
on the way. These options get the link its redirect:

```console
$ tmp/deadlink --site council.example --answer '/leisure/*' --not-answer /newsletter.pdf --trails 1 sample/answers.log
Found 3 hunts from 1 dead link.

== Proposed redirects (1) ==

/pool-hours -> /leisure/pool
  3 hunts: 3 succeeded
  3 visitors ended at /leisure/pool (3 only read it)
    Trail from 2027-01-04T09:10:00
       0s  /pool-hours (missing)
       5s  /search?q=swim (search)
       9s  ├─ /leisure/gym
      20s  /leisure/pool (read)
```

With `--answer`, a hunt that would have given up succeeds if the last page on its trail matches. That
success is called a *reading*. Redirects, POSTs that aren't searches, GETs that come under 3 seconds after
their page and the canceled half of a double click are passed over. A hunt never reads `/`, a search, a
download, a page where it clicked its dead link, or an address that the visit had asked for or come from by
the time of the dead link.

With `--not-answer`, a matching page is never read, and a matching download doesn't end a hunt. Nor
does a form, if the pattern matches the page that first showed it or the path that it's sent to. The option
only decides where a hunt may end. Unlike with `--ignore`, those requests stay on the trail, and the hunt
carries on through them.

**A log can't tell reading a page from giving up on it,** nor which of the hunt's tabs was read last.
So name answers narrowly, or list menus under `--not-answer`.

### Leaving out session ids

In [sample/sessions.log](sample/sessions.log), three visitors complete one form. Each has their own `sid` in
its address, so they seem to want different things. Dropping that parameter lets their votes add up:

```console
$ tmp/deadlink --site council.example --drop-parameter sid --trails 1 sample/sessions.log
Found 3 hunts from 1 dead link.

== Proposed redirects (1) ==

/dog-form -> /pets/register
  3 hunts: 3 succeeded
  3 visitors ended at /pets/register
    Trail from 2027-01-04T09:10:00
       0s  /dog-form (missing)
       9s  /pets/register
     118s  POST /pets/register (form completed)
```

The named parameters are left out of dead links, destinations and trails, as tracking parameters such as
`utm_source` always are. So hunts for `/old?sid=a1` and `/old?sid=b2` add up too. NAME is a parameter's whole
name, in its own case, with no wildcards. Paths stay as they are, even with `;sid=a1` in them, and a dropped
parameter doesn't make a request a search.

The parameters are still used to keep other tabs off a trail, and to hold back a redirect, as the next
section says. But **if nobody has asked for a destination without the parameter, it's taken to work that
way.** So try such a redirect before you use it, and don't drop a parameter that chooses the page.

## Where a log can mislead it

Where a log can't settle something, a simple rule does, and each has a limit. [NOTES.md](NOTES.md) has the
finer rules. "During the hunts" means at or after the start of the first hunt that's counted as a vote.

- **Other tabs.** A log doesn't name tabs. If one visit shows a page being loaded both for the hunt and for
  another tab, clicks on that page aren't counted, unless it's the dead link itself or the load looks just
  like a back step.
- **Unclear visitors.** A visitor is unclear if none of their hunts for a link succeeded, and at least
  one couldn't be told from other tabs. A redirect needs `--min-share` of the successful and unclear
  visitors together. They may really have agreed, so a good redirect can be held back. And someone
  whose success left no trace in the log seems to have given up, and doesn't count against it.
- **Files that pages load by themselves.** A GET that comes under 3 seconds after its referring page was last
  loaded never ends a hunt. It stays on the trail, and a later request for the same file can count. So a
  visitor who really did click that fast isn't counted for it, nor is a download that a page starts for them
  at once. And a map or a video that's fetched, or fetched again, after 3 seconds or more can still be taken
  for the answer. List those under `--ignore`.
- **Error pages.** A link gets no redirect if three or more other paths led to it, ignoring queries. A path led
  to it if a person's GET for that path was redirected in the same second as their missing answer for the link,
  or the second before, with the same referrer or both with none. A log doesn't say where a redirect went. So
  an error page can still get a redirect if only one or two paths were seen to lead to it, or if it answers more
  slowly. And a real dead link with three old addresses gets none.
- **Refused tracking parameters.** A 404 for `/bins?fbclid=1` counts for `/bins`. But there's no redirect
  if, by just the requests with no tracking parameter, `/bins` works and was served during the hunts. If nobody
  has asked for plain `/bins` since they began, it can still be replaced.
- **Dropped parameters and repeated slashes.** `//bins` and `/bins` are one address, and so is `/bins?sid=1` if
  `sid` is dropped. But there's no redirect from it if any one of those *spellings* works and was served during
  the hunts. And there's none to an address that was missing or refused when it was last asked for with none of
  the dropped parameters, with single slashes, or with both. If nobody has asked for the destination that way,
  or for the link's other spellings during the hunts, the log can't hold the redirect back.
- **Referrers cut to the host.** If at least 20 requests in people's visits have a referrer on the site,
  and at least 95% of those name just `/`, it prints no report or CSV, and exits with 2. A smaller log,
  or one that's only partly cut, gets through, and another tab's download can then count. A site whose
  clicks really are nearly all on its home page is refused.

Some things in a log are missed or misread. A visitor whose success is missed seems to have given up, so a
link whose visitors wanted different things can then get a redirect.

- A form isn't completed if it's sent by GET or PUT, or if it answers 202 or 204, even with `--form`.
- A file isn't counted if it's fetched under another browser name, as by a phone's download manager, or if it
  has `;sid=…` after its extension.
- A pattern with a query, such as `'/index.php?p=login'`, is accepted but matches nothing.
- Lines with a syslog prefix are all read as one visitor's, with no warning. Take the prefix off first.

## Known bugs

**A second try of a dead link can lose a download.** Here a visitor gets a 404 for `/old`, opens `/pets` from
outside the site, meets `/old` again on that page, and then downloads `/dogs.pdf` from `/pets`. Their clicks
on `/pets` are missed, since it isn't on the first try's trail. So they seem to have given up, and a link
whose visitors wanted different things can get a redirect.

```console
$ tmp/deadlink --site council.example sample/bugs/second-try.log
Found 1 hunt from 1 dead link.

== Other dead links (1) ==

/old (no hunt succeeded)
  1 hunt: 1 gave up
```

**A redirect on the way to a dead link can make a hunt unclear,** if the hunt has no download or form. Here a
visitor on `/news` clicks `/old/`, which redirects to a missing `/old` in the same second, and then goes on
to `/pool`. That should be a reading. Unclear hunts can also hold back a good redirect.

```console
$ tmp/deadlink --site council.example --answer /pool sample/bugs/redirect-on-the-way.log
Found 1 hunt from 1 dead link.

== Other dead links (1) ==

/old (no hunt succeeded)
  1 hunt: 1 couldn't be told from other tabs
```

**With two dropped parameters, a file that's refused without one of them can still be proposed.** Here three
visitors go from `/old` to `/bins.pdf?sid=…&t=…`. Before the last does, someone gets a 404 for
`/bins.pdf?sid=9`. That should hold the redirect back, but it doesn't, since it still had a `sid`.

```console
$ tmp/deadlink --site council.example --drop-parameter sid --drop-parameter t --csv sample/bugs/two-parameters.log
from,to,agreeing_visitors,successful_visitors
/old,/bins.pdf,3,3
```

**In a pattern, `?` doesn't match a space,** an accented letter or anything else that an address escapes. Here
a visitor goes from `/old` to `/news%20letter.pdf` and to `/bins.pdf`, and should count for the second. Use
`*` in place of `?`.

```console
$ tmp/deadlink --site council.example --not-answer '/news?letter.pdf' --trails 0 sample/bugs/escaped-space.log
Found 1 hunt from 1 dead link.

== Other dead links (1) ==

/old (too few hunts agree)
  1 hunt: 1 succeeded
  1 visitor ended at /news%20letter.pdf
```

## What's proved

The compiler proves the rules in this section for every input. In short, every proposed redirect has enough
different visitors behind it, and leads from a page that the logs show missing to one that they show working.
Proposed redirects form no loop among themselves. And an unrelated tab's download or form is never a success,
apart from the exceptions below.

The proofs don't cover the whole program:

- Apart from the rules on reading the logs, they begin with requests that have been read and sorted into
  visits. They end before the report is written.
- They take an address as the program spells it, without repeated slashes, tracking parameters or dropped
  parameters, unless a rule says otherwise. So a 404 for `//bins` counts as one for `/bins`.
- They count the hunts that were found to be successful or unclear. Finding those is only tested, and a
  visitor whose success is missed doesn't count against a redirect.

### Enough visitors agree

- At least `--min-hunts` different visitor ids voted for a proposed redirect's destination.
- They are at least `--min-share` of the visitors whose hunts for that link succeeded. They would still be if
  every unclear visitor had wanted something else.
- Each visitor counts once. Their vote is their latest download or completed form for the link or, if they have
  none, their latest reading.

### Redirects are safe, as far as the logs show

These rules go by the replies to GET and HEAD requests, in whatever order the lines came. Robots' requests
count too, unless a named robot was restricted (401 or 403). An address is *missing* if it answered 404 or 410,
and wasn't later served, redirected or restricted. It *works* if it was served later than every 404, 410, 401
and 403, and wasn't redirected in a later second.

- Every proposed redirect leads from a missing address to one that works.
- No proposed redirect leads to the start of another. That still holds with the destination's query cut off,
  though the cutting itself is only tested.
- `/form` gets no redirect if a hunt ended at some `/form?…`.
- `/form` gets no redirect if it, or some `/form?…`, works and was served during the hunts. That's judged by
  all requests, by just those with no tracking parameter, and for each spelling by itself, such as
  `/form?sid=1` or `//form`.
- No redirect goes to an address that was missing or restricted when it was last asked for with none of the
  dropped parameters, with single slashes, or with both. Being redirected by the site doesn't count here,
  even if that leads back to the dead link.
- A link that was found to be an error page gets no redirect.

Spotting tracking parameters, keeping each spelling, merging slashes and finding error pages are only tested.

### No link is passed over

- Every dead link in a person's visit has a hunt, and appears once in the findings.
- A link that's still missing is marked as one whose visitors wanted different things exactly when some hunt
  succeeded and no destination has `--min-share`.
- A link does get its redirect if enough visitors agree on a working address, unless a rule above holds it back.

### A success is something that the visitor could have chosen

- It's a served download, an accepted form or a served page, and it came after the dead link. Its destination
  was served by a GET.
- The destination isn't a page where the hunt had clicked its dead link by then. Nor is a page read if the
  trail goes on to click the link there.
- A success never comes under 3 seconds after the visit last loaded its referring page. A redirect, a 204 or a
  499 loads no page. Nor does a page's GET of itself with other dropped parameters, unless the success's
  referrer has those.
- Nothing that `--not-answer` matches is a destination.
- A page is read only if `--answer` matches it, it isn't `/`, and the visit hadn't asked for it or come from it
  before the dead link.
- Given a trail, `--answer` can only change its ending from giving up to a reading.

Matching a pattern is only tested, and so is the rule that the same hunts begin with and without `--answer`.

### An unrelated tab never counts

Neither a success nor the GET that served its destination is ever a request from an unrelated tab, even one
that shows the same pages as the hunt, or the pages that led to the dead link.

A tab is unrelated if it never loads the dead link, and none of its clicks led there. It may have been opened
before the dead link from anywhere, or after it from outside the site or from another unrelated tab. The proof
leaves out these cases, in which another tab's clicks can count as the hunt's:

- After the dead link, a tab comes from outside the site to the very page where the way to the dead
  link began. That looks just like the Back button.
- The hunt and another tab show one page, and one of them didn't load it in that visit, as it came from
  the cache or was left open through a pause longer than `--pause`.
- A referrer names another page than the one that was clicked, as when it's cut to the host.

### Reading the logs

- Once a line is read, neither its address nor its referrer has a parameter that `--drop-parameter` names.
  Dropping keeps the path, and the other parameters in their order. Undoing needless escapes is only tested.
- A named robot's 401 or 403 has no effect on the findings. Recognizing a robot's name is only tested.

## What's only tested

- Tests cover reading and merging logs, spelling addresses and splitting visits. They also cover recognizing
  robots, redirects to https, cut referrers, searches, downloads and forms.
- Tests check that a visit is put in order, and that the output is the same for any order of lines. If one
  browser's pages lead to each other in a circle within one second, their real order can't be recovered.
- To check that real successes are found, hunts are compared with a model browser that has tabs, back steps,
  reloads, forms, scripts and several dead links. That doesn't catch the known bugs above.
- Tests check that a double click, or another request that loads no page, doesn't lose a completed form.
- Tests check that a reading is the trail's last page, that a surrender at a form reads nothing, and that a
  hunt carries on through what `--not-answer` matches, including the path that a form is sent to.
- Telling a back step from a tab that's still on a page before the dead link, or is opened from one afterward,
  is only tested. The two can look the same in a log, and such a tab's clicks can count as the hunt's.
- Tests check that a tab stays off the trail when only a dropped parameter shows that it's unrelated.
- Tests check that no dropped parameter is printed, and that naming one that the logs don't have changes nothing.
- Passing the options and hunts from one stage to the next, and writing the report and the CSV, are only
  tested. Generated crowds go from shuffled log lines to both, which are compared with a plain model and the rules.

## What's checked at run time

- `--min-hunts` is at least 2, and `--min-share` is from 51 to 100. The proofs rely on both.
- Nothing is proved about panics. Indexes and arithmetic are guarded where the compiler can't rule
  out a fault.

## Working on the code

A log goes through these modules in src/, in this order:

1. `requests` reads each line. `traffic` gathers the requests into visits, and `views` keeps what they show
   about each address.
2. `survey` goes through the visits. `trails` rebuilds each trail, and `hunts` works out how it ended.
3. `findings` gives each link its verdict, from `voting` and `safety`. `report` writes the verdicts out.

A module's own tests are beside it. Tests of the whole tool have a file for each subject, with fixed cases in
src/examples and generated ones in src/drawn. The scripts in test/ run the built program, and one of them runs
the examples on this page. Before you commit, run these:

    stet prove --thorough
    stet test --thorough --scripts
