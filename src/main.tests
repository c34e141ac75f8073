// These tests run the real main on a simulated machine. So do those in examples/, which has fixed
// cases, and in drawn/, which has generated ones. Both have a file for each subject.
import server/scenarios { CommandResult, run_command }
import ./samples {
  calendar_hunt, hunts_in_turn, log_of, robot, three_visitors, unclear_hunt, visitors,
}

pub fn with_tool(scene: fn()) { scenarios.run(main, autostart: false, scene) }

pub fn run(log: Str, arguments: Str = "") -> CommandResult {
  run_command("--site council.example {arguments}", input: log)
}

pub const csv_header = "from,to,agreeing_visitors,successful_visitors\n"

pub const cut_referrers =
  "deadlink: the referrers seem to be cut to the host, so trails can't be rebuilt\n"

test "a download from a second tab on the home page gets no redirect" with scenarios {
  rows = "0 / 200; 20 / 200; 30 /news 200 /; 40 /old 404 /news; 50 / 200 /old;"
    + "60 /rates 200 /; 70 /rates.pdf 200 /rates"
  with_tool(() => {
    expect run(three_visitors(rows)).stdout
      .ends_with("/old (no hunt succeeded)\n  3 hunts: 3 couldn't be told from other tabs\n")
  })
}

test "options change what counts" with scenarios {
  log = three_visitors(calendar_hunt) + log_of("0 /old 404; 3 /tip.pdf 200 /old", "di")
  (arguments, line) = each(
    ("", "/old -> /bins.pdf\n"),
    ("--min-hunts 4", "/old (too few hunts agree)\n"),
    ("--min-share 76", "/old (no destination has a large enough share)\n"),
    ("--pause 4s", "4 hunts: 1 succeeded, 3 gave up\n"),
    ("--download /bins", "/old -> /bins\n"),
    ("--ignore *.pdf", "/old (no hunt succeeded)\n"),
    ("--search *.pdf", "/old (no hunt succeeded)\n"),
  )
  with_tool(() => { expect run(log, arguments).stdout.contains(line) })
}

test "a logo in a folder of downloads isn't what visitors were looking for" with scenarios {
  log = three_visitors("0 /old 404; 0 /media/logo.png 200 /old; 9 /media/41 200 /old")
  with_tool(() => {
    expect run(log, "--download /media/*").stdout.contains("/old -> /media/41\n")
  })
}

test "a pattern may be written as the address bar shows it" with scenarios {
  log = three_visitors("0 /old 404; 9 /M%C4%81ori/41 200 /old")
  with_tool(() => {
    expect run(log, "--download /Māori/*").stdout.contains("/old -> /M%C4%81ori/41\n")
  })
}

test "a link gets no redirect while its path serves pages with a query" with scenarios {
  log = three_visitors("60 /page.aspx 404; 65 /bins.pdf 200 /page.aspx")
  (rows, redirects) = each(
    ("99 /page.aspx?id=7 200", 0),
    ("60 /page.aspx?id=7 200", 0),
    ("59 /page.aspx?id=7 200", 1),  // This may be from before the site was reorganized.
    ("99 /page.aspx?id=7 200; 100 /page.aspx?id=7 404", 1),
  )
  with_tool(() => {
    expect run(log + log_of(rows, "di"), "--csv").stdout.count("/page.aspx,") == redirects
  })
}

test "a link gets no redirect if its unclear visitors could outvote the rest" with scenarios {
  log = three_visitors("0 /old 404; 5 /bins.pdf 200 /old")
    + visitors("di ed flo gus", unclear_hunt(0))
  expected = """
    Found 7 hunts from 1 dead link.

    == Other dead links (1) ==

    /old (too many hunts couldn't be told from other tabs)
      7 hunts: 3 succeeded, 4 couldn't be told from other tabs
      3 visitors ended at /bins.pdf

    """
  with_tool(() => {
    expect run(log, "--trails 0") == CommandResult { stdout: expected }
  })
}

test "a visitor is unclear only once, and not if they ever succeeded" with scenarios {
  log = three_visitors("0 /old 404; 5 /bins.pdf 200 /old")
    + visitors("di", unclear_hunt(0))
    + visitors("ann di", unclear_hunt(7200))
    + visitors("ed", "0 /old 404")
  (share, rows) = each((75, "/old,/bins.pdf,3,3\n"), (76, ""))
  with_tool(() => {
    expect run(log, "--csv --min-share {share}") == CommandResult { stdout: csv_header + rows }
  })
}

test "a page that works without tracking parameters gets no redirect" with scenarios {
  log = hunts_in_turn("a b c", "/bins?fbclid=1", "/bins.pdf")
    + log_of("250 /bins 200", "x")
    + hunts_in_turn("d e f", "/dogs?utm_source=news", "/dogs.pdf")
    + log_of("99 /dogs 200", "y")
    + hunts_in_turn("g h i", "/pool?gclid=2", "/pool.pdf")
    + log_of("250 /pool 200; 260 HEAD /pool 404", "z")
  expected = """
    Found 9 hunts from 3 dead links.

    == Proposed redirects (2) ==

    /dogs -> /dogs.pdf
      3 hunts: 3 succeeded
      3 visitors ended at /dogs.pdf

    /pool -> /pool.pdf
      3 hunts: 3 succeeded
      3 visitors ended at /pool.pdf

    == Other dead links (1) ==

    /bins (it works without tracking parameters)
      3 hunts: 3 succeeded
      3 visitors ended at /bins.pdf

    """
  with_tool(() => {
    expect run(log, "--trails 0") == CommandResult { stdout: expected }
  })
}

test "a refused tracking parameter doesn't hide that a path serves pages with a query"
    with scenarios {
  log = hunts_in_turn("a b c", "/page.aspx", "/bins.pdf")
    + log_of("250 /page.aspx?id=7 200; 260 /page.aspx?id=7&fbclid=1 404", "x")
  with_tool(() => {
    expect run(log).stdout.contains("/page.aspx (a redirect could replace pages that work")
  })
}

test "a mended link, a bad destination or a query comes before tracking, and unclear visitors after"
    with scenarios {
  log = hunts_in_turn("a b c", "/old?fbclid=1", "/bins.pdf") + visitors("d e", unclear_hunt(0))
  (rows, reason) = each(
    ("99 /old 200", "too many hunts couldn't be told from other tabs"),
    ("100 /old 200", "it works without tracking parameters"),
    ("100 /old 200; 101 /old 403", "it works without tracking parameters"),
    ("100 /old 200; 100 /old?id=7 200", "a redirect could replace pages that work"),
    ("100 /old 200; 400 /bins.pdf 404", "its destination is now missing too"),
    ("400 /old 200", "no longer missing"),
  )
  with_tool(() => {
    expect run(log + log_of(rows, "r", robot)).stdout.contains("/old ({reason}")
  })
}

test "--form finds a form that's sent to /api/" with scenarios {
  log = three_visitors(
    "0 /old 404; 5 /pets 200 /old; 15 POST /api/track 200 /pets; 20 /dogs 200 /pets;"
      + "21 /api/forms/draft 404 /dogs; 80 POST /api/forms/dogs.json 201 /dogs;"
      + "110 /rates.pdf 200 /dogs"
  )
  with_tool(() => {
    expect run(log, "--csv --form /api/forms/*")
      == CommandResult { stdout: csv_header + "/old,/dogs,3,3\n" }
  })
}

test "--form doesn't take in a script, a refused form or an ignored path" with scenarios {
  log = three_visitors(
    "0 /old 404; 5 /bins 200 /old; 6 /api/draft 404 /bins; 7 POST /api/session 200 /bins;"
      + "15 POST /api/track 200 /bins; 30 POST /api/forms/bins 422 /bins; 50 /bins.pdf 200 /bins"
  )
  expected = """
    Found 3 hunts from 1 dead link.

    == Proposed redirects (1) ==

    /old -> /bins.pdf
      3 hunts: 3 succeeded
      3 visitors ended at /bins.pdf

    """
  with_tool(() => {
    expect run(log, "--trails 0 --form /api/* --ignore /api/track")
      == CommandResult { stdout: expected }
  })
}

test "--not-answer leaves a newsletter and a sign-in on the trail" with scenarios {
  log = three_visitors(
    "0 /old 404; 4 /newsletter.pdf 200 /old; 10 /login 200 /old; 20 POST /session 302 /login;"
      + "21 /rates 200 /login; 30 /rates.pdf 200 /rates"
  )
  expected = """
    Found 3 hunts from 1 dead link.

    == Proposed redirects (1) ==

    /old -> /rates.pdf
      3 hunts: 3 succeeded
      3 visitors ended at /rates.pdf
        Trail from 2027-01-04T00:00:00
           0s  /old (missing)
           4s  ├─ /newsletter.pdf
          10s  /login
          20s  ├─ POST /session (status 302)
          21s  /rates
          30s  /rates.pdf (downloaded)

    """
  with_tool(() => {
    expect run(log, "--not-answer /login --not-answer /newsletter.pdf --trails 1")
      == CommandResult { stdout: expected }
  })
}

test "--not-answer outranks --download and --form" with scenarios {
  (option, pattern, row) = each(
    ("--download /Māori/*", "/Māori/*", "/M%C4%81ori/41 200"),
    ("--download /maps/*.jpg", "/maps/*", "/maps/a.jpg 200"),
    ("--form /api/*", "/api/helpful", "POST /api/helpful 201"),
  )
  log = three_visitors("0 /old 404; 5 /bins 200 /old; 20 {row} /bins; 30 /bins.pdf 200 /bins")
  with_tool(() => {
    expect not run(log, option).stdout.contains("/old -> /bins.pdf\n")
    expect run(log, "{option} --not-answer {pattern}").stdout.contains("/old -> /bins.pdf\n")
  })
}

test "--not-answer hides no dead link or mended one, and brings in nothing" with scenarios {
  log = three_visitors("{calendar_hunt}; 6 /logo.png 404 /bins; 8 POST /api/track 200 /bins")
    + log_of("0 /login 404; 99 /login 200", "di")
  options = "--not-answer /old --not-answer /log* --not-answer *.png --not-answer /api/*"
  with_tool(() => { expect run(log, options) == run(log) })
}

test "--answer counts the page that was read, and not its picture or another tab" with scenarios {
  log = three_visitors(
    "0 /old 404; 5 /search?q=pool 200 /old; 9 /leisure/gym 200 /search?q=pool;"
      + "20 /leisure/pool 200 /search?q=pool; 21 /leisure/pool.jpg 200 /leisure/pool;"
      + "60 /leisure/library 200"
  )
  expected = """
    Found 3 hunts from 1 dead link.

    == Proposed redirects (1) ==

    /old -> /leisure/pool
      3 hunts: 3 succeeded
      3 visitors ended at /leisure/pool (3 only read it)
        Trail from 2027-01-04T00:00:00
           0s  /old (missing)
           5s  /search?q=pool (search)
           9s  ├─ /leisure/gym
          20s  /leisure/pool (read)

    """
  with_tool(() => {
    expect run(log, "--answer /leisure/* --trails 1") == CommandResult { stdout: expected }
  })
}

test "--answer is spelled and matched as the other patterns are" with scenarios {
  log = three_visitors("0 /old 404; 9 /M%C4%81ori?page=2 200 /old")
  with_tool(() => {
    expect run(log, "--answer /Māori").stdout.contains("/old -> /M%C4%81ori?page=2\n")
    expect run(log, "--answer /M --answer *=2") == run(log)
  })
}

test "readers outvote the few who went on to a file" with scenarios {
  pool = "0 /old 404; 9 /leisure/pool 200 /old"
  log = visitors("a b c d e f g", pool)
    + visitors("h i j", "{pool}; 40 /fees.pdf 200 /leisure/pool")
    + log_of("0 /old 404; 9 /news 200 /old", "k")
  with_tool(() => {
    expect run(log, "--csv") == CommandResult { stdout: csv_header + "/old,/fees.pdf,3,3\n" }
    expect run(log, "--answer /leisure/* --csv")
      == CommandResult { stdout: csv_header + "/old,/leisure/pool,7,10\n" }
  })
}

test "even the widest --answer leaves these hunts without a success" with scenarios {
  pool = "0 /old 404; 5 /pool 200 /old"
  log = log_of("{pool}; 9 / 200 /pool", "a")
    + log_of("0 /old 404; 5 /search?q=pool 200 /old", "b")
    + log_of("0 /old 404 /news; 5 /news 200 /old", "c")
    + log_of("{pool}; 9 /gym 500 /pool", "d")
    + log_of("{pool}; 9 /old 404", "e")
    + log_of("{pool}; 20 POST /search 200 /pool", "f")
    + log_of("0 /old 404 /dogs; 30 POST /dogs 303 /dogs; 31 /thanks 200 /dogs", "g")
    + log_of("0 / 200; 50 /old 404; 55 / 200 /old; 60 /pool 200 /; 70 /gym 200 /old", "h")
  expected = """
    Found 8 hunts from 1 dead link.

    == Other dead links (1) ==

    /old (no hunt succeeded)
      8 hunts: 7 gave up, 1 couldn't be told from other tabs

    """
  with_tool(() => {
    expect run(log, "--answer * --trails 0") == CommandResult { stdout: expected }
  })
}

test "a form and readings of its page add up" with scenarios {
  dogs = "0 /old 404; 5 /dogs 200 /old"
  log = log_of("{dogs}; 60 POST /dogs 303 /dogs; 61 /thanks 200 /dogs", "a")
    + log_of("{dogs}; 60 POST /dogs 422 /dogs", "b")
    + log_of("0 /old 404; 5 /pets 301 /old; 5 /dogs 200 /old", "c")
  expected = """
    Found 3 hunts from 1 dead link.

    == Proposed redirects (1) ==

    /old -> /dogs
      3 hunts: 3 succeeded
      3 visitors ended at /dogs (2 only read it)

    """
  with_tool(() => {
    expect run(log, "--answer * --trails 0") == CommandResult { stdout: expected }
  })
}

test "a file keeps its vote from a later reading, and a page that's read has to work"
    with scenarios {
  log = log_of("{calendar_hunt}; 80000 /old 404; 80005 /bins 200 /old", "a")
    + visitors("b c", "0 /old 404; 5 /bins 200 /old")
    + visitors("d e f", "0 /swim 404; 5 /pool 200 /swim")
    + log_of("500 HEAD /pool 404", "z")
  expected = """
    Found 7 hunts from 2 dead links.

    == Links whose visitors wanted different things (1) ==

    /old (no destination has a large enough share)
      4 hunts: 4 succeeded
      2 visitors ended at /bins (2 only read it)
      1 visitor ended at /bins.pdf

    == Other dead links (1) ==

    /swim (its destination is now missing too)
      3 hunts: 3 succeeded
      3 visitors ended at /pool (3 only read it)

    """
  with_tool(() => {
    expect run(log, "--answer /bins --answer /pool --trails 0")
      == CommandResult { stdout: expected }
  })
}

test "--not-answer outranks --answer, and a page is read past its feedback box" with scenarios {
  log = visitors("a b", "0 /old 404; 5 /waste 200 /old; 20 POST /feedback 200 /waste")
    + log_of("0 /old 404 /news; 10 POST /feedback 200 /news; 20 /waste 200 /news", "c")
    + log_of("0 /old 404; 5 /contact 200 /old; 90 POST /contact 303 /contact", "d")
    + log_of("91 /contact/thanks 200 /contact", "d")
    + log_of("0 /old 404; 5 /sitemap 200 /old", "e")
  options = "--answer * --not-answer /feedback --not-answer /contact* --not-answer /sitemap "
    + "--not-answer /old --trails 0"
  expected = """
    Found 5 hunts from 1 dead link.

    == Proposed redirects (1) ==

    /old -> /waste
      5 hunts: 3 succeeded, 2 gave up
      3 visitors ended at /waste (3 only read it)

    """
  with_tool(() => {
    expect run(log, options) == CommandResult { stdout: expected }
  })
}

const dog_form_hunt = "0 /old 404; 5 /pets?sid=ID 200 /old; 12 /dogs?sid=ID 200 /pets?sid=ID;"
  + "70 POST /send?sid=ID 303 /dogs?sid=ID"

test "--drop-parameter leaves a session id out of destinations and trails" with scenarios {
  expected = """
    Found 3 hunts from 1 dead link.

    == Proposed redirects (1) ==

    /old -> /dogs
      3 hunts: 3 succeeded
      3 visitors ended at /dogs
        Trail from 2027-01-04T00:00:00
           0s  /old (missing)
           5s  /pets
          12s  /dogs
          70s  POST /send (form completed)

    """
  options = "--drop-parameter {each("sid", "%73id")} --trails 1"
  with_tool(() => {
    expect run(visitors("a b c", dog_form_hunt), options) == CommandResult { stdout: expected }
  })
}

test "hunts and votes add up, with and without the dropped parameters" with scenarios {
  link = "/old?member=ID&utm_source=news"
  log = visitors("a b c", "0 {link} 404; 5 /bins 200 {link}; 12 /bins.pdf?t=ID 200 /bins")
    + log_of("60 /old 404; 65 /bins 200 /old; 72 /bins.pdf 200 /bins", "d")
  with_tool(() => {
    expect run(log, "--drop-parameter member --drop-parameter t --csv")
      == CommandResult { stdout: csv_header + "/old,/bins.pdf,4,4\n" }
  })
}

test "paths and other parameters still make different destinations" with scenarios {
  forms: List<Text> = [
    "/form?lang=en&sid=a1&id=7",
    "/form?sid&lang=en&id=7",
    "/form?sid=1&lang=en&id=7&%73id=2",
    "/form?lang=en&id=7&SID=d4",
    "/form?lang=en&id=7&side=sid",
    "/form;sid=f6?lang=en&id=7",
  ]
  var log = ""
  for at, form in forms {
    log += log_of("0 /old 404; 5 /form 200 /old; 60 POST /send 303 /form", "v{at}")
      .replace("/form", form)
  }

  expected = """
    Found 6 hunts from 1 dead link.

    == Links whose visitors wanted different things (1) ==

    /old (no destination has a large enough share)
      6 hunts: 6 succeeded
      3 visitors ended at /form?lang=en&id=7
      1 visitor ended at /form;sid=f6?lang=en&id=7
      1 visitor ended at /form?lang=en&id=7&SID=d4
      1 visitor ended at /form?lang=en&id=7&side=sid

    """
  with_tool(() => {
    expect run(log, "--drop-parameter sid --trails 0") == CommandResult { stdout: expected }
  })
}

test "a dropped parameter doesn't make a search" with scenarios {
  results = "/search?q=pool&s=ID"
  log = visitors("a b c", "0 /old 404; 5 {results} 200 /old; 20 /pool?s=ID 200 {results}")
    + log_of("90 /pool 200", "z")
  expected = """
    Found 3 hunts from 1 dead link.

    == Proposed redirects (1) ==

    /old -> /pool
      3 hunts: 3 succeeded
      3 visitors ended at /pool (3 only read it)
        Trail from 2027-01-04T00:00:00
           0s  /old (missing)
           5s  /search?q=pool (search)
          20s  /pool (read)

    """
  with_tool(() => {
    expect run(log, "--drop-parameter s --answer /pool --trails 1")
      == CommandResult { stdout: expected }
  })
}

test "other parameters still make different dead links" with scenarios {
  log = log_of("0 /old?id=1&member=17 404", "a")
    + log_of("0 /old?member=18&id=1 404", "b")
    + log_of("0 /old?id=2&member=19 410", "c")
  expected = """
    Found 3 hunts from 2 dead links.

    == Other dead links (2) ==

    /old?id=1 (no hunt succeeded)
      2 hunts: 2 gave up

    /old?id=2 (no hunt succeeded)
      1 hunt: 1 gave up

    """
  with_tool(() => {
    expect run(log, "--drop-parameter member --trails 0") == CommandResult {
      stdout: expected,
      stderr: "deadlink: no request came from a page on the site, so check --site\n",
    }
  })
}

test "--drop-parameter has no wildcards" with scenarios {
  expected = """
    Found 3 hunts from 1 dead link.

    == Links whose visitors wanted different things (1) ==

    /old (no destination has a large enough share)
      3 hunts: 3 succeeded
      1 visitor ended at /dogs?sid=a1
      1 visitor ended at /dogs?sid=b2
      1 visitor ended at /dogs?sid=c3

    """
  with_tool(() => {
    expect run(visitors("a1 b2 c3", dog_form_hunt), "--drop-parameter si* --trails 0")
      == CommandResult { stdout: expected }
  })
}

test "--drop-parameter refuses what can't be a name" with scenarios {
  name = each("", "sid=a1", "a&b", "?sid", "sid#")
  with_tool(() => {
    outcome = run(visitors("a b c", dog_form_hunt), "--drop-parameter '{name}'")
    expect outcome.exit_code == 2 and outcome.stdout == ""
    expect outcome.stderr.contains("--drop-parameter must be a parameter's name")
  })
}

test "there's no redirect to a file that's refused without its token" with scenarios {
  log = visitors("a b c", "100 /old 404; 105 /bins.pdf?t=ID 200 /old")
  (rows, conclusion) = each(
    ("0 /bins.pdf 404", "(its destination is now missing too)"),
    ("0 HEAD /bins.pdf?fbclid=1 410", "(its destination is now missing too)"),
    ("200 /bins.pdf?t=z 404", "(its destination is now missing too)"),
    ("0 /bins.pdf 403", "(its destination isn't known to work for everyone)"),
    ("0 /bins.pdf 404; 50 /bins.pdf 200", "-> /bins.pdf"),
    ("0 /bins.pdf 404; 50 /bins.pdf?fbclid=1 200", "-> /bins.pdf"),
    ("0 /bins.pdf?t=z 404", "-> /bins.pdf"),
  )
  others = log_of(rows, "z")
  whole_log = each(others + log, log + others)
  with_tool(() => {
    expect run(whole_log, "--drop-parameter t").stdout.contains("/old {conclusion}\n")
  })
}

test "a destination may hand out its session id by a redirect" with scenarios {
  log = visitors(
    "a b c",
    "0 /old 404; 5 /dogs 302 /old; 5 /dogs?sid=ID 200 /old; 60 POST /send 303 /dogs?sid=ID",
  )
  with_tool(() => {
    expect run(log, "--drop-parameter sid").stdout.contains("/old -> /dogs\n")
  })
}

test "a link that only fails with some dropped parameters isn't replaced" with scenarios {
  in_use = "(a redirect could replace pages that work at this path with a query)"
  (link, rows, conclusion) = each(
    ("/old?", "250 /old 200", "(it works without tracking parameters)"),
    ("/old?", "100 /old?member=18 200", in_use),
    ("/old?", "250 /old?member=18&fbclid=1 200", in_use),
    ("/old?", "250 /old?id=7&fbclid=1 200; 260 /old?id=7&member=18 404", in_use),
    ("/old?id=1&", "250 /old?member=18&id=1 200", in_use),
    ("/old?id=1&", "250 /old?id=1&member=18 200; 260 /old?id=1&member=18&fbclid=1 404", in_use),
    ("/old?id=1&", "250 /old?member=18&id=2 200", "-> /bins.pdf"),
    ("/old?", "99 /old 200; 99 /old?member=18 200", "-> /bins.pdf"),
    ("/old?", "250 /old?member=18 200; 260 /old?member=18 404", "-> /bins.pdf"),
    ("/old?", "400 /old?member=18 200", "(no longer missing)"),
  )
  log = hunts_in_turn("a b c", "{link}member=17", "/bins.pdf") + log_of(rows, "r", robot)
  with_tool(() => {
    expect run(log, "--drop-parameter member").stdout.contains(" {conclusion}\n  3 hunts")
  })
}

test "another session's download or reading is no success" with scenarios {
  other_tab = each("/rates.pdf", "/rates")
  log = visitors("a b c", "0 /old 404; 5 /?sid=ID 200 /old; 9 {other_tab} 200 /?sid=earlier")
  with_tool(() => {
    expect run(log, "--drop-parameter sid --answer *").stdout
      .ends_with("/old (no hunt succeeded)\n  3 hunts: 3 gave up\n")
  })
}

test "a double click doesn't lose a completed form" with scenarios {
  extra = each(
    "",
    "60 POST /dogs 499 /dogs",
    "60 POST /dogs 308 /dogs",
    "10 /dogs 499 /old",
    "60 /dogs?sid=ID 200 /dogs",
  )
  log = visitors(
    "a b c",
    "0 /old 404; 10 /dogs 200 /old; {extra}; 61 POST /dogs 302 /dogs; 62 /thanks 200 /dogs;"
      + "70 /privacy.pdf 200 /thanks",
  )
  with_tool(() => {
    expect run(log, "--csv --drop-parameter sid")
      == CommandResult { stdout: csv_header + "/old,/dogs,3,3\n" }
  })
}

test "a double click doesn't lose a reading, or make a script's POST a form" with scenarios {
  log = visitors("a b c", "0 /old-pool 404; 10 /pool 200 /old-pool; 10 /pool 499 /old-pool")
    + visitors(
      "x y z",
      "0 /old-bins 404; 10 /waste 200 /old-bins; 11 POST /waste 499 /waste;"
        + "12 POST /waste 200 /waste; 30 /bins.pdf 200 /waste",
    )
  with_tool(() => {
    expect run(log, "--csv --answer /pool")
      == CommandResult { stdout: csv_header + "/old-bins,/bins.pdf,3,3\n/old-pool,/pool,3,3\n" }
  })
}

test "a file that a page loads by itself isn't what visitors wanted" with scenarios {
  map = "0 /old 404; 0 /alerts.csv 200 /old; 10 /waste 200 /old; 10 /zones.kml 200 /waste;"
  log = visitors("a b c", map + "30 /bins.pdf 200 /waste")
    + visitors("x y z", map + "30 /tip.pdf 200 /waste")
  expected = """
    Found 6 hunts from 1 dead link.

    == Links whose visitors wanted different things (1) ==

    /old (no destination has a large enough share)
      6 hunts: 6 succeeded
      3 visitors ended at /bins.pdf
      3 visitors ended at /tip.pdf

    """
  with_tool(() => {
    expect run(log, "--trails 0") == CommandResult { stdout: expected }
    expect run(log).stdout.contains("10s  /waste\n      10s  ├─ /zones.kml\n")
  })
}

test "what comes 3 seconds after its page counts, even if it also came sooner" with scenarios {
  (rows, redirect) = each(
    (
      "10 /leisure/pool 200 /old; 12 /leisure/tour.mp4 200 /leisure/pool",
      "/old,/leisure/pool,3,3\n",
    ),
    (
      "10 /waste 200 /old; 12 /media/hero.mp4 206 /waste; 13 /media/bins 200 /waste",
      "/old,/media/bins,3,3\n",
    ),
    ("10 /map 200 /old; 11 /zones.kml 200 /map; 40 /zones.kml 200 /map", "/old,/zones.kml,3,3\n"),
    ("10 /tip 200 /old; 11 /sites.kml 200 /tip", ""),
  )
  with_tool(() => {
    expect run(
      three_visitors("0 /old 404; {rows}"),
      "--csv --answer /leisure/* --download /media/*",
    ) == CommandResult { stdout: csv_header + redirect }
  })
}

test "a link isn't redirected to a page where its hunt clicked it again" with scenarios {
  log = visitors(
    "a b c",
    "0 /old-dogs 404; 10 /dogs 200 /old-dogs; 20 /old-dogs 404 /dogs; 60 POST /dogs 302 /dogs",
  )
    + visitors(
      "p q r",
      "0 /old-bins 404; 10 /bins 200 /old-bins; 20 /old-bins 404 /bins; 30 /bins 200 /old-bins",
    )
    + visitors(
      "x y z",
      "0 /old-tip 404; 10 /tip 200 /old-tip; 20 /old-tip 404 /tip; 30 /tip.pdf 200 /tip",
    )
  expected = """
    Found 9 hunts from 3 dead links.

    == Proposed redirects (1) ==

    /old-tip -> /tip.pdf
      3 hunts: 3 succeeded
      3 visitors ended at /tip.pdf

    == Other dead links (2) ==

    /old-bins (no hunt succeeded)
      3 hunts: 3 gave up

    /old-dogs (no hunt succeeded)
      3 hunts: 3 gave up

    """
  with_tool(() => {
    expect run(log, "--answer /bins --trails 0") == CommandResult { stdout: expected }
  })
}

test "the site's error page gets no redirect" with scenarios {
  log = log_of("0 /bin-days 302; 0 /not-found 404; 10 /bins.pdf 200 /not-found", "a")
    + log_of("0 /calendar 301; 1 /not-found 404; 10 /bins.pdf 200 /not-found", "b")
    + log_of("0 /news 200; 10 /rubbish 302 /news; 10 /not-found 404 /news", "c")
    + log_of("20 /bins.pdf 200 /not-found", "c")
    + log_of("0 /dog 301; 0 /old 404; 10 /dogs.pdf 200 /old", "d")
    + log_of("0 /dog?page=2 301; 0 /old 404; 10 /dogs.pdf 200 /old", "e")
    + log_of("0 /licence 302; 0 /old 404; 10 /dogs.pdf 200 /old", "f")
    + log_of("0 /cats 302; 2 /old 404; 12 /dogs.pdf 200 /old", "g")
  expected = """
    Found 7 hunts from 2 dead links.

    == Proposed redirects (1) ==

    /old -> /dogs.pdf
      4 hunts: 4 succeeded
      4 visitors ended at /dogs.pdf

    == Other dead links (1) ==

    /not-found (several addresses are redirected to it)
      3 hunts: 3 succeeded
      3 visitors ended at /bins.pdf

    """
  with_tool(() => {
    expect run(log, "--trails 0") == CommandResult { stdout: expected }
  })
}

test "being an error page comes after every other reason" with scenarios {
  log = three_visitors(calendar_hunt) + log_of("0 /a 302; 0 /b 302; 0 /c 302; 0 /old 404", "di")
  (others, reason) = each(
    (visitors("x y", unclear_hunt(0)), "too many hunts couldn't be told from other tabs"),
    (log_of("0 /old?id=7 200", "x"), "a redirect could replace pages that work"),
    (log_of("0 /old 404; 5 /a.pdf 200 /old", "x"), "several addresses are redirected to it"),
    (visitors("x y", "0 /old 404; 5 /a.pdf 200 /old"), "no destination has a large enough share"),
  )
  with_tool(() => { expect run(log + others).stdout.contains("/old ({reason}") })
}

test "a doubled slash doesn't get a working page replaced" with scenarios {
  log = visitors("a b c", "0 //bins 404; 5 /bins 200 //bins; 10 /calendar.pdf 200 /bins")
    + log_of("400 //bins 404", "d")
    + visitors("x y", "0 //old 404; 10 /dogs.pdf 200 //old")
    + log_of("0 /old 404; 10 /dogs.pdf 200 /old", "z")
  expected = """
    Found 7 hunts from 2 dead links.

    == Proposed redirects (1) ==

    /old -> /dogs.pdf
      3 hunts: 3 succeeded
      3 visitors ended at /dogs.pdf

    == Other dead links (1) ==

    /bins (it works without tracking parameters)
      4 hunts: 3 succeeded, 1 gave up
      3 visitors ended at /calendar.pdf

    """
  with_tool(() => {
    expect run(log, "--trails 0") == CommandResult { stdout: expected }
  })
}

test "a doubled slash doesn't get a missing page proposed" with scenarios {
  log = log_of("0 /files/bins.pdf 404", "d")
    + visitors("a b c", "100 /old 404; 110 /files//bins.pdf 200 /old")
    + visitors("x y z", "100 /gone 404; 110 /files//tip.pdf 200 /gone")
  with_tool(() => {
    expect run(log, "--csv") == CommandResult { stdout: csv_header + "/gone,/files/tip.pdf,3,3\n" }
  })
}

test "repeated slashes hold back a redirect for the reasons that dropped parameters do"
    with scenarios {
  in_use = "(a redirect could replace pages that work at this path with a query)"
  (rows, conclusion) = each(
    ("100 /a/old 200", "(it works without tracking parameters)"),
    ("100 /a//old 200", in_use),
    ("250 //a/old?id=7 200; 260 /a/old?id=7 404", in_use),
    ("99 /a/old 200; 99 /a//old 200", "-> /a/bins.pdf"),
    ("250 /a//old 200; 260 /a//old 404", "-> /a/bins.pdf"),
    ("400 /a//old 200", "(no longer missing)"),
    ("0 /a/bins.pdf 403", "(its destination isn't known to work for everyone)"),
    ("0 /a/bins.pdf?t=z 404", "(its destination is now missing too)"),
    ("0 /a//bins.pdf 404", "(its destination is now missing too)"),
    (
      "0 /a/bins.pdf 404; 9 //a/bins.pdf 200; 9 /a/bins.pdf?t=z 200",
      "(its destination is now missing too)",
    ),
    ("0 /a/bins.pdf 404; 9 /a/bins.pdf 200", "-> /a/bins.pdf"),
    ("0 /a/bins.pdf 301", "-> /a/bins.pdf"),
  )
  log = hunts_in_turn("a b c", "//a/old", "/a//bins.pdf?t=1") + log_of(rows, "z")
  with_tool(() => {
    expect run(log, "--drop-parameter t").stdout.contains("/a/old {conclusion}\n")
  })
}

test "a referrer needn't have the slashes that its page was asked for with" with scenarios {
  log = three_visitors("0 //old 404; 5 /a//bins 200 /old; 9 /bins.pdf 200 //a/bins")
  with_tool(() => { expect run(log).stdout.contains("/old -> /bins.pdf\n") })
}

test "warns of a scan, and of a site that no referrer names" with scenarios {
  with_tool(() => {
    expect run(log_of("0 /admin 404;".repeat(51))) == CommandResult {
      stdout: "Found 0 hunts from 0 dead links.\n",
      stderr: "deadlink: left out 1 visit with too many missing pages for a person\n",
    }

    expect run_command("--site other.example", input: log_of(calendar_hunt)).stderr
      == "deadlink: no request came from a page on the site, so check --site\n"
  })
}

test "a wrong command line or a missing log exits with 2" with scenarios {
  arguments = each(
    "",
    "--site https://council.example",
    "--site a --min-hunts 1",
    "--site a --min-share 50",
    "--site a --pause 0s",
    "--site a --search find",
    "--site a --answer pool",
    "--site a --not-answer login",
    "--site a absent",
  )
  with_tool(() => {
    outcome = run_command(arguments)
    expect outcome.exit_code == 2 and outcome.stdout == ""
  })
}

test "a link with no redirect is told why" with scenarios {
  log = visitors("a b c", "0 /form 404; 10 /form?id=1 200 /form; 60 POST /send 303 /form?id=1")
    + visitors("d e f", "0 /mended 404; 10 /tip.pdf 200 /mended")
    + log_of("500 /mended 301", "x")
    + visitors("g h i", "0 /old-rates 404; 10 /rates.pdf 200 /old-rates")
    + log_of("500 /rates.pdf 301", "y")
    + visitors("j k l", "0 /page.aspx 404; 10 /bins.pdf 200 /page.aspx")
    + log_of("0 /page.aspx?id=7 200", "z")
    + visitors("m n", "0 /dogs 410; 10 /dogs.pdf 200 /dogs")
  expected = """
    Found 14 hunts from 5 dead links.

    == Other dead links (5) ==

    /form (a redirect could loop, as hunts end at this path with a query)
      3 hunts: 3 succeeded
      3 visitors ended at /form?id=1

    /mended (no longer missing)
      3 hunts: 3 succeeded
      3 visitors ended at /tip.pdf

    /old-rates (its destination now redirects)
      3 hunts: 3 succeeded
      3 visitors ended at /rates.pdf

    /page.aspx (a redirect could replace pages that work at this path with a query)
      3 hunts: 3 succeeded
      3 visitors ended at /bins.pdf

    /dogs (too few hunts agree)
      2 hunts: 2 succeeded
      2 visitors ended at /dogs.pdf

    """
  with_tool(() => {
    expect run(log, "--trails 0") == CommandResult { stdout: expected }
  })
}

test "repeated slashes, session ids and tracking parameters don't hide each other's answers"
    with scenarios {
  log = visitors("a1 a2 a3", "100 /a 404; 110 /files//a.pdf?sid=ID 200 /a")
    + log_of("0 HEAD /files/a.pdf?sid=z 404", "z")
    + visitors("b1 b2 b3", "100 /b 404; 110 /files//b.pdf?sid=ID 200 /b")
    + log_of("0 HEAD /files//b.pdf 403", "z")
    + visitors("c1 c2 c3", "100 /c?sid=ID 404; 110 /c.pdf 200 /c?sid=ID")
    + log_of("150 HEAD //c?sid=z 200; 200 HEAD /c?sid=y 404", "z")
    + visitors("d1 d2 d3", "100 //d?fbclid=ID 404; 110 /d.pdf 200 //d?fbclid=ID")
    + log_of("150 HEAD /d 200; 200 HEAD /d?fbclid=z 404", "z")
    + visitors("e1 e2 e3", "100 //e?sid=ID 404; 110 /files//e.pdf?sid=ID 200 //e?sid=ID")
    + log_of("99 HEAD /e 200; 0 HEAD /files/e.pdf 404; 50 HEAD /files/e.pdf 200", "z")
  expected = """
    Found 15 hunts from 5 dead links.

    == Proposed redirects (1) ==

    /e -> /files/e.pdf
      3 hunts: 3 succeeded
      3 visitors ended at /files/e.pdf

    == Other dead links (4) ==

    /a (its destination is now missing too)
      3 hunts: 3 succeeded
      3 visitors ended at /files/a.pdf

    /b (its destination isn't known to work for everyone)
      3 hunts: 3 succeeded
      3 visitors ended at /files/b.pdf

    /c (a redirect could replace pages that work at this path with a query)
      3 hunts: 3 succeeded
      3 visitors ended at /c.pdf

    /d (it works without tracking parameters)
      3 hunts: 3 succeeded
      3 visitors ended at /d.pdf

    """
  with_tool(() => {
    expect run(log, "--trails 0 --drop-parameter sid") == CommandResult { stdout: expected }
  })
}

test "a hunt passes a search box and a refused try, and ends at its form" with scenarios {
  log = log_of(
    "0 /old 404; 5 /pets 200 /old; 15 POST /find 200 /pets; 20 /dogs/new 200 /find;"
      + "60 POST /dogs 422 /dogs/new; 90 POST /dogs 303 /dogs; 99 /privacy.pdf 200 /dogs",
    "a",
  )
    + log_of(
      "600 /old 404; 605 /pets 200 /old; 615 POST /find 200 /pets; 620 /dogs/new 200 /find;"
        + "660 POST /dogs 422 /dogs/new; 690 POST /dogs 303 /dogs; 699 /privacy.pdf 200 /dogs",
      "b",
    )
  expected = """
    Found 2 hunts from 1 dead link.

    == Proposed redirects (1) ==

    /old -> /dogs/new
      2 hunts: 2 succeeded
      2 visitors ended at /dogs/new
        Trail from 2027-01-04T00:10:00
           0s  /old (missing)
           5s  /pets
          15s  POST /find (search)
          20s  /dogs/new
          60s  POST /dogs (status 422)
          90s  POST /dogs (form completed)

    """
  with_tool(() => {
    expect run(log, "--min-hunts 2 --trails 1 --search /find") == CommandResult { stdout: expected }
  })
}

test "a hunt carries on through another --site and a whole --pause, but no further" with scenarios {
  calendar = "0 /old 404; 60 /bins.pdf 200 /old"
  log = visitors("a b", calendar)
    + log_of(calendar, "c").replace("council.example", "WWW.Shire.example:443")
    + log_of("0 /old 404; 30 /rates 200; 61 /tip.pdf 200 /old", "d")
    + log_of("0 /old 404; 10 /tip.pdf 200 /old", "e").replace("council.example", "other.example")
  expected = """
    Found 5 hunts from 1 dead link.

    == Proposed redirects (1) ==

    /old -> /bins.pdf
      5 hunts: 3 succeeded, 2 gave up
      3 visitors ended at /bins.pdf

    """
  with_tool(() => {
    expect run(log, "--site shire.example --pause 60s --trails 0")
      == CommandResult { stdout: expected }
  })
}
