// Pages, files and forms that --not-answer names.
import server/scenarios { CommandResult }
import ../main { run, with_tool }
import ../samples { calendar_hunt, log_of, three_visitors, visitors }

test "--not-answer leaves a newsletter and a sign-in on the trail" with scenarios {
  log = three_visitors(
    "0 /old 404; 4 /newsletter.pdf 200 /old; 10 /login 200 /old; 20 POST /session 302 /login;"
      + "21 /rates 200 /login; 30 /rates.pdf 200 /rates"
  )
  expected = """
    Found 3 hunts from 1 dead link.

    == Proposed redirects (1) ==

    /old -> /rates.pdf
      3 hunts: 3 succeeded
      3 visitors ended at /rates.pdf
        Trail from 2027-01-04T00:00:00
           0s  /old (missing)
           4s  ├─ /newsletter.pdf
          10s  /login
          20s  ├─ POST /session (status 302)
          21s  /rates
          30s  /rates.pdf (downloaded)

    """
  with_tool(() => {
    expect run(log, "--not-answer /login --not-answer /newsletter.pdf --trails 1")
      == CommandResult { stdout: expected }
  })
}

test "--not-answer outranks --download and --form" with scenarios {
  (option, pattern, row) = each(
    ("--download /Māori/*", "/Māori/*", "/M%C4%81ori/41 200"),
    ("--download /maps/*.jpg", "/maps/*", "/maps/a.jpg 200"),
    ("--form /api/*", "/api/helpful", "POST /api/helpful 201"),
  )
  log = three_visitors("0 /old 404; 5 /bins 200 /old; 20 {row} /bins; 30 /bins.pdf 200 /bins")
  with_tool(() => {
    expect not run(log, option).stdout.contains("/old -> /bins.pdf\n")
    expect run(log, "{option} --not-answer {pattern}").stdout.contains("/old -> /bins.pdf\n")
  })
}

test "--not-answer hides no dead link or mended one, and brings in nothing" with scenarios {
  log = three_visitors("{calendar_hunt}; 6 /logo.png 404 /bins; 8 POST /api/track 200 /bins")
    + log_of("0 /login 404; 99 /login 200", "di")
  options = "--not-answer /old --not-answer /log* --not-answer *.png --not-answer /api/*"
  with_tool(() => { expect run(log, options) == run(log) })
}

test "--not-answer outranks --answer, and a page is read past its feedback box" with scenarios {
  log = visitors("a b", "0 /old 404; 5 /waste 200 /old; 20 POST /feedback 200 /waste")
    + log_of("0 /old 404 /news; 10 POST /feedback 200 /news; 20 /waste 200 /news", "c")
    + log_of("0 /old 404; 5 /contact 200 /old; 90 POST /contact 303 /contact", "d")
    + log_of("91 /contact/thanks 200 /contact", "d")
    + log_of("0 /old 404; 5 /sitemap 200 /old", "e")
  options = "--answer * --not-answer /feedback --not-answer /contact* --not-answer /sitemap "
    + "--not-answer /old --trails 0"
  expected = """
    Found 5 hunts from 1 dead link.

    == Proposed redirects (1) ==

    /old -> /waste
      5 hunts: 3 succeeded, 2 gave up
      3 visitors ended at /waste (3 only read it)

    """
  with_tool(() => {
    expect run(log, options) == CommandResult { stdout: expected }
  })
}
