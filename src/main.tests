// These tests run the real main on a simulated machine. So do those in examples/, which has fixed
// cases, and in drawn/, which has generated ones. Both have a file for each subject.
import server/scenarios { CommandResult, run_command }
import ./samples {
  calendar_hunt, hunts_in_turn, log_of, robot, three_visitors, unclear_hunt, visitors,
}

pub fn with_tool(scene: fn()) { scenarios.run(main, autostart: false, scene) }

pub fn run(log: Str, arguments: Str = "") -> CommandResult {
  run_command("--site council.example {arguments}", input: log)
}

pub const csv_header = "from,to,agreeing_visitors,successful_visitors\n"

pub const cut_referrers =
  "deadlink: the referrers seem to be cut to the host, so trails can't be rebuilt\n"

test "options change what counts" with scenarios {
  log = three_visitors(calendar_hunt) + log_of("0 /old 404; 3 /tip.pdf 200 /old", "di")
  (arguments, line) = each(
    ("", "/old -> /bins.pdf\n"),
    ("--min-hunts 4", "/old (too few hunts agree)\n"),
    ("--min-share 76", "/old (no destination has a large enough share)\n"),
    ("--pause 4s", "4 hunts: 1 succeeded, 3 gave up\n"),
    ("--download /bins", "/old -> /bins\n"),
    ("--ignore *.pdf", "/old (no hunt succeeded)\n"),
    ("--search *.pdf", "/old (no hunt succeeded)\n"),
  )
  with_tool(() => { expect run(log, arguments).stdout.contains(line) })
}

test "a link gets no redirect while its path serves pages with a query" with scenarios {
  log = three_visitors("60 /page.aspx 404; 65 /bins.pdf 200 /page.aspx")
  (rows, redirects) = each(
    ("99 /page.aspx?id=7 200", 0),
    ("60 /page.aspx?id=7 200", 0),
    ("59 /page.aspx?id=7 200", 1),  // This may be from before the site was reorganized.
    ("99 /page.aspx?id=7 200; 100 /page.aspx?id=7 404", 1),
  )
  with_tool(() => {
    expect run(log + log_of(rows, "di"), "--csv").stdout.count("/page.aspx,") == redirects
  })
}

test "a page that works without tracking parameters gets no redirect" with scenarios {
  log = hunts_in_turn("a b c", "/bins?fbclid=1", "/bins.pdf")
    + log_of("250 /bins 200", "x")
    + hunts_in_turn("d e f", "/dogs?utm_source=news", "/dogs.pdf")
    + log_of("99 /dogs 200", "y")
    + hunts_in_turn("g h i", "/pool?gclid=2", "/pool.pdf")
    + log_of("250 /pool 200; 260 HEAD /pool 404", "z")
  expected = """
    Found 9 hunts from 3 dead links.

    == Proposed redirects (2) ==

    /dogs -> /dogs.pdf
      3 hunts: 3 succeeded
      3 visitors ended at /dogs.pdf

    /pool -> /pool.pdf
      3 hunts: 3 succeeded
      3 visitors ended at /pool.pdf

    == Other dead links (1) ==

    /bins (it works without tracking parameters)
      3 hunts: 3 succeeded
      3 visitors ended at /bins.pdf

    """
  with_tool(() => {
    expect run(log, "--trails 0") == CommandResult { stdout: expected }
  })
}

test "a refused tracking parameter doesn't hide that a path serves pages with a query"
    with scenarios {
  log = hunts_in_turn("a b c", "/page.aspx", "/bins.pdf")
    + log_of("250 /page.aspx?id=7 200; 260 /page.aspx?id=7&fbclid=1 404", "x")
  with_tool(() => {
    expect run(log).stdout.contains("/page.aspx (a redirect could replace pages that work")
  })
}

test "a mended link, a bad destination or a query comes before tracking, and unclear visitors after"
    with scenarios {
  log = hunts_in_turn("a b c", "/old?fbclid=1", "/bins.pdf") + visitors("d e", unclear_hunt(0))
  (rows, reason) = each(
    ("99 /old 200", "too many hunts couldn't be told from other tabs"),
    ("100 /old 200", "it works without tracking parameters"),
    ("100 /old 200; 101 /old 403", "it works without tracking parameters"),
    ("100 /old 200; 100 /old?id=7 200", "a redirect could replace pages that work"),
    ("100 /old 200; 400 /bins.pdf 404", "its destination is now missing too"),
    ("400 /old 200", "no longer missing"),
  )
  with_tool(() => {
    expect run(log + log_of(rows, "r", robot)).stdout.contains("/old ({reason}")
  })
}

const dog_form_hunt = "0 /old 404; 5 /pets?sid=ID 200 /old; 12 /dogs?sid=ID 200 /pets?sid=ID;"
  + "70 POST /send?sid=ID 303 /dogs?sid=ID"

test "--drop-parameter leaves a session id out of destinations and trails" with scenarios {
  expected = """
    Found 3 hunts from 1 dead link.

    == Proposed redirects (1) ==

    /old -> /dogs
      3 hunts: 3 succeeded
      3 visitors ended at /dogs
        Trail from 2027-01-04T00:00:00
           0s  /old (missing)
           5s  /pets
          12s  /dogs
          70s  POST /send (form completed)

    """
  options = "--drop-parameter {each("sid", "%73id")} --trails 1"
  with_tool(() => {
    expect run(visitors("a b c", dog_form_hunt), options) == CommandResult { stdout: expected }
  })
}

test "hunts and votes add up, with and without the dropped parameters" with scenarios {
  link = "/old?member=ID&utm_source=news"
  log = visitors("a b c", "0 {link} 404; 5 /bins 200 {link}; 12 /bins.pdf?t=ID 200 /bins")
    + log_of("60 /old 404; 65 /bins 200 /old; 72 /bins.pdf 200 /bins", "d")
  with_tool(() => {
    expect run(log, "--drop-parameter member --drop-parameter t --csv")
      == CommandResult { stdout: csv_header + "/old,/bins.pdf,4,4\n" }
  })
}

test "paths and other parameters still make different destinations" with scenarios {
  forms: List<Text> = [
    "/form?lang=en&sid=a1&id=7",
    "/form?sid&lang=en&id=7",
    "/form?sid=1&lang=en&id=7&%73id=2",
    "/form?lang=en&id=7&SID=d4",
    "/form?lang=en&id=7&side=sid",
    "/form;sid=f6?lang=en&id=7",
  ]
  var log = ""
  for at, form in forms {
    log += log_of("0 /old 404; 5 /form 200 /old; 60 POST /send 303 /form", "v{at}")
      .replace("/form", form)
  }

  expected = """
    Found 6 hunts from 1 dead link.

    == Links whose visitors wanted different things (1) ==

    /old (no destination has a large enough share)
      6 hunts: 6 succeeded
      3 visitors ended at /form?lang=en&id=7
      1 visitor ended at /form;sid=f6?lang=en&id=7
      1 visitor ended at /form?lang=en&id=7&SID=d4
      1 visitor ended at /form?lang=en&id=7&side=sid

    """
  with_tool(() => {
    expect run(log, "--drop-parameter sid --trails 0") == CommandResult { stdout: expected }
  })
}

test "a dropped parameter doesn't make a search" with scenarios {
  results = "/search?q=pool&s=ID"
  log = visitors("a b c", "0 /old 404; 5 {results} 200 /old; 20 /pool?s=ID 200 {results}")
    + log_of("90 /pool 200", "z")
  expected = """
    Found 3 hunts from 1 dead link.

    == Proposed redirects (1) ==

    /old -> /pool
      3 hunts: 3 succeeded
      3 visitors ended at /pool (3 only read it)
        Trail from 2027-01-04T00:00:00
           0s  /old (missing)
           5s  /search?q=pool (search)
          20s  /pool (read)

    """
  with_tool(() => {
    expect run(log, "--drop-parameter s --answer /pool --trails 1")
      == CommandResult { stdout: expected }
  })
}

test "other parameters still make different dead links" with scenarios {
  log = log_of("0 /old?id=1&member=17 404", "a")
    + log_of("0 /old?member=18&id=1 404", "b")
    + log_of("0 /old?id=2&member=19 410", "c")
  expected = """
    Found 3 hunts from 2 dead links.

    == Other dead links (2) ==

    /old?id=1 (no hunt succeeded)
      2 hunts: 2 gave up

    /old?id=2 (no hunt succeeded)
      1 hunt: 1 gave up

    """
  with_tool(() => {
    expect run(log, "--drop-parameter member --trails 0") == CommandResult {
      stdout: expected,
      stderr: "deadlink: no request came from a page on the site, so check --site\n",
    }
  })
}

test "--drop-parameter has no wildcards" with scenarios {
  expected = """
    Found 3 hunts from 1 dead link.

    == Links whose visitors wanted different things (1) ==

    /old (no destination has a large enough share)
      3 hunts: 3 succeeded
      1 visitor ended at /dogs?sid=a1
      1 visitor ended at /dogs?sid=b2
      1 visitor ended at /dogs?sid=c3

    """
  with_tool(() => {
    expect run(visitors("a1 b2 c3", dog_form_hunt), "--drop-parameter si* --trails 0")
      == CommandResult { stdout: expected }
  })
}

test "--drop-parameter refuses what can't be a name" with scenarios {
  name = each("", "sid=a1", "a&b", "?sid", "sid#")
  with_tool(() => {
    outcome = run(visitors("a b c", dog_form_hunt), "--drop-parameter '{name}'")
    expect outcome.exit_code == 2 and outcome.stdout == ""
    expect outcome.stderr.contains("--drop-parameter must be a parameter's name")
  })
}

test "there's no redirect to a file that's refused without its token" with scenarios {
  log = visitors("a b c", "100 /old 404; 105 /bins.pdf?t=ID 200 /old")
  (rows, conclusion) = each(
    ("0 /bins.pdf 404", "(its destination is now missing too)"),
    ("0 HEAD /bins.pdf?fbclid=1 410", "(its destination is now missing too)"),
    ("200 /bins.pdf?t=z 404", "(its destination is now missing too)"),
    ("0 /bins.pdf 403", "(its destination isn't known to work for everyone)"),
    ("0 /bins.pdf 404; 50 /bins.pdf 200", "-> /bins.pdf"),
    ("0 /bins.pdf 404; 50 /bins.pdf?fbclid=1 200", "-> /bins.pdf"),
    ("0 /bins.pdf?t=z 404", "-> /bins.pdf"),
  )
  others = log_of(rows, "z")
  whole_log = each(others + log, log + others)
  with_tool(() => {
    expect run(whole_log, "--drop-parameter t").stdout.contains("/old {conclusion}\n")
  })
}

test "a destination may hand out its session id by a redirect" with scenarios {
  log = visitors(
    "a b c",
    "0 /old 404; 5 /dogs 302 /old; 5 /dogs?sid=ID 200 /old; 60 POST /send 303 /dogs?sid=ID",
  )
  with_tool(() => {
    expect run(log, "--drop-parameter sid").stdout.contains("/old -> /dogs\n")
  })
}

test "a link that only fails with some dropped parameters isn't replaced" with scenarios {
  in_use = "(a redirect could replace pages that work at this path with a query)"
  (link, rows, conclusion) = each(
    ("/old?", "250 /old 200", "(it works without tracking parameters)"),
    ("/old?", "100 /old?member=18 200", in_use),
    ("/old?", "250 /old?member=18&fbclid=1 200", in_use),
    ("/old?", "250 /old?id=7&fbclid=1 200; 260 /old?id=7&member=18 404", in_use),
    ("/old?id=1&", "250 /old?member=18&id=1 200", in_use),
    ("/old?id=1&", "250 /old?id=1&member=18 200; 260 /old?id=1&member=18&fbclid=1 404", in_use),
    ("/old?id=1&", "250 /old?member=18&id=2 200", "-> /bins.pdf"),
    ("/old?", "99 /old 200; 99 /old?member=18 200", "-> /bins.pdf"),
    ("/old?", "250 /old?member=18 200; 260 /old?member=18 404", "-> /bins.pdf"),
    ("/old?", "400 /old?member=18 200", "(no longer missing)"),
  )
  log = hunts_in_turn("a b c", "{link}member=17", "/bins.pdf") + log_of(rows, "r", robot)
  with_tool(() => {
    expect run(log, "--drop-parameter member").stdout.contains(" {conclusion}\n  3 hunts")
  })
}

test "another session's download or reading is no success" with scenarios {
  other_tab = each("/rates.pdf", "/rates")
  log = visitors("a b c", "0 /old 404; 5 /?sid=ID 200 /old; 9 {other_tab} 200 /?sid=earlier")
  with_tool(() => {
    expect run(log, "--drop-parameter sid --answer *").stdout
      .ends_with("/old (no hunt succeeded)\n  3 hunts: 3 gave up\n")
  })
}

test "the site's error page gets no redirect" with scenarios {
  log = log_of("0 /bin-days 302; 0 /not-found 404; 10 /bins.pdf 200 /not-found", "a")
    + log_of("0 /calendar 301; 1 /not-found 404; 10 /bins.pdf 200 /not-found", "b")
    + log_of("0 /news 200; 10 /rubbish 302 /news; 10 /not-found 404 /news", "c")
    + log_of("20 /bins.pdf 200 /not-found", "c")
    + log_of("0 /dog 301; 0 /old 404; 10 /dogs.pdf 200 /old", "d")
    + log_of("0 /dog?page=2 301; 0 /old 404; 10 /dogs.pdf 200 /old", "e")
    + log_of("0 /licence 302; 0 /old 404; 10 /dogs.pdf 200 /old", "f")
    + log_of("0 /cats 302; 2 /old 404; 12 /dogs.pdf 200 /old", "g")
  expected = """
    Found 7 hunts from 2 dead links.

    == Proposed redirects (1) ==

    /old -> /dogs.pdf
      4 hunts: 4 succeeded
      4 visitors ended at /dogs.pdf

    == Other dead links (1) ==

    /not-found (several addresses are redirected to it)
      3 hunts: 3 succeeded
      3 visitors ended at /bins.pdf

    """
  with_tool(() => {
    expect run(log, "--trails 0") == CommandResult { stdout: expected }
  })
}

test "being an error page comes after every other reason" with scenarios {
  log = three_visitors(calendar_hunt) + log_of("0 /a 302; 0 /b 302; 0 /c 302; 0 /old 404", "di")
  (others, reason) = each(
    (visitors("x y", unclear_hunt(0)), "too many hunts couldn't be told from other tabs"),
    (log_of("0 /old?id=7 200", "x"), "a redirect could replace pages that work"),
    (log_of("0 /old 404; 5 /a.pdf 200 /old", "x"), "several addresses are redirected to it"),
    (visitors("x y", "0 /old 404; 5 /a.pdf 200 /old"), "no destination has a large enough share"),
  )
  with_tool(() => { expect run(log + others).stdout.contains("/old ({reason}") })
}

test "a doubled slash doesn't get a working page replaced" with scenarios {
  log = visitors("a b c", "0 //bins 404; 5 /bins 200 //bins; 10 /calendar.pdf 200 /bins")
    + log_of("400 //bins 404", "d")
    + visitors("x y", "0 //old 404; 10 /dogs.pdf 200 //old")
    + log_of("0 /old 404; 10 /dogs.pdf 200 /old", "z")
  expected = """
    Found 7 hunts from 2 dead links.

    == Proposed redirects (1) ==

    /old -> /dogs.pdf
      3 hunts: 3 succeeded
      3 visitors ended at /dogs.pdf

    == Other dead links (1) ==

    /bins (it works without tracking parameters)
      4 hunts: 3 succeeded, 1 gave up
      3 visitors ended at /calendar.pdf

    """
  with_tool(() => {
    expect run(log, "--trails 0") == CommandResult { stdout: expected }
  })
}

test "a doubled slash doesn't get a missing page proposed" with scenarios {
  log = log_of("0 /files/bins.pdf 404", "d")
    + visitors("a b c", "100 /old 404; 110 /files//bins.pdf 200 /old")
    + visitors("x y z", "100 /gone 404; 110 /files//tip.pdf 200 /gone")
  with_tool(() => {
    expect run(log, "--csv") == CommandResult { stdout: csv_header + "/gone,/files/tip.pdf,3,3\n" }
  })
}

test "repeated slashes hold back a redirect for the reasons that dropped parameters do"
    with scenarios {
  in_use = "(a redirect could replace pages that work at this path with a query)"
  (rows, conclusion) = each(
    ("100 /a/old 200", "(it works without tracking parameters)"),
    ("100 /a//old 200", in_use),
    ("250 //a/old?id=7 200; 260 /a/old?id=7 404", in_use),
    ("99 /a/old 200; 99 /a//old 200", "-> /a/bins.pdf"),
    ("250 /a//old 200; 260 /a//old 404", "-> /a/bins.pdf"),
    ("400 /a//old 200", "(no longer missing)"),
    ("0 /a/bins.pdf 403", "(its destination isn't known to work for everyone)"),
    ("0 /a/bins.pdf?t=z 404", "(its destination is now missing too)"),
    ("0 /a//bins.pdf 404", "(its destination is now missing too)"),
    (
      "0 /a/bins.pdf 404; 9 //a/bins.pdf 200; 9 /a/bins.pdf?t=z 200",
      "(its destination is now missing too)",
    ),
    ("0 /a/bins.pdf 404; 9 /a/bins.pdf 200", "-> /a/bins.pdf"),
    ("0 /a/bins.pdf 301", "-> /a/bins.pdf"),
  )
  log = hunts_in_turn("a b c", "//a/old", "/a//bins.pdf?t=1") + log_of(rows, "z")
  with_tool(() => {
    expect run(log, "--drop-parameter t").stdout.contains("/a/old {conclusion}\n")
  })
}

test "a referrer needn't have the slashes that its page was asked for with" with scenarios {
  log = three_visitors("0 //old 404; 5 /a//bins 200 /old; 9 /bins.pdf 200 //a/bins")
  with_tool(() => { expect run(log).stdout.contains("/old -> /bins.pdf\n") })
}

test "warns of a scan, and of a site that no referrer names" with scenarios {
  with_tool(() => {
    expect run(log_of("0 /admin 404;".repeat(51))) == CommandResult {
      stdout: "Found 0 hunts from 0 dead links.\n",
      stderr: "deadlink: left out 1 visit with too many missing pages for a person\n",
    }

    expect run_command("--site other.example", input: log_of(calendar_hunt)).stderr
      == "deadlink: no request came from a page on the site, so check --site\n"
  })
}

test "a wrong command line or a missing log exits with 2" with scenarios {
  arguments = each(
    "",
    "--site https://council.example",
    "--site a --min-hunts 1",
    "--site a --min-share 50",
    "--site a --pause 0s",
    "--site a --search find",
    "--site a --answer pool",
    "--site a --not-answer login",
    "--site a absent",
  )
  with_tool(() => {
    outcome = run_command(arguments)
    expect outcome.exit_code == 2 and outcome.stdout == ""
  })
}

test "a link with no redirect is told why" with scenarios {
  log = visitors("a b c", "0 /form 404; 10 /form?id=1 200 /form; 60 POST /send 303 /form?id=1")
    + visitors("d e f", "0 /mended 404; 10 /tip.pdf 200 /mended")
    + log_of("500 /mended 301", "x")
    + visitors("g h i", "0 /old-rates 404; 10 /rates.pdf 200 /old-rates")
    + log_of("500 /rates.pdf 301", "y")
    + visitors("j k l", "0 /page.aspx 404; 10 /bins.pdf 200 /page.aspx")
    + log_of("0 /page.aspx?id=7 200", "z")
    + visitors("m n", "0 /dogs 410; 10 /dogs.pdf 200 /dogs")
  expected = """
    Found 14 hunts from 5 dead links.

    == Other dead links (5) ==

    /form (a redirect could loop, as hunts end at this path with a query)
      3 hunts: 3 succeeded
      3 visitors ended at /form?id=1

    /mended (no longer missing)
      3 hunts: 3 succeeded
      3 visitors ended at /tip.pdf

    /old-rates (its destination now redirects)
      3 hunts: 3 succeeded
      3 visitors ended at /rates.pdf

    /page.aspx (a redirect could replace pages that work at this path with a query)
      3 hunts: 3 succeeded
      3 visitors ended at /bins.pdf

    /dogs (too few hunts agree)
      2 hunts: 2 succeeded
      2 visitors ended at /dogs.pdf

    """
  with_tool(() => {
    expect run(log, "--trails 0") == CommandResult { stdout: expected }
  })
}

test "repeated slashes, session ids and tracking parameters don't hide each other's answers"
    with scenarios {
  log = visitors("a1 a2 a3", "100 /a 404; 110 /files//a.pdf?sid=ID 200 /a")
    + log_of("0 HEAD /files/a.pdf?sid=z 404", "z")
    + visitors("b1 b2 b3", "100 /b 404; 110 /files//b.pdf?sid=ID 200 /b")
    + log_of("0 HEAD /files//b.pdf 403", "z")
    + visitors("c1 c2 c3", "100 /c?sid=ID 404; 110 /c.pdf 200 /c?sid=ID")
    + log_of("150 HEAD //c?sid=z 200; 200 HEAD /c?sid=y 404", "z")
    + visitors("d1 d2 d3", "100 //d?fbclid=ID 404; 110 /d.pdf 200 //d?fbclid=ID")
    + log_of("150 HEAD /d 200; 200 HEAD /d?fbclid=z 404", "z")
    + visitors("e1 e2 e3", "100 //e?sid=ID 404; 110 /files//e.pdf?sid=ID 200 //e?sid=ID")
    + log_of("99 HEAD /e 200; 0 HEAD /files/e.pdf 404; 50 HEAD /files/e.pdf 200", "z")
  expected = """
    Found 15 hunts from 5 dead links.

    == Proposed redirects (1) ==

    /e -> /files/e.pdf
      3 hunts: 3 succeeded
      3 visitors ended at /files/e.pdf

    == Other dead links (4) ==

    /a (its destination is now missing too)
      3 hunts: 3 succeeded
      3 visitors ended at /files/a.pdf

    /b (its destination isn't known to work for everyone)
      3 hunts: 3 succeeded
      3 visitors ended at /files/b.pdf

    /c (a redirect could replace pages that work at this path with a query)
      3 hunts: 3 succeeded
      3 visitors ended at /c.pdf

    /d (it works without tracking parameters)
      3 hunts: 3 succeeded
      3 visitors ended at /d.pdf

    """
  with_tool(() => {
    expect run(log, "--trails 0 --drop-parameter sid") == CommandResult { stdout: expected }
  })
}
