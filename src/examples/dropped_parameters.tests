// Parameters that --drop-parameter names.
import server/scenarios { CommandResult }
import ../main { csv_header, run, with_tool }
import ../samples { hunts_in_turn, log_of, robot, visitors }

const dog_form_hunt = "0 /old 404; 5 /pets?sid=ID 200 /old; 12 /dogs?sid=ID 200 /pets?sid=ID;"
  + "70 POST /send?sid=ID 303 /dogs?sid=ID"

test "--drop-parameter leaves a session id out of destinations and trails" with scenarios {
  expected = """
    Found 3 hunts from 1 dead link.

    == Proposed redirects (1) ==

    /old -> /dogs
      3 hunts: 3 succeeded
      3 visitors ended at /dogs
        Trail from 2027-01-04T00:00:00
           0s  /old (missing)
           5s  /pets
          12s  /dogs
          70s  POST /send (form completed)

    """
  options = "--drop-parameter {each("sid", "%73id")} --trails 1"
  with_tool(() => {
    expect run(visitors("a b c", dog_form_hunt), options) == CommandResult { stdout: expected }
  })
}

test "hunts and votes add up, with and without the dropped parameters" with scenarios {
  link = "/old?member=ID&utm_source=news"
  log = visitors("a b c", "0 {link} 404; 5 /bins 200 {link}; 12 /bins.pdf?t=ID 200 /bins")
    + log_of("60 /old 404; 65 /bins 200 /old; 72 /bins.pdf 200 /bins", "d")
  with_tool(() => {
    expect run(log, "--drop-parameter member --drop-parameter t --csv")
      == CommandResult { stdout: csv_header + "/old,/bins.pdf,4,4\n" }
  })
}

test "paths and other parameters still make different destinations" with scenarios {
  forms: List<Text> = [
    "/form?lang=en&sid=a1&id=7",
    "/form?sid&lang=en&id=7",
    "/form?sid=1&lang=en&id=7&%73id=2",
    "/form?lang=en&id=7&SID=d4",
    "/form?lang=en&id=7&side=sid",
    "/form;sid=f6?lang=en&id=7",
  ]
  var log = ""
  for at, form in forms {
    log += log_of("0 /old 404; 5 /form 200 /old; 60 POST /send 303 /form", "v{at}")
      .replace("/form", form)
  }

  expected = """
    Found 6 hunts from 1 dead link.

    == Links whose visitors wanted different things (1) ==

    /old (no destination has a large enough share)
      6 hunts: 6 succeeded
      3 visitors ended at /form?lang=en&id=7
      1 visitor ended at /form;sid=f6?lang=en&id=7
      1 visitor ended at /form?lang=en&id=7&SID=d4
      1 visitor ended at /form?lang=en&id=7&side=sid

    """
  with_tool(() => {
    expect run(log, "--drop-parameter sid --trails 0") == CommandResult { stdout: expected }
  })
}

test "a dropped parameter doesn't make a search" with scenarios {
  results = "/search?q=pool&s=ID"
  log = visitors("a b c", "0 /old 404; 5 {results} 200 /old; 20 /pool?s=ID 200 {results}")
    + log_of("90 /pool 200", "z")
  expected = """
    Found 3 hunts from 1 dead link.

    == Proposed redirects (1) ==

    /old -> /pool
      3 hunts: 3 succeeded
      3 visitors ended at /pool (3 only read it)
        Trail from 2027-01-04T00:00:00
           0s  /old (missing)
           5s  /search?q=pool (search)
          20s  /pool (read)

    """
  with_tool(() => {
    expect run(log, "--drop-parameter s --answer /pool --trails 1")
      == CommandResult { stdout: expected }
  })
}

test "other parameters still make different dead links" with scenarios {
  log = log_of("0 /old?id=1&member=17 404", "a")
    + log_of("0 /old?member=18&id=1 404", "b")
    + log_of("0 /old?id=2&member=19 410", "c")
  expected = """
    Found 3 hunts from 2 dead links.

    == Other dead links (2) ==

    /old?id=1 (no hunt succeeded)
      2 hunts: 2 gave up

    /old?id=2 (no hunt succeeded)
      1 hunt: 1 gave up

    """
  with_tool(() => {
    expect run(log, "--drop-parameter member --trails 0") == CommandResult {
      stdout: expected,
      stderr: "deadlink: no request came from a page on the site, so check --site\n",
    }
  })
}

test "--drop-parameter has no wildcards" with scenarios {
  expected = """
    Found 3 hunts from 1 dead link.

    == Links whose visitors wanted different things (1) ==

    /old (no destination has a large enough share)
      3 hunts: 3 succeeded
      1 visitor ended at /dogs?sid=a1
      1 visitor ended at /dogs?sid=b2
      1 visitor ended at /dogs?sid=c3

    """
  with_tool(() => {
    expect run(visitors("a1 b2 c3", dog_form_hunt), "--drop-parameter si* --trails 0")
      == CommandResult { stdout: expected }
  })
}

test "--drop-parameter refuses what can't be a name" with scenarios {
  name = each("", "sid=a1", "a&b", "?sid", "sid#")
  with_tool(() => {
    outcome = run(visitors("a b c", dog_form_hunt), "--drop-parameter '{name}'")
    expect outcome.exit_code == 2 and outcome.stdout == ""
    expect outcome.stderr.contains("--drop-parameter must be a parameter's name")
  })
}

test "there's no redirect to a file that's refused without its token" with scenarios {
  log = visitors("a b c", "100 /old 404; 105 /bins.pdf?t=ID 200 /old")
  (rows, conclusion) = each(
    ("0 /bins.pdf 404", "(its destination is now missing too)"),
    ("0 HEAD /bins.pdf?fbclid=1 410", "(its destination is now missing too)"),
    ("200 /bins.pdf?t=z 404", "(its destination is now missing too)"),
    ("0 /bins.pdf 403", "(its destination isn't known to work for everyone)"),
    ("0 /bins.pdf 404; 50 /bins.pdf 200", "-> /bins.pdf"),
    ("0 /bins.pdf 404; 50 /bins.pdf?fbclid=1 200", "-> /bins.pdf"),
    ("0 /bins.pdf?t=z 404", "-> /bins.pdf"),
  )
  others = log_of(rows, "z")
  whole_log = each(others + log, log + others)
  with_tool(() => {
    expect run(whole_log, "--drop-parameter t").stdout.contains("/old {conclusion}\n")
  })
}

test "a destination may hand out its session id by a redirect" with scenarios {
  log = visitors(
    "a b c",
    "0 /old 404; 5 /dogs 302 /old; 5 /dogs?sid=ID 200 /old; 60 POST /send 303 /dogs?sid=ID",
  )
  with_tool(() => {
    expect run(log, "--drop-parameter sid").stdout.contains("/old -> /dogs\n")
  })
}

test "a link that only fails with some dropped parameters isn't replaced" with scenarios {
  in_use = "(a redirect could replace pages that work at this path with a query)"
  (link, rows, conclusion) = each(
    ("/old?", "250 /old 200", "(it works without tracking parameters)"),
    ("/old?", "100 /old?member=18 200", in_use),
    ("/old?", "250 /old?member=18&fbclid=1 200", in_use),
    ("/old?", "250 /old?id=7&fbclid=1 200; 260 /old?id=7&member=18 404", in_use),
    ("/old?id=1&", "250 /old?member=18&id=1 200", in_use),
    ("/old?id=1&", "250 /old?id=1&member=18 200; 260 /old?id=1&member=18&fbclid=1 404", in_use),
    ("/old?id=1&", "250 /old?member=18&id=2 200", "-> /bins.pdf"),
    ("/old?", "99 /old 200; 99 /old?member=18 200", "-> /bins.pdf"),
    ("/old?", "250 /old?member=18 200; 260 /old?member=18 404", "-> /bins.pdf"),
    ("/old?", "400 /old?member=18 200", "(no longer missing)"),
  )
  log = hunts_in_turn("a b c", "{link}member=17", "/bins.pdf") + log_of(rows, "r", robot)
  with_tool(() => {
    expect run(log, "--drop-parameter member").stdout.contains(" {conclusion}\n  3 hunts")
  })
}

test "another session's download or reading is no success" with scenarios {
  other_tab = each("/rates.pdf", "/rates")
  log = visitors("a b c", "0 /old 404; 5 /?sid=ID 200 /old; 9 {other_tab} 200 /?sid=earlier")
  with_tool(() => {
    expect run(log, "--drop-parameter sid --answer *").stdout
      .ends_with("/old (no hunt succeeded)\n  3 hunts: 3 gave up\n")
  })
}
