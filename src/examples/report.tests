// How the report and the CSV are written.
import server/scenarios { CommandResult }
import ../main { run, with_tool }
import ../samples { calendar_hunt, log_of, three_visitors, visitors }

test "reports each kind of link in its own section" with scenarios {
  log = three_visitors(calendar_hunt)
    + log_of("0 /old 404; 60 /pool 410", "di")
    + log_of("0 /forms 404; 5 /dogs 200 /forms; 50 POST /dogs 303 /dogs", "ed")
    + log_of("0 /forms 404; 5 /tree.pdf 200 /forms", "flo")
  expected = """
    Found 7 hunts from 3 dead links.

    == Proposed redirects (1) ==

    /old -> /bins.pdf
      4 hunts: 3 succeeded, 1 gave up
      3 visitors ended at /bins.pdf

    == Links whose visitors wanted different things (1) ==

    /forms (no destination has a large enough share)
      2 hunts: 2 succeeded
      1 visitor ended at /dogs
      1 visitor ended at /tree.pdf

    == Other dead links (1) ==

    /pool (no hunt succeeded)
      1 hunt: 1 gave up

    """
  with_tool(() => {
    expect run(log, "--trails 0") == CommandResult { stdout: expected }
  })
}

test "a redirect comes with its latest trails, which name no visitor" with scenarios {
  log = log_of("60 /old 404; 64 /bins.pdf 200 /old", "di") + three_visitors(calendar_hunt)
  expected = """
    /old -> /bins.pdf
      4 hunts: 4 succeeded
      4 visitors ended at /bins.pdf
        Trail from 2027-01-04T00:00:00
           0s  /old (missing)
           5s  /bins
           9s  /bins.pdf (downloaded)
        Trail from 2027-01-04T00:01:00
           0s  /old (missing)
           4s  /bins.pdf (downloaded)

    """
  with_tool(() => { expect run(log, "--trails 2").stdout.ends_with(expected) })
}

test "a trail shows its back steps and its side branches" with scenarios {
  log = log_of("0 /waste 200; 10 /old 404 /waste; 20 /bins 200 /waste; 30 /bins.pdf 200 /bins", "a")
    + log_of(
      "100 / 200; 105 /waste 200 /; 110 /old 404 /waste; 114 /waste 304 /; 118 / 200;"
        + "125 /bins 200 /; 135 /bins.pdf 200 /bins",
      "b",
    )
    + log_of(
      "200 /old 404; 205 /search?q=bins 200 /old; 209 /news 200 /search?q=bins;"
        + "213 /news/a 500 /news; 217 /news/b 200 /news; 221 /news/c 200 /news/b;"
        + "230 /bins.pdf 200 /search?q=bins",
      "c",
    )
  expected = """
    Found 3 hunts from 1 dead link.

    == Proposed redirects (1) ==

    /old -> /bins.pdf
      3 hunts: 3 succeeded
      3 visitors ended at /bins.pdf
        Trail from 2027-01-04T00:00:10
           0s  /old (missing)
          10s  back to /waste, then /bins
          20s  /bins.pdf (downloaded)
        Trail from 2027-01-04T00:01:50
           0s  /old (missing)
           4s  back to /waste
           8s  back to /
          15s  /bins
          25s  /bins.pdf (downloaded)
        Trail from 2027-01-04T00:03:20
           0s  /old (missing)
           5s  /search?q=bins (search)
           9s  ├─ /news
          13s  │  ├─ /news/a (status 500)
          17s  │  /news/b
          21s  │  /news/c
          30s  /bins.pdf (downloaded)

    """
  with_tool(() => { expect run(log) == CommandResult { stdout: expected } })
}

test "--csv lists only the proposed redirects" with scenarios {
  log = three_visitors("0 /a,b 404; 5 /bins.pdf 200 /a,b")
    + log_of("0 /a,b 404; 5 /tip.pdf 200 /a,b; 9 /pool 404", "di")
  expected = "from,to,agreeing_visitors,successful_visitors\n\"/a,b\",/bins.pdf,3,4\n"
  with_tool(() => {
    expect run(log, "--csv") == CommandResult { stdout: expected }
  })
}
