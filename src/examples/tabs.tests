// Other tabs and pauses, and the visitors who are left unclear.
import server/scenarios { CommandResult }
import ../main { csv_header, run, with_tool }
import ../samples { log_of, three_visitors, unclear_hunt, visitors }

test "a download from a second tab on the home page gets no redirect" with scenarios {
  rows = "0 / 200; 20 / 200; 30 /news 200 /; 40 /old 404 /news; 50 / 200 /old;"
    + "60 /rates 200 /; 70 /rates.pdf 200 /rates"
  with_tool(() => {
    expect run(three_visitors(rows)).stdout
      .ends_with("/old (no hunt succeeded)\n  3 hunts: 3 couldn't be told from other tabs\n")
  })
}

test "a hunt carries on through another --site and a whole --pause, but no further" with scenarios {
  calendar = "0 /old 404; 60 /bins.pdf 200 /old"
  log = visitors("a b", calendar)
    + log_of(calendar, "c").replace("council.example", "WWW.Shire.example:443")
    + log_of("0 /old 404; 30 /rates 200; 61 /tip.pdf 200 /old", "d")
    + log_of("0 /old 404; 10 /tip.pdf 200 /old", "e").replace("council.example", "other.example")
  expected = """
    Found 5 hunts from 1 dead link.

    == Proposed redirects (1) ==

    /old -> /bins.pdf
      5 hunts: 3 succeeded, 2 gave up
      3 visitors ended at /bins.pdf

    """
  with_tool(() => {
    expect run(log, "--site shire.example --pause 60s --trails 0")
      == CommandResult { stdout: expected }
  })
}

test "a link gets no redirect if its unclear visitors could outvote the rest" with scenarios {
  log = three_visitors("0 /old 404; 5 /bins.pdf 200 /old")
    + visitors("di ed flo gus", unclear_hunt(0))
  expected = """
    Found 7 hunts from 1 dead link.

    == Other dead links (1) ==

    /old (too many hunts couldn't be told from other tabs)
      7 hunts: 3 succeeded, 4 couldn't be told from other tabs
      3 visitors ended at /bins.pdf

    """
  with_tool(() => {
    expect run(log, "--trails 0") == CommandResult { stdout: expected }
  })
}

test "a visitor is unclear only once, and not if they ever succeeded" with scenarios {
  log = three_visitors("0 /old 404; 5 /bins.pdf 200 /old")
    + visitors("di", unclear_hunt(0))
    + visitors("ann di", unclear_hunt(7200))
    + visitors("ed", "0 /old 404")
  (share, rows) = each((75, "/old,/bins.pdf,3,3\n"), (76, ""))
  with_tool(() => {
    expect run(log, "--csv --min-share {share}") == CommandResult { stdout: csv_header + rows }
  })
}
