// Robots and scans start no hunts, but can show that a page has gone.
import server/scenarios { CommandResult }
import ../main { csv_header, run, with_tool }
import ../samples { calendar_hunt, log_of, robot, three_visitors, visitors }

test "a robot's later 404 stops a redirect to that page" with scenarios {
  log = three_visitors(calendar_hunt) + log_of("99 /bins.pdf 404", "crawler", "Googlebot/2.1")
  with_tool(() => {
    expect run(log).stdout.contains("/old (its destination is now missing too)")
  })
}

test "a blocked robot says nothing about a link or its destination" with scenarios {
  log = visitors("a b c", "0 /old-bins 404; 5 /bins.pdf 200 /old-bins")
    + visitors("d e f", "0 /old-dogs 404; 5 /dogs.pdf 200 /old-dogs")
    + visitors("g h i", "0 /old-rates 404; 5 /rates.pdf 200 /old-rates")
    + log_of("97 /old-bins 403; 98 /bins.pdf 401; 99 /dogs.pdf 404; 100 /dogs.pdf 403", "r", robot)
    + log_of("99 /rates.pdf 403", "z")
  expected = """
    Found 9 hunts from 3 dead links.

    == Proposed redirects (1) ==

    /old-bins -> /bins.pdf
      3 hunts: 3 succeeded
      3 visitors ended at /bins.pdf

    == Other dead links (2) ==

    /old-dogs (its destination is now missing too)
      3 hunts: 3 succeeded
      3 visitors ended at /dogs.pdf

    /old-rates (its destination isn't known to work for everyone)
      3 hunts: 3 succeeded
      3 visitors ended at /rates.pdf

    """
  with_tool(() => {
    expect run(log, "--trails 0") == CommandResult { stdout: expected }
  })
}

test "a robot's redirect counts, even if the robot is then blocked" with scenarios {
  log = three_visitors(calendar_hunt) + log_of("99 /old 301; 99 /old 403", "r", robot)
  with_tool(() => { expect run(log).stdout.contains("/old (no longer missing)") })
}

test "a visit with 50 missing pages votes, and one with 51 is a scan" with scenarios {
  tries = List.filled_by(50, second => "{second} /old 404;").join("")
  log = visitors("a b", "0 /old 404; 10 /bins.pdf 200 /old")
    + log_of(tries + "60 /bins.pdf 200 /old", "c")
    + log_of(tries + "50 /old 404; 60 /tip.pdf 200 /old", "d")
  with_tool(() => {
    expect run(log, "--csv") == CommandResult {
      stdout: csv_header + "/old,/bins.pdf,3,3\n",
      stderr: "deadlink: left out 1 visit with too many missing pages for a person\n",
    }
  })
}
