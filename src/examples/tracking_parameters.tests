// A refused tracking parameter must not get a working page replaced.
import server/scenarios { CommandResult }
import ../main { run, with_tool }
import ../samples { hunts_in_turn, log_of, visitors }

test "a page that works without tracking parameters gets no redirect" with scenarios {
  log = hunts_in_turn("a b c", "/bins?fbclid=1", "/bins.pdf")
    + log_of("250 /bins 200", "x")
    + hunts_in_turn("d e f", "/dogs?utm_source=news", "/dogs.pdf")
    + log_of("99 /dogs 200", "y")
    + hunts_in_turn("g h i", "/pool?gclid=2", "/pool.pdf")
    + log_of("250 /pool 200; 260 HEAD /pool 404", "z")
  expected = """
    Found 9 hunts from 3 dead links.

    == Proposed redirects (2) ==

    /dogs -> /dogs.pdf
      3 hunts: 3 succeeded
      3 visitors ended at /dogs.pdf

    /pool -> /pool.pdf
      3 hunts: 3 succeeded
      3 visitors ended at /pool.pdf

    == Other dead links (1) ==

    /bins (it works without tracking parameters)
      3 hunts: 3 succeeded
      3 visitors ended at /bins.pdf

    """
  with_tool(() => {
    expect run(log, "--trails 0") == CommandResult { stdout: expected }
  })
}

test "a refused tracking parameter doesn't hide that a path serves pages with a query"
    with scenarios {
  log = hunts_in_turn("a b c", "/page.aspx", "/bins.pdf")
    + log_of("250 /page.aspx?id=7 200; 260 /page.aspx?id=7&fbclid=1 404", "x")
  with_tool(() => {
    expect run(log).stdout.contains("/page.aspx (a redirect could replace pages that work")
  })
}
