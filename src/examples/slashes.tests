// Repeated slashes make one address, but can hold back a redirect.
import server/scenarios { CommandResult }
import ../main { csv_header, run, with_tool }
import ../samples { hunts_in_turn, log_of, three_visitors, visitors }

test "a doubled slash doesn't get a working page replaced" with scenarios {
  log = visitors("a b c", "0 //bins 404; 5 /bins 200 //bins; 10 /calendar.pdf 200 /bins")
    + log_of("400 //bins 404", "d")
    + visitors("x y", "0 //old 404; 10 /dogs.pdf 200 //old")
    + log_of("0 /old 404; 10 /dogs.pdf 200 /old", "z")
  expected = """
    Found 7 hunts from 2 dead links.

    == Proposed redirects (1) ==

    /old -> /dogs.pdf
      3 hunts: 3 succeeded
      3 visitors ended at /dogs.pdf

    == Other dead links (1) ==

    /bins (it works without tracking parameters)
      4 hunts: 3 succeeded, 1 gave up
      3 visitors ended at /calendar.pdf

    """
  with_tool(() => {
    expect run(log, "--trails 0") == CommandResult { stdout: expected }
  })
}

test "a doubled slash doesn't get a missing page proposed" with scenarios {
  log = log_of("0 /files/bins.pdf 404", "d")
    + visitors("a b c", "100 /old 404; 110 /files//bins.pdf 200 /old")
    + visitors("x y z", "100 /gone 404; 110 /files//tip.pdf 200 /gone")
  with_tool(() => {
    expect run(log, "--csv") == CommandResult { stdout: csv_header + "/gone,/files/tip.pdf,3,3\n" }
  })
}

test "repeated slashes hold back a redirect for the reasons that dropped parameters do"
    with scenarios {
  in_use = "(a redirect could replace pages that work at this path with a query)"
  (rows, conclusion) = each(
    ("100 /a/old 200", "(it works without tracking parameters)"),
    ("100 /a//old 200", in_use),
    ("250 //a/old?id=7 200; 260 /a/old?id=7 404", in_use),
    ("99 /a/old 200; 99 /a//old 200", "-> /a/bins.pdf"),
    ("250 /a//old 200; 260 /a//old 404", "-> /a/bins.pdf"),
    ("400 /a//old 200", "(no longer missing)"),
    ("0 /a/bins.pdf 403", "(its destination isn't known to work for everyone)"),
    ("0 /a/bins.pdf?t=z 404", "(its destination is now missing too)"),
    ("0 /a//bins.pdf 404", "(its destination is now missing too)"),
    (
      "0 /a/bins.pdf 404; 9 //a/bins.pdf 200; 9 /a/bins.pdf?t=z 200",
      "(its destination is now missing too)",
    ),
    ("0 /a/bins.pdf 404; 9 /a/bins.pdf 200", "-> /a/bins.pdf"),
    ("0 /a/bins.pdf 301", "-> /a/bins.pdf"),
  )
  log = hunts_in_turn("a b c", "//a/old", "/a//bins.pdf?t=1") + log_of(rows, "z")
  with_tool(() => {
    expect run(log, "--drop-parameter t").stdout.contains("/a/old {conclusion}\n")
  })
}

test "a referrer needn't have the slashes that its page was asked for with" with scenarios {
  log = three_visitors("0 //old 404; 5 /a//bins 200 /old; 9 /bins.pdf 200 //a/bins")
  with_tool(() => { expect run(log).stdout.contains("/old -> /bins.pdf\n") })
}

test "repeated slashes, session ids and tracking parameters don't hide each other's answers"
    with scenarios {
  log = visitors("a1 a2 a3", "100 /a 404; 110 /files//a.pdf?sid=ID 200 /a")
    + log_of("0 HEAD /files/a.pdf?sid=z 404", "z")
    + visitors("b1 b2 b3", "100 /b 404; 110 /files//b.pdf?sid=ID 200 /b")
    + log_of("0 HEAD /files//b.pdf 403", "z")
    + visitors("c1 c2 c3", "100 /c?sid=ID 404; 110 /c.pdf 200 /c?sid=ID")
    + log_of("150 HEAD //c?sid=z 200; 200 HEAD /c?sid=y 404", "z")
    + visitors("d1 d2 d3", "100 //d?fbclid=ID 404; 110 /d.pdf 200 //d?fbclid=ID")
    + log_of("150 HEAD /d 200; 200 HEAD /d?fbclid=z 404", "z")
    + visitors("e1 e2 e3", "100 //e?sid=ID 404; 110 /files//e.pdf?sid=ID 200 //e?sid=ID")
    + log_of("99 HEAD /e 200; 0 HEAD /files/e.pdf 404; 50 HEAD /files/e.pdf 200", "z")
  expected = """
    Found 15 hunts from 5 dead links.

    == Proposed redirects (1) ==

    /e -> /files/e.pdf
      3 hunts: 3 succeeded
      3 visitors ended at /files/e.pdf

    == Other dead links (4) ==

    /a (its destination is now missing too)
      3 hunts: 3 succeeded
      3 visitors ended at /files/a.pdf

    /b (its destination isn't known to work for everyone)
      3 hunts: 3 succeeded
      3 visitors ended at /files/b.pdf

    /c (a redirect could replace pages that work at this path with a query)
      3 hunts: 3 succeeded
      3 visitors ended at /c.pdf

    /d (it works without tracking parameters)
      3 hunts: 3 succeeded
      3 visitors ended at /d.pdf

    """
  with_tool(() => {
    expect run(log, "--trails 0 --drop-parameter sid") == CommandResult { stdout: expected }
  })
}
