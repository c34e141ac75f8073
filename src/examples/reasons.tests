// The reasons for having no redirect, and their order.
import server/scenarios { CommandResult }
import ../main { run, with_tool }
import ../samples {
  calendar_hunt, hunts_in_turn, log_of, robot, three_visitors, unclear_hunt, visitors,
}

test "a link with no redirect is told why" with scenarios {
  log = visitors("a b c", "0 /form 404; 10 /form?id=1 200 /form; 60 POST /send 303 /form?id=1")
    + visitors("d e f", "0 /mended 404; 10 /tip.pdf 200 /mended")
    + log_of("500 /mended 301", "x")
    + visitors("g h i", "0 /old-rates 404; 10 /rates.pdf 200 /old-rates")
    + log_of("500 /rates.pdf 301", "y")
    + visitors("j k l", "0 /page.aspx 404; 10 /bins.pdf 200 /page.aspx")
    + log_of("0 /page.aspx?id=7 200", "z")
    + visitors("m n", "0 /dogs 410; 10 /dogs.pdf 200 /dogs")
  expected = """
    Found 14 hunts from 5 dead links.

    == Other dead links (5) ==

    /form (a redirect could loop, as hunts end at this path with a query)
      3 hunts: 3 succeeded
      3 visitors ended at /form?id=1

    /mended (no longer missing)
      3 hunts: 3 succeeded
      3 visitors ended at /tip.pdf

    /old-rates (its destination now redirects)
      3 hunts: 3 succeeded
      3 visitors ended at /rates.pdf

    /page.aspx (a redirect could replace pages that work at this path with a query)
      3 hunts: 3 succeeded
      3 visitors ended at /bins.pdf

    /dogs (too few hunts agree)
      2 hunts: 2 succeeded
      2 visitors ended at /dogs.pdf

    """
  with_tool(() => {
    expect run(log, "--trails 0") == CommandResult { stdout: expected }
  })
}

test "a link gets no redirect while its path serves pages with a query" with scenarios {
  log = three_visitors("60 /page.aspx 404; 65 /bins.pdf 200 /page.aspx")
  (rows, redirects) = each(
    ("99 /page.aspx?id=7 200", 0),
    ("60 /page.aspx?id=7 200", 0),
    ("59 /page.aspx?id=7 200", 1),  // This may be from before the site was reorganized.
    ("99 /page.aspx?id=7 200; 100 /page.aspx?id=7 404", 1),
  )
  with_tool(() => {
    expect run(log + log_of(rows, "di"), "--csv").stdout.count("/page.aspx,") == redirects
  })
}

test "a mended link, a bad destination or a query comes before tracking, and unclear visitors after"
    with scenarios {
  log = hunts_in_turn("a b c", "/old?fbclid=1", "/bins.pdf") + visitors("d e", unclear_hunt(0))
  (rows, reason) = each(
    ("99 /old 200", "too many hunts couldn't be told from other tabs"),
    ("100 /old 200", "it works without tracking parameters"),
    ("100 /old 200; 101 /old 403", "it works without tracking parameters"),
    ("100 /old 200; 100 /old?id=7 200", "a redirect could replace pages that work"),
    ("100 /old 200; 400 /bins.pdf 404", "its destination is now missing too"),
    ("400 /old 200", "no longer missing"),
  )
  with_tool(() => {
    expect run(log + log_of(rows, "r", robot)).stdout.contains("/old ({reason}")
  })
}

test "being an error page comes after every other reason" with scenarios {
  log = three_visitors(calendar_hunt) + log_of("0 /a 302; 0 /b 302; 0 /c 302; 0 /old 404", "di")
  (others, reason) = each(
    (visitors("x y", unclear_hunt(0)), "too many hunts couldn't be told from other tabs"),
    (log_of("0 /old?id=7 200", "x"), "a redirect could replace pages that work"),
    (log_of("0 /old 404; 5 /a.pdf 200 /old", "x"), "several addresses are redirected to it"),
    (visitors("x y", "0 /old 404; 5 /a.pdf 200 /old"), "no destination has a large enough share"),
  )
  with_tool(() => { expect run(log + others).stdout.contains("/old ({reason}") })
}
