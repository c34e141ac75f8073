// A dead link that the site sends other paths to.
import server/scenarios { CommandResult }
import ../main { run, with_tool }
import ../samples { log_of, visitors }

test "the site's error page gets no redirect" with scenarios {
  log = log_of("0 /bin-days 302; 0 /not-found 404; 10 /bins.pdf 200 /not-found", "a")
    + log_of("0 /calendar 301; 1 /not-found 404; 10 /bins.pdf 200 /not-found", "b")
    + log_of("0 /news 200; 10 /rubbish 302 /news; 10 /not-found 404 /news", "c")
    + log_of("20 /bins.pdf 200 /not-found", "c")
    + log_of("0 /dog 301; 0 /old 404; 10 /dogs.pdf 200 /old", "d")
    + log_of("0 /dog?page=2 301; 0 /old 404; 10 /dogs.pdf 200 /old", "e")
    + log_of("0 /licence 302; 0 /old 404; 10 /dogs.pdf 200 /old", "f")
    + log_of("0 /cats 302; 2 /old 404; 12 /dogs.pdf 200 /old", "g")
  expected = """
    Found 7 hunts from 2 dead links.

    == Proposed redirects (1) ==

    /old -> /dogs.pdf
      4 hunts: 4 succeeded
      4 visitors ended at /dogs.pdf

    == Other dead links (1) ==

    /not-found (several addresses are redirected to it)
      3 hunts: 3 succeeded
      3 visitors ended at /bins.pdf

    """
  with_tool(() => {
    expect run(log, "--trails 0") == CommandResult { stdout: expected }
  })
}
