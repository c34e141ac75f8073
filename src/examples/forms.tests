// Completed forms, --form and double clicks.
import server/scenarios { CommandResult }
import ../main { csv_header, run, with_tool }
import ../samples { log_of, three_visitors, visitors }

test "a hunt passes a search box and a refused try, and ends at its form" with scenarios {
  log = log_of(
    "0 /old 404; 5 /pets 200 /old; 15 POST /find 200 /pets; 20 /dogs/new 200 /find;"
      + "60 POST /dogs 422 /dogs/new; 90 POST /dogs 303 /dogs; 99 /privacy.pdf 200 /dogs",
    "a",
  )
    + log_of(
      "600 /old 404; 605 /pets 200 /old; 615 POST /find 200 /pets; 620 /dogs/new 200 /find;"
        + "660 POST /dogs 422 /dogs/new; 690 POST /dogs 303 /dogs; 699 /privacy.pdf 200 /dogs",
      "b",
    )
  expected = """
    Found 2 hunts from 1 dead link.

    == Proposed redirects (1) ==

    /old -> /dogs/new
      2 hunts: 2 succeeded
      2 visitors ended at /dogs/new
        Trail from 2027-01-04T00:10:00
           0s  /old (missing)
           5s  /pets
          15s  POST /find (search)
          20s  /dogs/new
          60s  POST /dogs (status 422)
          90s  POST /dogs (form completed)

    """
  with_tool(() => {
    expect run(log, "--min-hunts 2 --trails 1 --search /find") == CommandResult { stdout: expected }
  })
}

test "--form finds a form that's sent to /api/" with scenarios {
  log = three_visitors(
    "0 /old 404; 5 /pets 200 /old; 15 POST /api/track 200 /pets; 20 /dogs 200 /pets;"
      + "21 /api/forms/draft 404 /dogs; 80 POST /api/forms/dogs.json 201 /dogs;"
      + "110 /rates.pdf 200 /dogs"
  )
  with_tool(() => {
    expect run(log, "--csv --form /api/forms/*")
      == CommandResult { stdout: csv_header + "/old,/dogs,3,3\n" }
  })
}

test "--form doesn't take in a script, a refused form or an ignored path" with scenarios {
  log = three_visitors(
    "0 /old 404; 5 /bins 200 /old; 6 /api/draft 404 /bins; 7 POST /api/session 200 /bins;"
      + "15 POST /api/track 200 /bins; 30 POST /api/forms/bins 422 /bins; 50 /bins.pdf 200 /bins"
  )
  expected = """
    Found 3 hunts from 1 dead link.

    == Proposed redirects (1) ==

    /old -> /bins.pdf
      3 hunts: 3 succeeded
      3 visitors ended at /bins.pdf

    """
  with_tool(() => {
    expect run(log, "--trails 0 --form /api/* --ignore /api/track")
      == CommandResult { stdout: expected }
  })
}

test "a double click doesn't lose a completed form" with scenarios {
  extra = each(
    "",
    "60 POST /dogs 499 /dogs",
    "60 POST /dogs 308 /dogs",
    "10 /dogs 499 /old",
    "60 /dogs?sid=ID 200 /dogs",
  )
  log = visitors(
    "a b c",
    "0 /old 404; 10 /dogs 200 /old; {extra}; 61 POST /dogs 302 /dogs; 62 /thanks 200 /dogs;"
      + "70 /privacy.pdf 200 /thanks",
  )
  with_tool(() => {
    expect run(log, "--csv --drop-parameter sid")
      == CommandResult { stdout: csv_header + "/old,/dogs,3,3\n" }
  })
}

test "a double click doesn't lose a reading, or make a script's POST a form" with scenarios {
  log = visitors("a b c", "0 /old-pool 404; 10 /pool 200 /old-pool; 10 /pool 499 /old-pool")
    + visitors(
      "x y z",
      "0 /old-bins 404; 10 /waste 200 /old-bins; 11 POST /waste 499 /waste;"
        + "12 POST /waste 200 /waste; 30 /bins.pdf 200 /waste",
    )
  with_tool(() => {
    expect run(log, "--csv --answer /pool")
      == CommandResult { stdout: csv_header + "/old-bins,/bins.pdf,3,3\n/old-pool,/pool,3,3\n" }
  })
}
