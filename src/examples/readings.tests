// Pages that --answer names.
import server/scenarios { CommandResult }
import ../main { csv_header, run, with_tool }
import ../samples { calendar_hunt, log_of, three_visitors, visitors }

test "--answer counts the page that was read, and not its picture or another tab" with scenarios {
  log = three_visitors(
    "0 /old 404; 5 /search?q=pool 200 /old; 9 /leisure/gym 200 /search?q=pool;"
      + "20 /leisure/pool 200 /search?q=pool; 21 /leisure/pool.jpg 200 /leisure/pool;"
      + "60 /leisure/library 200"
  )
  expected = """
    Found 3 hunts from 1 dead link.

    == Proposed redirects (1) ==

    /old -> /leisure/pool
      3 hunts: 3 succeeded
      3 visitors ended at /leisure/pool (3 only read it)
        Trail from 2027-01-04T00:00:00
           0s  /old (missing)
           5s  /search?q=pool (search)
           9s  ├─ /leisure/gym
          20s  /leisure/pool (read)

    """
  with_tool(() => {
    expect run(log, "--answer /leisure/* --trails 1") == CommandResult { stdout: expected }
  })
}

test "readers outvote the few who went on to a file" with scenarios {
  pool = "0 /old 404; 9 /leisure/pool 200 /old"
  log = visitors("a b c d e f g", pool)
    + visitors("h i j", "{pool}; 40 /fees.pdf 200 /leisure/pool")
    + log_of("0 /old 404; 9 /news 200 /old", "k")
  with_tool(() => {
    expect run(log, "--csv") == CommandResult { stdout: csv_header + "/old,/fees.pdf,3,3\n" }
    expect run(log, "--answer /leisure/* --csv")
      == CommandResult { stdout: csv_header + "/old,/leisure/pool,7,10\n" }
  })
}

test "even the widest --answer leaves these hunts without a success" with scenarios {
  pool = "0 /old 404; 5 /pool 200 /old"
  log = log_of("{pool}; 9 / 200 /pool", "a")
    + log_of("0 /old 404; 5 /search?q=pool 200 /old", "b")
    + log_of("0 /old 404 /news; 5 /news 200 /old", "c")
    + log_of("{pool}; 9 /gym 500 /pool", "d")
    + log_of("{pool}; 9 /old 404", "e")
    + log_of("{pool}; 20 POST /search 200 /pool", "f")
    + log_of("0 /old 404 /dogs; 30 POST /dogs 303 /dogs; 31 /thanks 200 /dogs", "g")
    + log_of("0 / 200; 50 /old 404; 55 / 200 /old; 60 /pool 200 /; 70 /gym 200 /old", "h")
  expected = """
    Found 8 hunts from 1 dead link.

    == Other dead links (1) ==

    /old (no hunt succeeded)
      8 hunts: 7 gave up, 1 couldn't be told from other tabs

    """
  with_tool(() => {
    expect run(log, "--answer * --trails 0") == CommandResult { stdout: expected }
  })
}

test "a form and readings of its page add up" with scenarios {
  dogs = "0 /old 404; 5 /dogs 200 /old"
  log = log_of("{dogs}; 60 POST /dogs 303 /dogs; 61 /thanks 200 /dogs", "a")
    + log_of("{dogs}; 60 POST /dogs 422 /dogs", "b")
    + log_of("0 /old 404; 5 /pets 301 /old; 5 /dogs 200 /old", "c")
  expected = """
    Found 3 hunts from 1 dead link.

    == Proposed redirects (1) ==

    /old -> /dogs
      3 hunts: 3 succeeded
      3 visitors ended at /dogs (2 only read it)

    """
  with_tool(() => {
    expect run(log, "--answer * --trails 0") == CommandResult { stdout: expected }
  })
}

test "a file keeps its vote from a later reading, and a page that's read has to work"
    with scenarios {
  log = log_of("{calendar_hunt}; 80000 /old 404; 80005 /bins 200 /old", "a")
    + visitors("b c", "0 /old 404; 5 /bins 200 /old")
    + visitors("d e f", "0 /swim 404; 5 /pool 200 /swim")
    + log_of("500 HEAD /pool 404", "z")
  expected = """
    Found 7 hunts from 2 dead links.

    == Links whose visitors wanted different things (1) ==

    /old (no destination has a large enough share)
      4 hunts: 4 succeeded
      2 visitors ended at /bins (2 only read it)
      1 visitor ended at /bins.pdf

    == Other dead links (1) ==

    /swim (its destination is now missing too)
      3 hunts: 3 succeeded
      3 visitors ended at /pool (3 only read it)

    """
  with_tool(() => {
    expect run(log, "--answer /bins --answer /pool --trails 0")
      == CommandResult { stdout: expected }
  })
}
