// Neither a file that a page loads by itself nor a page that holds the link is a success.
import server/scenarios { CommandResult }
import ../main { csv_header, run, with_tool }
import ../samples { three_visitors, visitors }

test "a file that a page loads by itself isn't what visitors wanted" with scenarios {
  map = "0 /old 404; 0 /alerts.csv 200 /old; 10 /waste 200 /old; 10 /zones.kml 200 /waste;"
  log = visitors("a b c", map + "30 /bins.pdf 200 /waste")
    + visitors("x y z", map + "30 /tip.pdf 200 /waste")
  expected = """
    Found 6 hunts from 1 dead link.

    == Links whose visitors wanted different things (1) ==

    /old (no destination has a large enough share)
      6 hunts: 6 succeeded
      3 visitors ended at /bins.pdf
      3 visitors ended at /tip.pdf

    """
  with_tool(() => {
    expect run(log, "--trails 0") == CommandResult { stdout: expected }
    expect run(log).stdout.contains("10s  /waste\n      10s  ├─ /zones.kml\n")
  })
}

test "what comes 3 seconds after its page counts, even if it also came sooner" with scenarios {
  (rows, redirect) = each(
    (
      "10 /leisure/pool 200 /old; 12 /leisure/tour.mp4 200 /leisure/pool",
      "/old,/leisure/pool,3,3\n",
    ),
    (
      "10 /waste 200 /old; 12 /media/hero.mp4 206 /waste; 13 /media/bins 200 /waste",
      "/old,/media/bins,3,3\n",
    ),
    ("10 /map 200 /old; 11 /zones.kml 200 /map; 40 /zones.kml 200 /map", "/old,/zones.kml,3,3\n"),
    ("10 /tip 200 /old; 11 /sites.kml 200 /tip", ""),
  )
  with_tool(() => {
    expect run(
      three_visitors("0 /old 404; {rows}"),
      "--csv --answer /leisure/* --download /media/*",
    ) == CommandResult { stdout: csv_header + redirect }
  })
}

test "a link isn't redirected to a page where its hunt clicked it again" with scenarios {
  log = visitors(
    "a b c",
    "0 /old-dogs 404; 10 /dogs 200 /old-dogs; 20 /old-dogs 404 /dogs; 60 POST /dogs 302 /dogs",
  )
    + visitors(
      "p q r",
      "0 /old-bins 404; 10 /bins 200 /old-bins; 20 /old-bins 404 /bins; 30 /bins 200 /old-bins",
    )
    + visitors(
      "x y z",
      "0 /old-tip 404; 10 /tip 200 /old-tip; 20 /old-tip 404 /tip; 30 /tip.pdf 200 /tip",
    )
  expected = """
    Found 9 hunts from 3 dead links.

    == Proposed redirects (1) ==

    /old-tip -> /tip.pdf
      3 hunts: 3 succeeded
      3 visitors ended at /tip.pdf

    == Other dead links (2) ==

    /old-bins (no hunt succeeded)
      3 hunts: 3 gave up

    /old-dogs (no hunt succeeded)
      3 hunts: 3 gave up

    """
  with_tool(() => {
    expect run(log, "--answer /bins --trails 0") == CommandResult { stdout: expected }
  })
}
