// Logs that overlap, come in any order, go through https or are damaged.
import server/scenarios { CommandResult, write_file }
import ../main { csv_header, run, with_tool }
import ../samples { calendar_hunt, log_of, three_visitors, visitors }

test "a hunt may span logs, which may come in any order or twice" with scenarios {
  with_tool(() => {
    write_file("first", three_visitors("0 /old 404; 5 /bins 200 /old"))
    write_file("second", three_visitors("9 /bins.pdf 200 /bins"))
    expect run("", "second first") == run(three_visitors(calendar_hunt))
    expect run("", "first second first second").stdout.contains("3 hunts: 3 succeeded")
  })
}

test "a log that's given twice doesn't get a divided link a redirect" with scenarios {
  others = ["di", "ed", "flo"].map(
    visitor => log_of("0 /waste 200; 5 /old 404 /waste; 15 /tip.pdf 200 /waste", visitor)
  )
  with_tool(() => {
    write_file("log", three_visitors(calendar_hunt) + others.join(""))
    expect run("", "log log").stdout.contains("/old (no destination has a large enough share)")
  })
}

test "a line that's twice in one log may still be two tabs" with scenarios {
  with_tool(() => {
    write_file("log", three_visitors("0 / 200; 0 / 200; 9 /old 404 /; 20 /rates.pdf 200 /"))
    expect run("", each("log", "log log")).stdout.contains("3 couldn't be told from other tabs")
  })
}

test "one request in two logs counts once, even if only one of them kept its slashes"
    with scenarios {
  rows = "0 /news 200; 10 /old 404 /news; 20 /bins.pdf 200 /news"
  with_tool(() => {
    write_file("a", three_visitors(rows))
    write_file("b", three_visitors("0 //news 200"))
    expect run("", "a b") == run("", "a")
  })
}

test "logs that overlap and are damaged still give a CSV, with the busiest link first"
    with scenarios {
  start = "0 /waste 200; 10 /old,bins 404 /waste;"
  early = visitors("a b c", start) + visitors("d e f", "0 /tip 404; 10 /tip.pdf 200 /tip")
  late = visitors("a b c", start + "20 /bins.pdf 200 /waste")
    + log_of("0 /tip 404; 10 /fees.pdf 200 /tip", "g")
  with_tool(() => {
    write_file("early.log", early + "rubbish\n")
    write_file("late.log", late)
    expect run("", "--csv late.log early.log") == CommandResult {
      exit_code: 1,
      stdout: csv_header + "/tip,/tip.pdf,3,4\n\"/old,bins\",/bins.pdf,3,3\n",
      stderr: "deadlink: early.log, line 13: it isn't in the combined log format\n"
        + "deadlink: left out 1 damaged line\n",
    }
  })
}

test "lines from the same second may come in either order" with scenarios {
  rows = each(
    "0 /old 404; 5 /waste 200 /old; 5 /bins 200 /waste",
    "0 /old 404; 5 /bins 200 /waste; 5 /waste 200 /old",
    "0 /bins 200 /old; 0 /old 404",
  )
  log = three_visitors("{rows}; 9 /bins.pdf 200 /bins")
  with_tool(() => { expect run(log).stdout.contains("/old -> /bins.pdf\n") })
}

test "of a visitor's two hunts in one second, the same one votes in either order" with scenarios {
  phone = log_of("0 /old 404; 5 /a.pdf 200 /old", browser: "Safari")
  laptop = log_of(each("0 /old 404; 5 /b.pdf 200 /old", "0 /old 404; 9 /a.pdf 200 /old"))
  with_tool(() => { expect run(phone + laptop) == run(laptop + phone) })
}

test "a redirect to https on the way in isn't taken for a second tab" with scenarios {
  log = three_visitors("0 / 301; 0 / 200; 10 /old 404 /; 20 /bins.pdf 200 /")
  with_tool(() => { expect run(log).stdout.contains("/old -> /bins.pdf\n") })
}

test "a redirect to https doesn't make a destination look as if it has moved" with scenarios {
  log = three_visitors(calendar_hunt) + log_of("99 /bins.pdf 301; 99 /bins.pdf 200", "di")
  with_tool(() => { expect run(log).stdout.contains("/old -> /bins.pdf\n") })
}

test "a damaged line is reported, and the rest is still used" with scenarios {
  with_tool(() => {
    write_file("log", "\nrubbish\n" + three_visitors(calendar_hunt))
    expect run("", "log") == CommandResult {
      exit_code: 1,
      stdout: run(three_visitors(calendar_hunt)).stdout,
      stderr: "deadlink: log, line 2: it isn't in the combined log format\n"
        + "deadlink: left out 1 damaged line\n",
    }
  })
}

test "a log whose lines start with the site's name isn't taken for one visitor's" with scenarios {
  lines = three_visitors(calendar_hunt).lines().map(line => "council.example:443 {line}")
  with_tool(() => {
    outcome = run(lines.join("\n"))
    expect outcome.exit_code == 1 and outcome.stdout == "Found 0 hunts from 0 dead links.\n"
    expect outcome.stderr.contains("line 1: it starts with the site's name, and not a visitor id")
  })
}

test "a line that isn't about a page changes nothing" with scenarios {
  log = three_visitors(calendar_hunt)
  with_tool(() => {
    expect run(log_of("99 OPTIONS /bins.pdf 404") + log) == run(log)
  })
}
