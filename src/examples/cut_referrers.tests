// Logs whose referrers are cut to the host.
import server/scenarios { CommandResult }
import ../main { csv_header, cut_referrers, run, with_tool }
import ../samples { log_of, robot, three_visitors, visitors }

test "a log whose referrers are cut to the host is refused" with scenarios {
  log = three_visitors("0 / 200; 5 /rates 200 /; 10 /old 404 /; 30 /rates.pdf 200 /")
    + visitors(
      "d e f g h",
      "0 /news 200; 1 /font.woff2 200 /site.css; 9 /pool 200 /; 20 /library 200 /",
    )
    + log_of("0 /guide.pdf 200; 30 /pool 200 /guide.pdf", "i")
    + log_of("50 /pool 200 /news", "r", robot)
  with_tool(() => {
    expect run(log, each("", "--csv")) == CommandResult { exit_code: 2, stderr: cut_referrers }
  })
}

test "19 clicks on the home page are too few to seem cut" with scenarios {
  log = three_visitors("0 / 200; 10 /old 404 /; 30 /bins.pdf 200 /")
    + visitors("d e f g h i j k l m n o p", "9 /pool 200 /")
  with_tool(() => {
    expect run(log, "--csv") == CommandResult { stdout: csv_header + "/old,/bins.pdf,3,3\n" }
  })
}

test "referrers seem cut from exactly 20 clicks and 95%, even with damaged lines" with scenarios {
  (cut, whole, exit_code) = each((19, 0, 1), (20, 0, 2), (19, 1, 2), (37, 2, 1), (38, 2, 2))
  log = log_of("0 /pool 200 /;".repeat(cut) + "0 /pool 200 /news;".repeat(whole)) + "rubbish"
  with_tool(() => { expect run(log).exit_code == exit_code })
}
