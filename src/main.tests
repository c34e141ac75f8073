// Runs the real main on a simulated machine, and tests its command line. Other tests of the whole
// tool have a file for each subject, with fixed cases in examples/ and generated ones in drawn/.
import server/scenarios { CommandResult, run_command }
import ./samples { calendar_hunt, log_of, three_visitors }

pub fn with_tool(scene: fn()) { scenarios.run(main, autostart: false, scene) }

pub fn run(log: Str, arguments: Str = "") -> CommandResult {
  run_command("--site council.example {arguments}", input: log)
}

pub const csv_header = "from,to,agreeing_visitors,successful_visitors\n"

pub const cut_referrers =
  "deadlink: the referrers seem to be cut to the host, so trails can't be rebuilt\n"

test "options change what counts" with scenarios {
  log = three_visitors(calendar_hunt) + log_of("0 /old 404; 3 /tip.pdf 200 /old", "di")
  (arguments, line) = each(
    ("", "/old -> /bins.pdf\n"),
    ("--min-hunts 4", "/old (too few hunts agree)\n"),
    ("--min-share 76", "/old (no destination has a large enough share)\n"),
    ("--pause 4s", "4 hunts: 1 succeeded, 3 gave up\n"),
    ("--download /bins", "/old -> /bins\n"),
    ("--ignore *.pdf", "/old (no hunt succeeded)\n"),
    ("--search *.pdf", "/old (no hunt succeeded)\n"),
  )
  with_tool(() => { expect run(log, arguments).stdout.contains(line) })
}

test "warns of a scan, and of a site that no referrer names" with scenarios {
  with_tool(() => {
    expect run(log_of("0 /admin 404;".repeat(51))) == CommandResult {
      stdout: "Found 0 hunts from 0 dead links.\n",
      stderr: "deadlink: left out 1 visit with too many missing pages for a person\n",
    }

    expect run_command("--site other.example", input: log_of(calendar_hunt)).stderr
      == "deadlink: no request came from a page on the site, so check --site\n"
  })
}

test "a wrong command line or a missing log exits with 2" with scenarios {
  arguments = each(
    "",
    "--site https://council.example",
    "--site a --min-hunts 1",
    "--site a --min-share 50",
    "--site a --pause 0s",
    "--site a --search find",
    "--site a --answer pool",
    "--site a --not-answer login",
    "--site a absent",
  )
  with_tool(() => {
    outcome = run_command(arguments)
    expect outcome.exit_code == 2 and outcome.stdout == ""
  })
}
