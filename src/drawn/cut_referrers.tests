// Drawn crowds whose referrers are cut to the host.
import server/scenarios { write_file }
import ../crowds { Crowd, Errands }
import ../main { cut_referrers, run, with_tool }
import ../samples { log_of, robot }

// These requests name a page of the site, but none is in a person's visit.
fn clicks_by_no_person(referrer: Str) -> Text {
  log_of("0 /pool 200 {referrer};".repeat(20), "r", robot)
    + log_of("0 /admin 404 {referrer};".repeat(51), "scanner")
    + log_of("0 /logo.png 200 {referrer}; 0 /track 200 {referrer};".repeat(20))
}

type FewClicks = Int where 0 <= it <= 6

test "a crowd's log is refused just when nearly all of 20 or more referrers are cut" (
  errands: Errands,
  whole: FewClicks,
  are_others_cut: Bool,
) with scenarios {
  var log = log_of("0 /pool 200 /?page=2;".repeat(whole), "di"), cut = 0
  for line in Crowd(errands).log.lines() {
    (start, path_onward) = line.cut_text("https://council.example/")
    log += start
    if path_onward is some(rest) {
      log += "https://council.example/{rest[rest.find_or_end('"')..]}"
      cut += 1
    }

    log += "\n"
  }

  is_refused = cut + whole >= 20 and cut >= 19 * whole
  with_tool(() => {
    write_file("log", log + clicks_by_no_person(if are_others_cut { "/" } else { "/news" }))
    outcome = run("", "--ignore /track log log")
    expect outcome.exit_code == if is_refused { 2 } else { 0 }
    expect outcome.stdout.is_empty() == is_refused
    expect outcome.stderr.ends_with(cut_referrers) == is_refused
  })
}
