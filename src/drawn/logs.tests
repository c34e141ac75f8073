// How the same requests are logged mustn't change the report.
import random
import server/scenarios { write_file }
import ../crowds { Crowd, Errands }
import ../main { run, with_tool }
import ../samples { entries_in, log_of, requests_of, robot }

test "logs that overlap give the same report as one log" (errands: Errands, seed: u64)
    with scenarios {
  log = Crowd(errands).log
  var files = List.filled(3, Text("")), rng = random.new(seed)
  for line in log.lines() {
    surely_in = rng.below(files.size)
    for at in 0..files.size {
      if at == surely_in or rng.chance(0.4) { files[at] += "{line}\n" }
    }
  }

  with_tool(() => {
    write_file("a", files[0])
    write_file("b", files[1])
    write_file("c", files[2])
    expect run("", "a b c") == run(log)
  })
}

// Has some of the GETs come by http, and be redirected to https in that second or the one before.
// A server error or a robot's 403 is left alone, since the redirect would then be all that's known
// of the page.
fn with_detours(log: Str, seed: u64) -> Text {
  var detours = "", rng = random.new(seed)
  for line in log.lines() {
    entry = entries_in(line)[0]
    request = entry.request
    if request.method != :get or request.status == 500 or rng.chance(0.5) { continue }
    if entry.browser == robot and request.status == 403 { continue }
    second = max((request.time - requests_of("0 / 200")[0].time).seconds() - rng.below(2), 0)
    referrer = request.referrer.map(page => Text(page)) else ""
    target = line.words().get(6) else panic("a line has a target")
    detours += log_of("{second} {target} 301 {referrer}", entry.visitor, entry.browser)
  }

  detours + log
}

test "redirects to https change nothing in the report" (errands: Errands, seed: u64)
    with scenarios {
  log = Crowd(errands).log
  with_tool(() => { expect run(with_detours(log, seed)) == run(log) })
}
