// --drop-parameter, for drawn crowds.
import random
import server/scenarios
import ../crowds { Crowd, Errands }
import ../main { run, with_tool }
import ../samples { shuffled }

test "dropping parameters that no address has changes nothing" (errands: Errands) with scenarios {
  log = Crowd(errands).log
  absent = "--drop-parameter sid --drop-parameter ID --drop-parameter i --drop-parameter 1"
  options = each("--answer *", "--csv")
  with_tool(() => { expect run(log, "{options} {absent}") == run(log, options) })
}

// Puts a session id, spelled in some way, in some of the log's addresses and referrers.
fn with_stray_ids(log: Str, seed: u64) -> Text {
  var rng = random.new(seed), words = List<Text>()
  for word in log.split(' ') {
    if not (word.starts_with("/") or word.starts_with("\"https:")) or rng.chance(0.3) {
      words.push(word)
      continue
    }

    pair = ["sid=1", "sid", "%73id=&sid=2"][rng.below(3)]
    (path, query) = word.trim_suffix("\"").cut('?')
    quote = if word.ends_with("\"") { "\"" } else { "" }
    words.push("{path}?{pair}&{query else ""}&{pair}{quote}")
  }

  words.join(" ")
}

test "a dropped parameter is never printed" (errands: Errands, seed: u64) with scenarios {
  log = with_stray_ids(Crowd(errands).log, seed)
  options = "--drop-parameter sid --answer * --min-hunts 2 {each("--trails 9", "--csv")}"
  with_tool(() => {
    outcome = run(log, options)
    expect outcome.exit_code == 0 and not outcome.stdout.contains("sid")
    expect run(shuffled(log, seed), options) == outcome
  })
}
