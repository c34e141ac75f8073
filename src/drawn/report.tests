// The whole report and the CSV, for drawn crowds.
import server/scenarios { CommandResult }
import ../crowds { Advice, Crowd, Errands }
import ../main { run, with_tool }
import ../samples { shuffled }

table Share      | percent: Int {
  usual          | 70
  bare_majority  | 51
  three_quarters | 75
  everyone       | 100
}

type FewHunts = Int where 2 <= it <= 4

test "the report and the CSV agree with a plain model, in any order of lines" (
  errands: Errands,
  min_hunts: FewHunts,
  share: Share,
  drawn_advice: Advice,
  seed: u64,
) with scenarios {
  advice = each(Advice {}, drawn_advice)
  crowd = Crowd(errands, advice)
  log = shuffled(crowd.log, seed)
  options = "--min-hunts {min_hunts} --min-share {share.percent} {advice.options()}"
  expected = crowd.printout(min_hunts, share.percent)
  with_tool(() => {
    expect run(log, "{options} --trails 0") == CommandResult { stdout: expected.report }
    expect run(log, "{options} --csv") == CommandResult { stdout: expected.csv }
    expect run(log, options) == run(crowd.log, options)
  })
}

test "printed redirects do no harm, and their trails lead where they say" (
  errands: Errands,
  drawn_advice: Advice,
  seed: u64,
) with scenarios {
  advice = each(Advice {}, drawn_advice)
  crowd = Crowd(errands, advice)
  log = shuffled(crowd.log, seed)
  with_tool(() => {
    csv = run(log, "--csv {advice.options()}").stdout
    redirects = csv.lines()[1..].map(row => row.split(',').list())
    for row in redirects {
      [from, to, ..] = row else panic("a row has two addresses")
      votes = crowd.votes(from)
      agreeing = votes.count(vote => vote == to)
      expect agreeing >= 3 and 10 * agreeing >= 7 * crowd.possible_voters(from)
      expect crowd.latest_status(from) is some(404 | 410) and crowd.latest_status(to) == 200
      expect not redirects.any(other => other[0] == to or other[0] == to.cut('?').0)
      expect not crowd.was_in_use_untracked(from, from)
      expect not crowd.was_in_use_untracked("{from}?id=1", from)
      expect not crowd.was_in_use_in_a_session(from, from)
      expect crowd.in_session(none).latest_status(to) is not some(403 | 404 | 410)
    }

    report = run(log, advice.options()).stdout
    expect report.lines().filter(line => line.contains(" -> ")).map(line => copy line)
      == redirects.map(row => "{row[0]} -> {row[1]}")
    for entry in report.split_text("\n\n") { check_trails(entry) }
  })
}

// Each trail starts at the entry's link, and ends at the destination that it's listed under.
fn check_trails(entry: Str) {
  link = entry.cut(' ').0
  for group in entry.split_text(" ended at ").list()[1..] {
    destination = group.cut('\n').0.cut(' ').0
    trails = group.split_text("Trail from ").list()[1..]
    expect 1 <= trails.size <= 3
    for trail in trails {
      expect trail.lines()[1].trim() == "0s  {link} (missing)"
      expect trail.contains("{destination} (downloaded)")
        or trail.contains("{destination} (read)")
        or (trail.contains("{destination}\n") and trail.contains("(form completed)"))
    }
  }
}
