// Drawn redirects around a dead link, and a model of which of them led to it.
import random
import server/scenarios
import ../main { run, with_tool }
import ../samples { calendar_hunt, log_of, robot, shuffled, visitors }

// One of the three visitors' requests, an hour after their hunts.
data Hop { visitor: Int, second: Int, method: Text, target: Text, status: Int, referrer: Text }

fn pick<T: Copy>(edit rng: random.Rng, choices: [T]) -> T { choices[rng.below(choices.size)] }

fn draw_hops(edit rng: random.Rng) -> List<Hop> {
  var hops = List<Hop>()
  for at in 0..rng.between(3, 16) {
    visitor = rng.below(3)
    second = 3600 + 10 * at
    referrer = pick<Text>(edit rng, ["", "/news"])
    target = pick<Text>(edit rng, ["/old", "/old", "/old", "/old?id=1", "/older"])
    hops.push(Hop {
      visitor,
      second,
      method: "GET",
      target,
      status: pick(edit rng, [404, 410]),
      referrer,
    })

    hops.push(Hop {
      visitor: if rng.chance(0.9) { visitor } else { rng.below(3) },
      second: second + pick(edit rng, [-2, -1, -1, 0, 0, 0, 1]),
      method: pick<Text>(edit rng, ["GET", "GET", "GET", "GET", "GET", "POST", "HEAD"]),
      target: pick<Text>(edit rng, ["/a", "/a?page=2", "/b.pdf", "/y", "/z", "/old?id=2"]),
      status: pick(edit rng, [301, 302, 303, 307, 308, 500]),
      referrer: if rng.chance(0.85) { referrer } else { "/rates" },
    })
  }

  hops
}

fn is_redirected_to(link: Str, hop: Hop, hops: [Hop]) -> Bool {
  hop.method == "GET" and hop.status is 301..=303 | 307 | 308 and hops.any(miss => {
    (miss.target == link and miss.status >= 404)
      and (miss.visitor == hop.visitor and miss.referrer == hop.referrer)
      and 0 <= miss.second - hop.second <= 1
  })
}

test "a link loses its redirect just when three other paths led people to it" (seed: u64)
    with scenarios {
  var rng = random.new(seed), log = visitors("v0 v1 v2", calendar_hunt)
  hops = draw_hops(edit rng)
  for hop in hops {
    row = "{hop.second} {hop.method} {hop.target} {hop.status} {hop.referrer}"
    log += log_of(row, "v{hop.visitor}")
  }

  // Neither a robot nor a scanner is a person.
  others = "0 /p 302; 0 /q 302; 0 /r 302; 0 /old 404;"
  log += log_of(others, "r", robot) + log_of(others + "0 /old 404;".repeat(50), "scanner")
  paths =
    hops.filter(hop => is_redirected_to("/old", hop, hops)).map(hop => Text(hop.target.cut('?').0))
  conclusion = if Set.of(paths).count(path => path != "/old") >= 3 {
    "(several addresses are redirected to it)"
  } else {
    "-> /bins.pdf"
  }

  with_tool(() => {
    expect run(shuffled(log, seed)).stdout.contains("\n/old {conclusion}\n")
  })
}
