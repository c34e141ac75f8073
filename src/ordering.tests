import random
import ./samples { requests_of, session_id }

fn in_order(take requests: List<Request>) -> List<Request> {
  sort(edit requests)
  requests
}

test "within a second, requests go in the order that a browser would make them" {
  rows = each(
    "5 /bins 200 /old; 5 /bins.pdf 200 /bins",
    "5 /c 200; 5 /b 200 /c; 5 /a 200 /b",
    "5 POST /submit 303 /dogs; 5 /done 200 /dogs",
    "5 POST /submit 200 /dogs; 5 /dogs 200 /submit; 5 /a.pdf 200 /dogs",
    "5 /dogs 200 /old; 5 /dogs 200 /dogs",
    "5 / 301; 5 / 200",
  )
  expected = requests_of(rows)
  expect in_order(each(expected, expected.reversed())) == expected
}

test "a click waits for another tab's copy of its page" {
  expected = requests_of("5 /a 200 /old; 5 /z 200; 5 /a 200 /z; 5 /b 200 /a")
  expect in_order(expected.reversed()) == expected
}

test "requests that differ only in dropped parameters have one order" {
  rows = "5 /a?sid=2 200 /b; 5 /a 200 /b; 5 /a?sid=1 200 /b; 5 /a 200 /b?sid=2; 5 /a 200 /b?sid=1"
  logged = requests_of(rows, session_id)
  expect in_order(logged.reversed()) == in_order(logged)
}

type Page = a | b | c | d
type Reply = served | moved | posted
data Row { is_late: Bool, page: Page, reply: Reply, referrer: Page? }

fn requests_in(rows: [Row]) -> List<Request> {
  rows.flat_map(row => {
    second = if row.is_late { 6 } else { 5 }
    method = if row.reply == :posted { "POST" } else { "GET" }
    status = if row.reply == :moved { 301 } else { 200 }
    referrer = row.referrer.map(page => "/{page.name}") else ""
    requests_of("{second} {method} /{row.page.name} {status} {referrer}")
  })
}

test "any order of the same requests gives one history, with none lost" (
  rows: List<Row>,
  seed: u64,
) {
  logged = requests_in(rows)
  var shuffled = copy logged, rng = random.new(seed)
  rng.shuffle(edit shuffled)

  history = in_order(logged)
  expect in_order(shuffled) == history
  expect history.is_sorted_by(request => request.time)
  expect history.size == logged.size
  for request in logged {
    expect history.count(other => other == request) == logged.count(other => other == request)
  }
}

test "unless pages form a circle, none loads after a click on it in its second" (rows: List<Row>) {
  // Pages only link to those before them in the alphabet, against the order by address.
  downhill = rows.filter(row => row.referrer.map(page => Int(page) > Int(row.page)) else true)
  history = in_order(requests_in(downhill))
  for at, click in history {
    expect not history[at..].any(load => load.time == click.time and click.referrer == load.address)
  }
}
