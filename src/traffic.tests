import ./samples { entries_in, log_of, requests_of }

fn traffic_in(log: Str) -> Traffic {
  var traffic = Traffic.new()
  for entry in entries_in(log) { traffic.add(entry, log: 0) }
  traffic
}

fn visits_in(log: Str) -> List<Text> {
  var visits = List<Text>()
  traffic_in(log).each_visit(30m, visit => {
    pages = visit.requests.map(request => Text(request.address)).join(" ")
    visits.push("{visit.visitor} {pages}")
  })

  visits
}

test "a visit is put in order of time, and ends at a long pause" {
  log = log_of("3601 /d 200; 1800 /c 200; 0 /b 200; 0 /a 200")
  expect visits_in(log) == ["ann /a /b /c", "ann /d"]
}

test "a redirect that comes back to its own address is one load of the page" {
  (rows, visit) = each(
    ("0 / 200; 0 / 301; 5 /a 200 /", "ann / /a"),
    ("0 / 301; 0 / 308; 1 / 200", "ann /"),
    ("0 / 301; 0 /a 200; 1 / 200", "ann /a /"),
    ("0 / 301; 2 / 200", "ann / /"),
    ("0 / 200; 1 / 200", "ann / /"),
    ("0 / 301; 1 /a 200", "ann / /a"),
    ("0 / 301 /a; 1 / 200 /b", "ann / /"),
    ("0 POST /a 303 /a; 0 /a 200 /a", "ann /a /a"),
  )
  expect visits_in(log_of(rows)) == [visit]
}

test "each visitor, and each of their browsers, has its own visits" {
  log = log_of("0 /a 200") + log_of("1 /b 200", "bo") + log_of("2 /c 200", browser: "CUBOT X30")
  expect visits_in(log) == ["ann /a", "bo /b", "ann /c"]
}

test "robots and background requests make no visits, but show what's missing" {
  log = log_of("0 /a 404", browser: "Googlebot/2.1") + log_of("1 /b.png 404; 2 HEAD /c 404")
  expect visits_in(log).is_empty()
  expect traffic_in(log).views.merged.state(each("/a", "/b.png", "/c")) == :missing
}

test "more than 50 missing pages make a scan" {
  count = each(50, 51)
  misses = requests_of("0 /a 404;".repeat(count))
  expect Visit { visitor: "ann", requests: misses }.is_scan() == (count == 51)
}
