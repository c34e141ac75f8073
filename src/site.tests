import ./samples { requests_of }

test "the latest reply decides, in whatever order the logs come" {
  (rows, state) = each(
    ("0 /a 200; 9 /a 404", State.missing),
    ("0 /a 404; 9 /a 304", State.working),
    ("0 /a 200; 9 HEAD /a 410", State.missing),
    ("0 /a 404; 9 /a 301", State.redirecting),
    ("0 /a 200; 1 /a 301", State.redirecting),
    ("5 /a 301; 5 /a 200", State.working),
    ("0 /a 200; 9 /a 403", State.restricted),
    ("5 /a 200; 5 /a 404", State.missing),
    ("0 /a 404; 9 /a 404; 5 /a 200", State.missing),
    ("0 /a 200; 9 /a 503; 9 /b 404", State.working),
    ("0 /a 404; 9 POST /a 200", State.missing),
  )
  var site = Site.new()
  for request in each(requests_of(rows), requests_of(rows).reversed()) { site.observe(request) }
  expect site.state(Address("/a")) == state
  expect site.state(Address("/never-seen")) is none
}
