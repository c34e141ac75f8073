import ./samples { requests_of }

// The place of each row, on the trail from the first missing page.
fn places_of(rows: Str) -> List<Place> {
  visit = requests_of(rows)
  start = visit.find_where(request => request.is_missing()) else panic("a row is a dead link")
  rebuild(visit, start, 30m)
}

test "a trail branches at extra tabs, and where the visitor went back to the search results" {
  rows = "0 /old 404; 5 /search?q=bins 200 /old; 9 /a 200 /search?q=bins; 9 /b 200 /search?q=bins;"
    + "20 /c 200 /a"
  expect places_of(rows) == [:dead_link, :click(0), :click(1), :click(1), :click(2)]
}

test "an unrelated tab stays off the trail, whether it was opened before or after" {
  rows = "0 /rates 200; 1 /old 404; 5 /rates.pdf 200 /rates; 6 /pets 200; 9 /dog.pdf 200 /pets"
  expect places_of(rows) == [:outside, :dead_link, :outside, :outside, :outside]
}

test "a click on a page that another tab also shows is unclear, and leads nowhere" {
  expect places_of("0 / 200; 1 /old 404; 5 / 200 /old; 9 /a 200 /; 12 /a.pdf 200 /a")
    == [:outside, :dead_link, :click(1), :unclear, :outside]
  expect places_of("1 /old 404; 5 / 200 /old; 6 /a 200 /; 7 / 200; 9 /b 200 /")
    == [:dead_link, :click(0), :click(1), :outside, :unclear]
}

test "another tab's page is noticed even if it came from the cache" {
  expect places_of("0 /rates 200 /; 1 /old 404; 5 / 200 /old; 9 /a 200 /")
    == [:outside, :dead_link, :click(1), :unclear]
}

test "reloading the dead link continues the trail" {
  expect places_of("0 /old 404; 2 /old 404; 5 / 200 /old") == [:dead_link, :dead_link, :click(1)]
}

test "a busy unrelated tab doesn't keep a trail alive" {
  expect places_of("0 /old 404; 900 /news 200; 1800 / 200 /old")[2] == :click(0)
  expect places_of("0 /old 404; 900 /news 200; 1801 / 200 /old")[2] == :outside
}
