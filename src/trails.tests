import random
import ./browser
import ./samples { requests_of, session_id }

// The place of each row, on the trail from the first missing page.
fn places_of(rows: Str) -> List<Place> {
  visit = requests_of(rows, session_id)
  start = visit.find_where(request => request.is_missing()) else panic("a row is a dead link")
  rebuild(visit, start, 30m)
}

test "a trail branches at extra tabs, and where the visitor went back to the search results" {
  rows = "0 /old 404; 5 /search?q=bins 200 /old; 9 /a 200 /search?q=bins; 9 /b 200 /search?q=bins;"
    + "20 /c 200 /a"
  expect places_of(rows) == [:dead_link, :click(0), :click(1), :click(1), :click(2)]
}

test "an unrelated tab stays off the trail, whether it was opened before or after" {
  rows = "0 /rates 200; 1 /old 404; 5 /rates.pdf 200 /rates; 6 /pets 200; 9 /dog.pdf 200 /pets"
  expect places_of(rows) == [:outside, :dead_link, :outside, :outside, :outside]
}

test "a click on a page that another tab also shows is unclear, and leads nowhere" {
  expect places_of("0 / 200; 1 /old 404; 5 / 200 /old; 9 /a 200 /; 12 /a.pdf 200 /a")
    == [:outside, :dead_link, :click(1), :unclear, :outside]
  expect places_of("1 /old 404; 5 / 200 /old; 6 /a 200 /; 7 / 200; 9 /b 200 /")
    == [:dead_link, :click(0), :click(1), :outside, :unclear]
}

test "another tab's page is noticed even if it came from the cache" {
  expect places_of("0 /rates 200 /; 1 /old 404; 5 / 200 /old; 9 /a 200 /")
    == [:outside, :dead_link, :click(1), :unclear]
  expect places_of("1 /old 404; 2 /rates 200 /; 5 / 200 /old; 9 /a 200 /")
    == [:dead_link, :outside, :click(0), :unclear]
}

test "reloading the dead link continues the trail" {
  expect places_of("0 /old 404; 2 /old 404; 5 / 200 /old") == [:dead_link, :dead_link, :click(1)]
}

test "a busy unrelated tab doesn't keep a trail alive" {
  expect places_of("0 /old 404; 900 /news 200; 1800 / 200 /old")[2] == :click(0)
  expect places_of("0 /old 404; 900 /news 200; 1801 / 200 /old")[2] == :outside
}

const way_to_dead_link = "0 / 200; 5 /waste 200 /; 10 /old 404 /waste;"

fn places_after_dead_link(rows: Str) -> List<Place> { places_of(way_to_dead_link + rows)[3..] }

test "the trail goes back to the page that held the dead link, and on from there" {
  expect places_after_dead_link("15 /bins 200 /waste; 20 /bins.pdf 200 /bins")
    == [:back_and_click, :click(3)]
}

test "the trail goes back through pages that are fetched again" {
  expect places_after_dead_link("12 /waste 304 /; 13 / 200; 20 /bins 200 /")
    == [:back(2), :back(3), :click(4)]
}

test "a page further back may be in another tab, unless the visitor is seen to return" {
  expect places_after_dead_link("20 /rates 200 /") == [:unclear]
  expect places_after_dead_link("15 / 200; 20 /rates 200 /") == [:unclear, :unclear]
  expect places_after_dead_link("15 / 200 /old; 20 /bins 200 /") == [:click(2), :click(3)]
}

test "a page that led to the dead link is unclear if another tab may have loaded it too" {
  before = each(
    "0 / 200; 20 / 200; 30 /news 200 /",
    "0 / 200; 0 / 200; 30 /news 200 /",
    "0 / 200; 30 /news 200 /; 35 / 200",
    "0 / 200; 5 /pets 200 /; 20 / 200 /pets; 30 /news 200 /",
    "0 /pets 200 /; 20 / 200; 30 /news 200 /",
  )
  places = places_of("{before}; 40 /old 404 /news; 50 / 200 /old; 60 /rates 200 /")
  expect places[places.size - 1] == :unclear
}

test "the way in is only trusted as far back as a page that was loaded twice" {
  // Either copy of / may have led to /news, so /pets may be another tab's.
  rows = "0 / 200; 5 /pets 200; 9 / 200 /pets; 30 /news 200 /; 40 /old 404 /news;"
  expect places_of(rows + "50 /pets 200 /old; 60 /dog.pdf 200 /pets")[5..] == [:click(4), :unclear]
  expect places_of(rows + "50 /bins.pdf 200 /news")[5..] == [:back_and_click]
}

test "a new tab on the page where the way in began passes for a back step" {
  expect places_of("0 / 200; 10 /old 404 /; 20 / 200; 30 /rates 200 /")[2..]
    == [:back(1), :click(2)]
}

test "a tab that was opened along with the dead link isn't a back step" {
  expect places_after_dead_link("12 /rates 200 /waste; 30 /rates.pdf 200 /rates")
    == [:unclear, :outside]
}

test "a click isn't a back step if the hunt then carries on from the dead link" {
  rows = "15 /search 200 /old; 20 /rates.pdf 200 /waste; 25 /bins 200 /search"
  expect places_after_dead_link(rows) == [:click(2), :unclear, :click(3)]
}

test "nor is it a back step if the hunt carries on only after a long pause" {
  rows = "1000 /rates.pdf 200 /waste; 2000 /search 200 /old"
  expect places_after_dead_link(rows) == [:unclear, :outside]
}

test "a tab that was opened on the way in stays off the trail, even if it loads again" {
  rows = "0 / 200; 2 /rates.pdf 200 /; 4 /pets 200 /; 10 /old 404 /; 20 /rates.pdf 206 /;"
    + "25 /dog.pdf 200 /pets"
  expect places_of(rows)[4..] == [:unclear, :outside]
}

test "dropping a parameter doesn't put another session's tab on the trail" {
  rows = each(
    "0 /old 404; 5 /pets?sid=1 200 /old; 9 /a 200 /pets?sid=2",
    "0 /old 404 /pets?sid=1; 9 /a 200 /pets?sid=2",
    "0 /old?sid=2 200; 5 /old?sid=1 404; 9 /a 200 /old?sid=2",
    "0 /old 404; 5 /old?sid=2 200; 9 /a 200 /old?sid=2",
    "0 /old?sid=1 404; 5 /old 200; 9 /a 200 /old",
  )
  expect places_of(rows).last() == :outside
}

test "another session's first page doesn't pass for a back step" {
  (own, other) = each(("/?sid=1", "/?sid=2"), ("/?sid=1", "/"), ("/", "/?sid=2"))
  expect places_of("0 {own} 200; 5 /old 404 {own}; 10 {other} 200; 20 /a 200 {other}")[2..]
    == [:outside, :unclear]
}

test "a trail carries on through its own copies of a page" {
  (rows, last) = each(
    ("0 /old?sid=1 404; 5 /a 200 /old", Place.click(0)),
    ("0 /old 404; 5 /a 200 /old?sid=1", Place.click(0)),
    ("0 /old?sid=1 404; 2 /old?sid=2 404; 5 /a 200 /old?sid=2", Place.click(1)),
    ("0 /old?sid=1 404; 2 /old?sid=2 200 /old?sid=1", Place.dead_link),
    ("0 /old 404; 2 /a?sid=1 200 /old; 4 /a?sid=2 200 /old; 9 /b 200 /a?sid=1", Place.click(2)),
    ("0 /old 404 /a?sid=1; 9 /b 200 /a?sid=1", Place.back_and_click),
    ("0 /a?sid=1 200; 5 /old 404 /a?sid=1; 9 /a?sid=1 200", Place.back(1)),
  )
  expect places_of(rows).last() == last
}

test "a page that two tabs loaded is unclear, whatever their dropped parameters" {
  rows = "0 /pets?sid=2 200; 1 /old 404; 5 /pets?sid=1 200 /old; 9 /a 200 /pets?sid={each(1, 2)}"
  expect places_of(rows).last() == :unclear
}

// The model knows each request's session, and a session is unrelated if it never meets the link.
test "a browser's unrelated sessions stay off the trail" (seed: u64, has_scripts: Bool) {
  var rng = random.new(seed)
  for _ in 0..20 {
    model =
      browser.browse(browser.wander(edit rng), do_pages_repeat: true, has_scripts: has_scripts)
    visit = requests_of(model.rows(has_session_ids: true), session_id)
    start = visit.find_where(request => request.is_missing()) else panic("it meets a dead link")
    var hunting = Set<Size>()
    for at, place in rebuild(visit, start, 24h) {
      session = model.session_of(model.fetches[at].load)
      if visit[at].address == visit[start].address { hunting.add(session) }
      if place.is_on_trail() { expect hunting.has(session) }
    }
  }
}

// drawn/tabs.tests checks hunts that never pause against the model, and this carries that over to
// the rest.
test "a pause only cuts a trail short, and never puts anything on it" (
  seed: u64,
  do_pages_repeat: Bool,
  has_scripts: Bool,
) {
  var rng = random.new(seed)
  for _ in 0..20 {
    visit =
      requests_of(browser.browse(browser.wander(edit rng), do_pages_repeat, has_scripts).rows())
    start = visit.find_where(request => request.is_missing()) else panic("it meets a dead link")
    whole = rebuild(visit, start, 24h)
    for at, place in rebuild(visit, start, rng.between(1, 40) * 1s) {
      expect place == :outside or place == whole[at]
    }
  }
}
