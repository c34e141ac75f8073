import ./ordering
import ./samples { requests_of, session_id }

fn hunts_of(rows: Str, patterns: Patterns = Patterns {}) -> List<Hunt> {
  hunts_in(Visit { visitor: "ann", requests: requests_of(rows) }, 30m, patterns)
}

fn outcomes(rows: Str, patterns: Patterns = Patterns {}) -> List<Outcome> {
  hunts_of(rows, patterns).map(hunt => hunt.outcome)
}

// This puts the rows in order, and leaves out sid as --drop-parameter would.
fn outcomes_sorted_without_sid(rows: Str, patterns: Patterns = Patterns {}) -> List<Outcome> {
  var requests = requests_of(rows, session_id)
  ordering.sort(edit requests)
  hunts_in(Visit { visitor: "ann", requests }, 30m, patterns).map(hunt => hunt.outcome)
}

const any_page = Patterns { answer: ["*"] }

test "a hunt ends at its first download, and keeps its trail as far as that" {
  rows = "0 /old 404; 3 /news 200; 5 / 200 /old; 9 /a.pdf 200 /; 20 /b.pdf 200 /"
  expect outcomes(rows) == [:downloaded("/a.pdf")]
  expect hunts_of(rows)[0].trail.map(step => step.at) == [0, 2, 3]
  expect outcomes("0 /old 404 /waste; 9 /a.pdf 206 /waste") == [:downloaded("/a.pdf")]
}

test "a completed form leads to the form's own page, even after a refused try" {
  start = "0 /old 404; 5 /dogs 200 /old;"
  expect outcomes(start + "60 POST /submit 303 /dogs; 60 /thanks 200 /dogs")
    == [:completed_form("/dogs")]
  expect outcomes(start + "60 POST /dogs 422 /dogs; 90 POST /dogs 200 /dogs")
    == [:completed_form("/dogs")]
}

test "a form that comes back at another address still leads to its own page" {
  start = "0 /old 404; 5 /dogs/new 200 /old; 60 POST /dogs 422 /dogs/new;"
  tries = each("90 POST /dogs 303 /dogs", "70 POST /check 400 /dogs; 90 POST /save 200 /check")
  expect outcomes(start + tries) == [:completed_form("/dogs/new")]
  expect outcomes("0 /a 200; 9 /old 404 /a; 60 POST /submit 422 /a; 90 POST /submit 303 /submit")
    == [:gave_up]
}

test "a form that answers with a file leads to the form, as the file can't be linked to" {
  expect outcomes("0 /old 404; 5 /bins 200 /old; 60 POST /calendar.pdf {each(200, 303)} /bins")
    == [:completed_form("/bins")]
}

test "a form on any error page only gives feedback, however often it's sent" {
  rest = each(
    "5 /tip 500 /old; 60 POST /feedback 303 /tip",
    "5 /tip 403 /old; 60 POST /feedback 303 /tip",
    "30 POST /feedback 200 /old; 60 POST /feedback 303 /feedback",
  )
  expect outcomes("0 /old 404; {rest}") == [:gave_up]
}

test "a search that the visitor makes after a form doesn't undo it" {
  expect outcomes("0 /old 404; 5 /dogs 200 /old; 60 POST /dogs 200 /dogs; 63 /search 200 /dogs")
    == [:completed_form("/dogs")]
}

test "a form counts after a search box, and a search box doesn't after another" {
  start = "0 /old 404; 5 / 200 /old; 30 POST / 302 /; 30 /search 200 /; 40 /dogs 200 /search;"
  expect outcomes(start + "90 POST /dogs 200 /dogs") == [:completed_form("/dogs")]
  expect outcomes(start + "90 POST /dogs 302 /dogs; 90 /search 200 /dogs") == [:gave_up]
}

test "these are all surrender" {
  rest = each(
    "",
    "5 /search?q=bins 200 /old; 9 /contact 200 /search?q=bins",
    "5 /a.pdf 500 /old",
    "5 /dogs 200 /old; 60 POST /dogs 422 /dogs",
    "5 /dogs 200 /old; 7 POST /beacon 200 /dogs",
    "30 POST /report-this-link 303 /old",
    "5 /search 200 /old; 30 POST /was-this-helpful 200 /search",
    "5 / 200 /old; 30 POST /search 200 /",
    "5 / 200 /old; 30 POST / 302 /; 30 /search?q=bins 200 /",
    "5 / 200 /old; 30 POST / 302 /; 30 /other-tab 200; 32 /search?q=bins 200 /",
  )
  expect outcomes("0 /old 404; {rest}") == [:gave_up]
}

test "finishing the form that held the dead link isn't finding what it linked to" {
  rows = "0 /apply 200; 9 /guide.pdf 404 /apply; 60 POST /apply 303 /apply;"
    + "60 /apply/2 200 /apply; 90 POST /apply/2 303 /apply/2"
  expect outcomes(rows) == [:gave_up]
}

test "every page where the hunt had clicked its dead link holds it" {
  (rows, endings) = each(
    ("20 /old 404 /dogs; 60 POST /send 302 /dogs; 70 /a.pdf 200 /dogs", "gave_up"),
    ("20 /old 499 /dogs; 60 POST /send 302 /dogs", "gave_up"),
    ("20 /old 404 /dogs; 50 POST /send 422 /dogs; 60 POST /send 302 /send", "gave_up"),
    ("20 POST /send 422 /dogs; 30 /old 404 /send; 60 POST /send 302 /send", "gave_up"),
    ("11 /old 404 /dogs", "gave_up"),
    ("11 /a.pdf 200 /dogs; 20 /old 404 /a.pdf; 30 /a.pdf 206 /a.pdf", "gave_up"),
    ("20 /old 404 /dogs; 30 /cats 200 /dogs; 60 POST /send 302 /cats", "/cats"),
    ("20 /old 404 /dogs; 30 /cats 200 /dogs", "/cats"),
    ("60 POST /send 302 /dogs; 70 /old 404 /dogs", "/dogs gave_up"),
    ("20 /older 404 /dogs; 60 POST /send 302 /dogs", "/dogs gave_up"),
  )
  found = hunts_of("0 /old 404; 10 /dogs 200 /old; {rows}", any_page)
  expect found.map(hunt => hunt.destination().map(to => Text(to)) else "{hunt.outcome}").join(" ")
    == endings
}

test "a form's first page can be read, if the dead link was only clicked on its refused try" {
  rows = "0 /old 404; 10 /dogs 200 /old; 20 POST /send 422 /dogs; 30 /old 404 /send;"
    + "40 /dogs 200 /old"
  expect outcomes(rows, any_page) == [:read_page("/dogs")]
}

test "a form that's no answer isn't a surrender after a later try, either" {
  rows = "0 /old 404; 10 /login 200 /old; 15 POST /session 401 /login; 20 /old 404 /session;"
    + "30 POST /session 302 /session; 40 /a.pdf 200 /session"
  expect outcomes(rows) == [:gave_up]
  expect outcomes(rows, Patterns { not_answer: ["/login"] }) == [:downloaded("/a.pdf")]
}

test "reading on in the document that held the dead link isn't finding what it linked to" {
  rows = "0 /guide.pdf 200; 10 /old 404 /guide.pdf; 20 /guide.pdf 206 /guide.pdf;"
  expect outcomes(rows) == [:gave_up]
  expect outcomes(rows + "30 /bins.pdf 200 /guide.pdf") == [:downloaded("/bins.pdf")]
}

test "a script or a feedback box on the page that held the dead link doesn't end the hunt" {
  rows = each(
    "0 /a 200; 9 /old 404 /a; 15 /a 200; 15 POST /stats 200 /a; 20 /bins.pdf 200 /a",
    "0 /search 200; 9 /old 404 /search; 15 POST /helpful 200 /search; 20 /bins.pdf 200 /search",
    "0 /a 404; 9 /old 404 /a; 15 POST /report-this-link 303 /a; 20 /bins.pdf 200 /a",
  )
  expect outcomes(rows).last() == :downloaded("/bins.pdf")
}

test "a download or a form in an unrelated tab isn't a success" {
  other_tab = each("30 /rates.pdf 200 /rates", "30 POST /pay 303 /rates")
  expect outcomes("0 /rates 200; 5 /old 404; {other_tab}") == [:gave_up]
  expect outcomes("0 /rates 200; 5 /old 404; 9 /rates 200 /old; {other_tab}") == [:unclear]
  expect outcomes("0 /rates 200; 5 /old 404; {other_tab}; 40 /bins.pdf 200 /old")
    == [:downloaded("/bins.pdf")]
}

test "reloading doesn't start another hunt, but returning after a success does" {
  expect outcomes("0 /old 404; 1 /old 404; 5 /a.pdf 200 /old; 60 /old 404; 61 /old 404")
    == [:downloaded("/a.pdf"), :gave_up]
}

test "a second dead link has its own hunt, which only its own branch can end" {
  start = "0 /old 404; 5 /a 200 /old; 6 /b 200 /old; 9 /older 410 /a;"
  expect outcomes(start + "20 /x.pdf 200 /older") == [:downloaded("/x.pdf"), :downloaded("/x.pdf")]
  expect outcomes(start + "20 /x.pdf 200 /b") == [:downloaded("/x.pdf"), :gave_up]
}

test "a hunt carries on through a download or a form that's no answer" {
  detour = each(
    "5 /no/news.pdf?v=2 200 /old",
    "5 /no/login?next=a 200 /old; 20 POST /session 302 /no/login?next=a",
    "5 /no/login 200 /old; 20 POST /session 401 /no/login; 30 POST /session 302 /session",
    "5 /waste 200 /old; 20 POST /no/feedback?page=7 200 /waste",
  )
  rows = "0 /old 404; {detour};"
  patterns = Patterns { not_answer: ["/other", "/no/*"] }
  expect outcomes(rows) != [:gave_up]
  expect outcomes(rows, patterns) == [:gave_up]
  expect outcomes(rows + "50 /old 404; 60 /a.pdf 200 /old", patterns) == [:downloaded("/a.pdf")]
}

test "a form that's no answer isn't a surrender, even if its page came from the cache" {
  rows = "{each("", "0 /news 200;")} 9 /old 404 /news; 20 POST /send 200 /news; 30 /a.pdf 200 /news"
  expect outcomes(rows) == [:gave_up]
  expect outcomes(rows, Patterns { not_answer: [each("/news", "/send")] })
    == [:downloaded("/a.pdf")]
}

test "a sign-in that was refused before the dead link isn't a surrender either" {
  rows = "0 /home 200; 5 /login 200 /home; 10 POST /session 401 /login;"
    + "20 /old 404 /session; 30 POST /session 302 /session; 31 /a.pdf 200 /session"
  expect outcomes(rows, Patterns { not_answer: ["/login"] }) == [:downloaded("/a.pdf")]
  expect outcomes(rows, Patterns { not_answer: ["/home"] }) == [:gave_up]
}

test "a page's own form still counts after its feedback box" {
  rows = "0 /old 404; 5 /dogs 200 /old; 20 POST /feedback 200 /dogs; 60 POST /dogs 303 /dogs"
  [hunt] =
    hunts_of(rows, Patterns { not_answer: ["/feedback"] }) else panic("there's one dead link")
  expect hunt.outcome == :completed_form("/dogs") and hunt.trail.size == 4
}

test "a sign-in's second step is no answer, but a refused form's next try is judged afresh" {
  (status, outcome) = each((200, Outcome.gave_up), (422, Outcome.completed_form("/rates")))
  rows = "0 /old 404; 5 /rates 200 /old; 20 POST /login {status} /rates; 40 POST /verify 302 /login"
  expect outcomes(rows, Patterns { not_answer: ["/login"] }) == [outcome]
}

test "a hunt reads its last page, and its trail ends there" {
  rest = each(
    "",
    "9 /book 302 /pool",
    "9 POST /book 422 /pool",
    "9 POST /book 404 /pool",
    "6 POST /stats 200 /pool",
    "7 /tour.mp4 206 /pool",
    "7 /tour.mp4 500 /pool",
    "7 /search?q=nearby 200 /pool",
    "7 /zones.kml 200 /pool",
    "9 POST /no/feedback 200 /pool; 10 /search 200",
    "9 /other-tab 200; 12 /gym 200 /other-tab",
    "900 /other-tab 200; 1806 /gym 200 /pool",
  )
  rows = "0 /old 404; 3 /gym 200 /old; 5 /pool {each(200, 304)} /old; {rest}"
  patterns = Patterns { ..any_page, not_answer: ["/no/*"] }
  expect outcomes(rows, patterns) == [:read_page("/pool")]
  expect hunts_of(rows, patterns)[0].trail.map(step => step.at) == [0, 1, 2]
  expect outcomes(rows, Patterns { answer: ["/gym"] }) == [:gave_up]
}

test "a quick GET is timed from its page's last load, and from nothing else" {
  (rows, file) = each(
    ("29 /waste 304 /old; 30 /a.pdf 200 /waste", "/b.pdf"),
    ("29 /old 404; 30 /a.pdf 200 /old", "/b.pdf"),
    ("29 POST /waste 422 /waste; 30 /a.pdf 200 /waste", "/b.pdf"),
    ("29 /waste 499 /old; 30 /a.pdf 200 /waste", "/a.pdf"),
    ("29 /waste?sid=1 200 /waste; 30 /a.pdf 200 /waste", "/a.pdf"),
    ("29 /tip 200 /waste; 30 /a.pdf 200 /waste", "/a.pdf"),
  )
  expect outcomes_sorted_without_sid("0 /old 404; 10 /waste 200 /old; {rows}; 40 /b.pdf 200 /waste")
    == [:downloaded(Address(file))]
}

test "a page that's reached quickly still leads on, and its form counts" {
  start = "0 /old 404; 1 /dogs 200 /old;"
  expect outcomes(start, any_page) == [:gave_up]
  expect outcomes(start + "9 /a.pdf 200 /dogs") == [:downloaded("/a.pdf")]
  expect outcomes(start + "60 POST /dogs 303 /dogs") == [:completed_form("/dogs")]
}

test "a try of the dead link that a reading passes over starts no new hunt" {
  rows = "0 /old 404; 5 /pool 200 /old; 6 /frame 200 /pool; 7 /old 404 /frame"
  expect outcomes(rows, any_page) == [:read_page("/pool")]
}

test "earlier pages aren't tried if the last can't be read" {
  last = each(
    "/ 200",
    "/?utm_source=logo 200",
    "/search?q=gym 200",
    "POST /search 200",
    "POST /search 302",
    "/gym 500",
    "/gym 204",
    "/gym 499",
    "/old 404",
    "/old 200",
    "/no/sitemap 200",
    "/no/news.pdf 200",
  )
  patterns = Patterns { ..any_page, not_answer: ["/no/*"] }
  expect outcomes("0 /old 404; 5 /pool 200 /old; 9 {last} /pool", patterns) == [:gave_up]
}

test "a page that the visit had met by the dead link isn't read, though another query is" {
  start = each(
    "0 /pool 200; 5 /old 404",
    "0 /pool 500; 5 /old 404",
    "0 POST /pool 303; 5 /old 404",
    "0 /gym 200 /pool; 5 /old 404",
    "5 /old 404 /pool",
  )
  expect outcomes("{start}; 9 /pool 200 /old", any_page) == [:gave_up]
  page = each("/pool?day=2", "/?page=2")
  expect outcomes("{start}; 9 {page} 200 /old", any_page) == [:read_page(Address(page))]
}

test "each hunt goes by what the visit had met when that hunt began" {
  rows = "0 /old 404; 5 /pool 200 /old; 9 /older 404 /pool; 15 /pool 200 /older"
  expect outcomes(rows, any_page) == [:read_page("/pool"), :gave_up]
}

test "an unclear hunt and a surrender at a form read nothing" {
  expect outcomes("0 / 200; 5 /old 404; 9 / 200 /old; 15 /a 200 /; 20 /pool 200 /old", any_page)
    == [:unclear]
  expect outcomes("0 /old 404 /dogs; 30 POST /dogs 303 /dogs; 31 /thanks 200 /dogs", any_page)
    == [:gave_up]
}

test "a page that asks for its own copy has loaded it, if a click names that copy" {
  rows = each(
    "60 /dogs?sid=1 200 /dogs; 61 POST /stats 200 /dogs?sid=1",
    "20 /dogs?sid=1 500 /dogs; 61 POST /feedback 200 /dogs?sid=1",
    "20 /dogs?sid=1 200 /dogs; 60 /dogs 200 /old; 61 POST /stats 200 /dogs?sid=1",
    "60 /dogs 200 /dogs; 61 POST /stats 200 /dogs",
  )
  expect outcomes_sorted_without_sid("0 /old 404; 10 /dogs 200 /old; {rows}") == [:gave_up]
}

// In each story, the visitor has /dogs open from second 10.
table Story  | rows: Str {
  form       | "0 /old 404; 10 /dogs 200 /old; 30 POST /dogs 302 /dogs"
  sent_away  | "0 /old 404; 10 /dogs 200 /old; 30 POST /send 200 /dogs"
  second_try | "0 /old 404; 10 /dogs 200 /old; 20 POST /send 422 /dogs; 30 POST /send 302 /send"
  script     | "0 /old 404; 10 /dogs 200 /old; 12 POST /dogs 200 /dogs"
  error_page | "0 /old 404; 10 /dogs 500 /old; 30 POST /send 200 /dogs"
  surrender  | "0 /dogs 200; 5 /old 404 /dogs; 30 POST /dogs 302 /dogs"
}

// A request that leaves the visitor on the page that they had.
table Stray     | row: Str {
  canceled_get  | "PAGE 499 PAGE"
  empty_get     | "PAGE 204 PAGE"
  moved_get     | "PAGE 302 PAGE"
  canceled_post | "POST PAGE 499 PAGE"
  empty_post    | "POST PAGE 204 PAGE"
  resent_post   | "POST PAGE 307 PAGE"
  moved_post    | "POST PAGE 308 PAGE"
  own_get       | "PAGE?sid=1 200 PAGE"
  own_error     | "PAGE?sid=2 500 PAGE"
}

type StraySecond = Int where 10 <= it <= 40

test "requests that load no page never change whether a form was completed" (
  strays: List<(StraySecond, Stray)>,
) {
  story = each(Story.all)
  rows = "{story.rows}; 40 /privacy.pdf 200 /dogs;"
  extra = strays.map(((second, stray)) => {
    page = if story == :second_try and second > 20 { "/send" } else { "/dogs" }
    "{second} {stray.row.replace("PAGE", page)}"
  })

  expect outcomes_sorted_without_sid(rows + extra.join(";")) == outcomes_sorted_without_sid(rows)
}

test "canceled requests for the last page never lose a reading" (seconds: List<StraySecond>) {
  extra = seconds.map(second => "{second} /dogs 499 /old").join(";")
  expect outcomes_sorted_without_sid("0 /old 404; 10 /dogs 200 /old; {extra}", any_page)
    == [:read_page("/dogs")]
}
