// Hunts against the model in browser.tests, which knows the tab that each request came from.
import random
import ../addresses { Address }
import ../browser { Browser, Fetch, Move, Page }
import ../hunts { Outcome, hunts_in }
import ../kinds { Patterns }
import ../samples { requests_of }
import ../traffic { Visit }

// With just these moves, the model can tell exactly which downloads are the hunt's.
type PlainMove = Move
  where it.action is :click(_) | :open_tab(_) | :type_in(_) | :go_back(false) | :download

test "a hunt that downloads never gives up, and gets its first file if no other tab is in the way" (
  first: Page,
  moves: List<PlainMove>,
  keeps_hunt_apart: Bool,
) {
  model = browser.browse_from_dead_link(first, moves, keeps_hunt_apart)
  hunted_files = model.fetches
    .filter(fetch => {
      model.loads[fetch.load].content == :file
        and model.is_past_dead_link(fetch.load)
        and not comes_too_soon(model, fetch)
    })
    .map(fetch => Address(model.loads[fetch.load].address))

  visit = Visit { visitor: "ann", requests: requests_of(model.rows()) }
  [hunt] = hunts_in(visit, 30m, Patterns {}) else panic("there's one dead link")
  if hunt.destination() is some(file) { expect hunted_files.has(file) }
  if hunt.outcome is :gave_up { expect hunted_files.is_empty() }
  if keeps_hunt_apart { expect hunt.destination() == hunted_files.first() }
}

test "hunts agree with a browser that came to its dead links by other pages" (
  before: List<Move>,
  after: List<Move>,
  do_pages_repeat: Bool,
  has_scripts: Bool,
) {
  dead_link = Move { tab: 0, action: :click_dead_link(:old_form), is_quick: false }
  check_hunts(before + [dead_link] + after, do_pages_repeat, has_scripts)
}

test "hunts agree with a browser that wanders for longer" (
  seed: u64,
  do_pages_repeat: Bool,
  has_scripts: Bool,
) {
  var rng = random.new(seed)
  for _ in 0..20 {
    check_hunts(browser.wander(edit rng), do_pages_repeat, has_scripts)
  }
}

type FalseSuccess { story: Text }
type FalseReading { page: Address, story: Text }
type WrongEnding { story: Text }

fn check_hunts(moves: [Move], do_pages_repeat: Bool, has_scripts: Bool) {
  model = browser.browse(moves, do_pages_repeat, has_scripts)
  check_endings(model, do_pages_repeat, ruled_out: [])
  check_endings(model, do_pages_repeat, ruled_out: ["/rates", "/submit/1", "/4", "/7", "/12"])
}

// An address is no answer if it begins with one of `ruled_out`.
fn check_endings(model: Browser, do_pages_repeat: Bool, ruled_out: [Text]) {
  patterns = Patterns { not_answer: ruled_out.map(prefix => "{prefix}*") }
  rows = model.rows()
  visit = Visit { visitor: "ann", requests: requests_of(rows) }

  // The model's visitor never tires. trails.tests tries the pause.
  found = hunts_in(visit, 24h, patterns)
  with_readings = hunts_in(visit, 24h, Patterns { ..patterns, answer: ["*"] })
  expect with_readings.size == found.size
  opened = visit.requests[0].time
  for load in model.loads {
    if load.content == :error { expect found.any(hunt => hunt.link == Address(load.address)) }
  }

  for at, hunt in found {
    dead = model.fetches.first_where(fetch => fetch.second == (hunt.began - opened).seconds())
      else panic("a hunt begins at a request")
    endings = model.fetches.map(fetch => fetch.load).filter(load => {
      model.loads[load].second > dead.second
        and ending_at(model, load, dead, ruled_out) is not none
        and may_be_hunting(model, load, dead)
    })

    story = "the hunt from second {dead.second} ended as {hunt.outcome} in {rows}"
    is_real = endings.any(load => ending_at(model, load, dead, ruled_out) == hunt.outcome)
    if hunt.destination() is not none and not is_real { fail FalseSuccess { story } }

    if with_readings[at].outcome is :read_page(page) {
      expect hunt.outcome == :gave_up and not begins_with_any(Text(page), ruled_out)
      if not may_have_read(model, page, dead) { fail FalseReading { page, story } }
    } else {
      expect with_readings[at] == hunt
    }

    first = endings.first() else continue
    if not do_pages_repeat and is_plain_to_see(model, first, dead) {
      if hunt.outcome != ending_at(model, first, dead, ruled_out) { fail WrongEnding { story } }
    }
  }
}

fn begins_with_any(address: Str, prefixes: [Text]) -> Bool {
  prefixes.any(prefix => address.starts_with(prefix))
}

// Whether the hunt loaded this page, no tab had before the dead link, and it doesn't hold the link.
fn may_have_read(model: Browser, page: Address, dead: Fetch) -> Bool {
  fetches = model.fetches.filter(fetch => Address(model.loads[fetch.load].address) == page)
  fetches.all(fetch => fetch.second > dead.second and model.loads[fetch.load].content == :page)
    and not model.fetches.any(fetch => is_try_on(model, fetch, Text(page), dead))
    and fetches.any(
      fetch => may_be_hunting(model, fetch.load, dead) and not comes_too_soon(model, fetch)
    )
}

// Whether this came under 3 seconds after the page that it was clicked on was last fetched.
fn comes_too_soon(model: Browser, click: Fetch) -> Bool {
  page = model.loads[model.loads[click.load].parent else return false].address
  model.fetches.any(fetch => {
    model.loads[fetch.load].address == page and 0 < click.second - fetch.second < 3
  })
}

// How the hunt would end if this load were its own.
fn ending_at(model: Browser, at: Size, dead: Fetch, ruled_out: [Text]) -> Outcome? {
  load = model.loads[at]
  if begins_with_any(load.address, ruled_out) { return none }
  if comes_too_soon(model, Fetch { load: at, second: load.second }) { return none }
  if load.content == :file { return :downloaded(Address(load.address)) }
  if load.content != :sent_form { return none }
  form = model.loads[try load.parent]
  if form.content != :page or begins_with_any(form.address, ruled_out) { return none }
  is_surrender = model.fetches.any(fetch => {
    dead.second <= fetch.second < load.second and is_try_on(model, fetch, form.address, dead)
  })

  if is_surrender { :gave_up } else { :completed_form(Address(form.address)) }
}

// Whether this fetched the hunt's dead link from that page.
fn is_try_on(model: Browser, fetch: Fetch, page: Str, dead: Fetch) -> Bool {
  load = model.loads[fetch.load]
  load.address == model.loads[dead.load].address
    and model.loads[load.parent else return false].address == page
}

// Whether the load came from the dead link, or from what NOTES.md lets pass for a back step.
fn may_be_hunting(model: Browser, at: Size, dead: Fetch) -> Bool {
  load = model.loads[at]
  if load.address == model.loads[dead.load].address { return true }
  if load.second < dead.second { return false }
  way_in = model.way_to(dead.load)
  parent = load.parent else return load.address == model.loads[way_in[way_in.size - 1]].address
  has_returned = model.fetches.any(fetch => {
    dead.second < fetch.second < load.second
      and model.loads[fetch.load].address == model.loads[parent].address
  })

  // Following a link of the way in again is logged just as going back to its page is.
  is_retraced = way_in.any(step => {
    model.loads[step].parent == parent and model.loads[step].address == load.address
  })

  parent == way_in[0]
    or (way_in.has(parent) and has_returned)
    or is_retraced
    or may_be_hunting(model, parent, dead)
}

// Whether the log leaves no doubt that this load is the hunt's.
fn is_plain_to_see(model: Browser, at: Size, dead: Fetch) -> Bool {
  if dead.second != model.loads[dead.load].second { return false }
  if model.way_to(at).has(dead.load) { return true }

  way_in = model.way_to(dead.load)
  var has_gone_back = false, pages_fetched_again = 0
  for fetch in model.fetches {
    load = model.loads[fetch.load]
    if fetch.second <= dead.second {
      if way_in.has(fetch.load) and fetch.second != load.second { return false }
    } else if model.way_to(fetch.load).has(dead.load) {
      if has_gone_back { return false }
    } else if way_in.find(fetch.load) is some(steps_back) {
      if steps_back > pages_fetched_again { return false }
      pages_fetched_again = max(pages_fetched_again, steps_back + 1)
      has_gone_back = true
    } else if fetch.load != dead.load
        and way_in.find(load.parent else continue) is some(steps_back) {
      if steps_back >= max(pages_fetched_again, 1) or fetch.second < dead.second + 3 {
        return false
      }

      has_gone_back = true
    }
  }

  true
}
