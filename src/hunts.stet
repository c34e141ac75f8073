// Follows each trail from its dead link to a download, a completed form, a reading or surrender.
import ./addresses { Address, home_page }
import ./forms { Forms, OpenPage, SearchBoxes }
import ./holders { Holders, holder_of }
import ./kinds { Patterns, is_named }
import ./loads { Loads, are_loads_of, is_last_load, loads_in }
import ./requests { Request }
import ./traffic { Visit }
import ./trails { Place, reaction_time }

pub type Outcome =
  | downloaded(Address)
  | completed_form(Address)  // This is the page that shows the form, and not where it was sent.
  | read_page(Address)
  | gave_up
  | unclear  // The trail couldn't be told apart from the visitor's other tabs.

// A request on a trail, with its position in the visit.
pub data Step { at: Size, place: Place, request: Request }

pub data Hunt {
  link: Address,
  visitor: Text,
  began: Moment,
  outcome: Outcome,

  // Only a successful hunt has steps, and its last is the success. Copies of a hunt share them.
  trail: Frozen<List<Step>> = Frozen.of([]),
}

pub fn Hunt.destination(self) -> Address? {
  match @outcome {
    :downloaded(address) | :completed_form(address) | :read_page(address) => address
    :gave_up | :unclear => none
  }
}

pub fn Hunt.is_reading(self) -> Bool { @outcome is :read_page(_) }

// Whether the request at `end` is this success, and the same hunt was served its destination by a
// plain GET, as a redirected visitor will have to be.
spec fn is_own_success(outcome: Outcome, visit: [Request], start: Int, end: Int) -> Bool {
  is_own(visit, start, end) and achieves(visit, end, outcome) and any shown in 0..=end {
    is_own(visit, start, shown) and serves(visit[shown], outcome)
  }
}

// Whether the request at `at` can't be in a tab that's unrelated to the dead link at `start`.
spec fn is_own(visit: [Request], start: Int, at: Int) -> Bool {
  0 <= at < visit.size and every others: Set<Int> {
    if trails.are_unrelated(others, visit, start) { not others.has(at) }
  }
}

spec fn achieves(visit: [Request], at: Int, outcome: Outcome) -> Bool {
  visit.get(at) is some(request) and match outcome {
    :downloaded(_) => request.kind == :download and serves(request, outcome)
    :completed_form(form) => request.status is 200 | 201 | 302 | 303 and sends(visit, at, form)
    :read_page(_) => request.kind == :page and serves(request, outcome)
    :gave_up | :unclear => false
  }
}

spec fn serves(request: Request, outcome: Outcome) -> Bool {
  (outcome == :downloaded(request.address)
      or outcome == :completed_form(request.address)
      or outcome == :read_page(request.address))
    and request.method == :get
    and request.status is 200 | 203 | 206 | 304
}

// Whether this is a POST from the form's page, or from the answer to an earlier try of the form.
spec fn sends(visit: [Request], at: Int, form: Address) -> Bool {
  decreases max(at, 0)

  request = visit.get(at) else return false
  request.method == :post
    and (request.referrer == form or any earlier in 0..at {
      request.referrer == visit[earlier].address and sends(visit, earlier, form)
    })
}

// Whether this is the form's own page, or the answer to a try of the form from before `until`.
spec fn shows_form(visit: [Request], until: Int, page: OpenPage, form: Address) -> Bool {
  match page {
    :from_cache(address) => address == form
    :loaded_by(load) =>
      visit.get(load)?.address == form or (load < until and sends(visit, load, form))
  }
}

// Whether a person had the time to read the page that this request came from.
spec fn could_be_chosen(visit: [Request], at: Int) -> Bool {
  every load in 0..at {
    if is_last_load(visit, load, at) { visit[at].time - visit[load].time >= 3s }
  }
}

// Whether the dead link at `start` was clicked on this page, then or at any time up to `end`.
spec fn holds_link(page: Address?, visit: [Request], start: Int, end: Int) -> Bool {
  any at, request in visit {
    start <= at <= end
      and request.method == :get
      and request.address == visit.get(start)?.address
      and request.referrer == page
  }
}

spec fn is_new(page: Address, visit: [Request], start: Int) -> Bool {
  every at, request in visit {
    at > start or (request.address != page and request.referrer != page)
  }
}

pub fn hunts_in(visit: Visit, longest_pause: Duration, patterns: Patterns) -> List<Hunt> {
  // No dead link is passed over, and no hunt is put down to someone else.
  claim every request in visit.requests {
    if request.method == :get and request.status is 404 | 410 {
      any hunt in result { hunt.link == request.address }
    }
  }

  claim every hunt in result { hunt.visitor == visit.visitor }

  // Activity in an unrelated tab never counts as a hunt's success. Nor does any page where the hunt
  // had clicked its dead link, as a redirect would only send visitors back to click on it again.
  // Nor does anything that came too soon after its page for a person to have asked for it.
  claim every hunt in result {
    hunt.outcome is :gave_up | :unclear or any first, request in visit.requests {
      request.address == hunt.link
        and request.time == hunt.began
        and request.status is 404 | 410
        and hunt.destination() != request.referrer
        and any last in first + 1..visit.requests.size {
          is_own_success(hunt.outcome, visit.requests, first, last)
            and could_be_chosen(visit.requests, last)
            and not holds_link(hunt.destination(), visit.requests, first, last)
        }
        and if hunt.outcome is :read_page(page) { is_new(page, visit.requests, first) }
    }
  }

  // Nothing that --not-answer matches is ever a destination.
  claim every hunt in result {
    if hunt.destination() is some(to) { not is_named(to, patterns.not_answer) }
  }

  // Only a page that --answer matches is read, and never the home page.
  claim every hunt in result {
    if hunt.outcome is :read_page(page) { is_named(page, patterns.answer) and page != Address("/") }
  }

  if not visit.requests.any(request => request.is_missing()) { return [] }
  loads = loads_in(visit.requests)
  var hunts = List<Hunt>(), hunted_until = Map<Address, Size>()
  for start, dead in visit.requests {
    if dead.method != :get or not dead.is_missing() { continue }

    // Trying the link again is part of the hunt that's under way.
    if hunted_until.get(dead.address) is some(previous_end) and start <= previous_end { continue }
    places = trails.rebuild(visit.requests, start, longest_pause)
    (end, outcome) = ending(visit.requests, loads, places, start, patterns)

    // A reading is only chosen once its trail has run out, which may be after more tries.
    hunted_until[dead.address] = if outcome is :read_page(_) { last_step(places) } else { end }

    var hunt = Hunt { link: dead.address, visitor: visit.visitor, began: dead.time, outcome }
    if hunt.destination() is not none {
      hunt.trail = Frozen.of(steps(visit.requests, places[..=end]))
    }

    hunts.push(hunt)
  }

  hunts
}

// Returns the position of the hunt's last request, and how it ended.
fn ending(
  visit: [Request],
  loads: Loads,
  places: [Place],
  start: Size,
  patterns: Patterns,
) -> (Size, Outcome) {
  require start < visit.size and places.size == visit.size
  proved require are_loads_of(loads, visit)
  claim result.0 < visit.size and places[result.0].is_on_trail()
  claim if result.1 is :downloaded(to) | :completed_form(to) | :read_page(to) {
    to != visit[start].referrer
      and not holds_link(to, visit, start, result.0)
      and not is_named(to, patterns.not_answer)
  }

  // Nor is a page read if the trail goes on to click the dead link there.
  claim every at, place in places {
    if result.1 is :read_page(page) and place.is_on_trail() {
      not holds_link(page, visit, start, at)
    }
  }

  claim if result.1 is :read_page(page) {
    is_named(page, patterns.answer) and page != home_page and is_new(page, visit, start)
  }

  claim result.1 is :gave_up | :unclear
    or (achieves(visit, result.0, result.1)
      and could_be_chosen(visit, result.0)
      and (places[result.0] != :dead_link or result.0 > start)
      and any shown in 0..=result.0 {
        places[shown].is_on_trail() and serves(visit[shown], result.1)
      })

  last = last_step(places)
  holders = match walk(visit, loads, places, start, last, patterns.not_answer) {
    :ended(at, outcome) => return (at, outcome)
    :ran_out(found) => found
  }

  if places.has(:unclear) { return (last, :unclear) }
  if last_view(visit, loads, places) is some(at)
      and is_answer(visit[at], patterns)
      and not mentions(visit[..=start], visit[at].address)
      and not holders.pages.has(visit[at].address) {
    return (at, :read_page(visit[at].address))
  }

  (last, :gave_up)
}

fn last_step(places: [Place]) -> Size {
  places.find_last_where(place => place.is_on_trail())
    else panic("the dead link is on its own trail")
}

// This is only here to prove that --answer changes how a trail ends only from giving up to a
// reading.
pub fn answers_only_add_readings(
  visit: [Request],
  places: [Place],
  start: Size,
  patterns: Patterns,
) -> Bool {
  require start < visit.size and places.size == visit.size

  claim result

  loads = loads_in(visit)
  without = ending(visit, loads, places, start, Patterns { ..patterns, answer: [] })
  with_answers = ending(visit, loads, places, start, patterns)
  with_answers == without or (without.1 is :gave_up and with_answers.1 is :read_page(_))
}

type Walk =
  | ended(at: Size, outcome: Outcome)  // at a download, a completed form or a surrender at a form
  | ran_out(Holders)

// Goes along the trail, from its dead link at `start` to its `last` step, until the hunt ends.
fn walk(
  visit: [Request],
  loads: Loads,
  places: [Place],
  start: Size,
  last: Size,
  not_answers: [Text],
) -> Walk {
  require start < visit.size and last < visit.size and places.size == visit.size
  proved require are_loads_of(loads, visit)

  dead = visit[start]
  var forms = Forms(visit, loads, start, not_answers)
  var holders = Holders(dead), search_boxes = SearchBoxes.new()
  for at in start..last + 1 {
    invariant every page, form in forms.by_page {
      shows_form(visit, at, page, form)
        and (form == dead.referrer or any shown in 0..at {
          places[shown].is_on_trail() and serves(visit[shown], :completed_form(form))
        })
    }

    invariant if dead.referrer is some(holder) { holders.pages.has(holder) }
    invariant every tried in start..at {
      if holder_of(dead.address, visit[tried]) is some(holder) { holders.pages.has(holder) }
    }

    request = visit[at]
    if holder_of(dead.address, request) is some(holder) {
      holders.add(holder, forms.on_page_of(request, loads[at]))
    }

    if not places[at].is_on_trail() { continue }
    accepted_form = forms.follow(request, at, loads[at])
    if places[at] is not :click(_) | :back_and_click or is_automatic(visit, loads, at) { continue }
    if is_wanted_file(request, not_answers) and not holders.has_page_or_form(request.address) {
      return :ended(at, :downloaded(request.address))
    }

    if accepted_form is some(form) and not search_boxes.sent(visit, at) {
      // If the dead link was on this form, the visitor has finished it without the link.
      if holders.has_page_or_form(form) { return :ended(at, :gave_up) }
      return :ended(at, :completed_form(form))
    }
  }

  :ran_out(holders)
}

// A log can't tell who asked. So what comes as soon as its page loads is put down to the page, as a
// map's data, a video or a script's POST would be.
fn is_automatic(visit: [Request], loads: Loads, at: Size) -> Bool {
  loads[at] is some(load) and visit[at].time - visit[load].time < reaction_time
}

// The position of the last thing on the trail that the visitor went to look at.
fn last_view(visit: [Request], loads: Loads, places: [Place]) -> Size? {
  var canceled: Address? = none
  for at, request in reverse visit {
    is_view = if request.method == :post {
      request.kind == :search
    } else {
      not request.is_redirect() and not is_automatic(visit, loads, at)
    }

    if not is_view or not places[at].is_on_trail() { continue }

    // A canceled request is only passed over as half of a double click.
    if canceled is some(page) and page != request.address { return none }
    if not request.is_canceled() { return at }
    canceled = request.address
  }

  none
}

fn is_answer(request: Request, patterns: Patterns) -> Bool {
  request.method == :get
    and request.kind == :page
    and request.is_served()
    and request.address != home_page
    and is_named(request.address, patterns.answer)
    and not is_named(request.address, patterns.not_answer)
}

fn mentions(requests: [Request], page: Address) -> Bool {
  requests.any(request => request.address == page or request.referrer == page)
}

fn is_wanted_file(request: Request, not_answers: [Text]) -> Bool {
  request.method == :get
    and request.kind == :download
    and request.is_served()
    and not is_named(request.address, not_answers)
}

fn steps(visit: [Request], places: [Place]) -> List<Step> {
  var trail = List<Step>()
  for at, place in places {
    if place.is_on_trail() { trail.push(Step { at, place, request: visit[at] }) }
  }

  trail
}
