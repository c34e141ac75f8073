// Rebuilds the trail that branches out from a dead link.
//
// A log doesn't say which tab a request came from, only which page. So a click joins the trail if
// its page is on the trail, and no other tab may be showing that page too.
import ./addresses { Address }
import ./copies { Copies }
import ./requests { Request }

// Nobody reads a page and acts on it faster than this.
pub const reaction_time = 3s

// Where a request stands. `from` is the position in the visit of the request that led to it.
pub type Place =
  | outside            // in another tab, or before or after the hunt
  | unclear            // perhaps on the trail, and so not counted
  | dead_link          // the dead link, or another try of it
  | click(from: Size)  // a link, a search or a form on a page of the trail
  | back(from: Size)   // a page before the dead link, which the Back button fetched again
  | back_and_click     // another link on the page that held the dead one

pub fn Place.is_on_trail(self) -> Bool { self is not :outside | :unclear }

// Whether the requests at these positions could be those of unrelated tabs. Such tabs may load any
// page but the dead link, even those that led to it. Before the dead link they may be opened from
// anywhere, and after it from each other or from outside the site.
pub spec fn are_unrelated(others: Set<Int>, visit: [Request], start: Int) -> Bool {
  has_own_way_in(others, visit, start) and every at in others {
    0 <= at < visit.size
      and visit[at].address != visit[start].address
      and (at < start or opens_another_tab(visit, start, at) or any earlier in 0..at {
        others.has(earlier) and visit[at].referrer == visit[earlier].address
      })
  }
}

// Whether this request, and some chain of clicks that could have led to it, are outside `others`.
// The chain begins outside the site, or on a page that the log doesn't have before then.
spec fn has_own_way_in(others: Set<Int>, visit: [Request], at: Int) -> Bool {
  decreases max(at, 0)

  if at < 0 or at >= visit.size or others.has(at) { return false }
  (every earlier in 0..at { visit[at].referrer != visit[earlier].address })
    or any earlier in 0..at {
      visit[at].referrer == visit[earlier].address and has_own_way_in(others, visit, earlier)
    }
}

// Coming from outside the site to the page where the way in began looks just like the Back button.
spec fn opens_another_tab(visit: [Request], start: Int, at: Int) -> Bool {
  visit.get(at) is some(request)
    and request.referrer is none
    and pages_leading_to(visit, start).last() != request.address
}

spec fn pages_leading_to(visit: [Request], at: Int) -> [Address] {
  decreases max(at, 0)

  page = visit.get(at)?.referrer else return []
  earlier = visit[..at].find_last_where(request => request.address == page) else return [page]
  [page] + pages_leading_to(visit, earlier)
}

// The definition isn't empty. It covers a home page that's open twice, whichever copy is the
// hunt's.
pub proof fn second_home_tab_is_unrelated(visit: [Request], others: Set<Int>, copy_at: Int) {
  require visit.size == 4 and 0 <= copy_at <= 1
  require every at: Int { others.has(at) == (at == copy_at or at == 3) }

  spec home = visit[0].address

  require every at in 0..2 { visit[at].address == home and visit[at].referrer is none }
  require every at in 2..4 { visit[at].referrer == home }
  require visit[2].address != home and visit[2].address != visit[3].address

  claim are_unrelated(others, visit, start: 2)
}

// Returns a place for each request of the visit. The one at `start` is the dead link.
pub fn rebuild(visit: [Request], start: Size, longest_pause: Duration) -> List<Place> {
  require start < visit.size
  claim result.size == visit.size
  claim every at in 0..=start { result[at] is :outside | :dead_link }
  claim every others: Set<Int> {
    if are_unrelated(others, visit, start) {
      every at in others { not result[at].is_on_trail() }
    }
  }

  way_in = way_in_to(visit, start)

  // Going back and clicking discards the pages ahead. So while those are still in use, a click on
  // an earlier page has to be in another tab, however long they then lie idle.
  rest_of_visit = visit[visit.size - 1].time - visit[start].time
  forward = follow(visit, start, way_in, longest_pause: rest_of_visit, back_after: visit.size)
  last_click = forward.find_last_where(place => place is :click(_))
  follow(visit, start, way_in, longest_pause, back_after: last_click else start)
}

// Only the requests after position `back_after` can be back steps.
fn follow(
  visit: [Request],
  start: Size,
  way_in: WayIn,
  longest_pause: Duration,
  back_after: Size,
) -> List<Place> {
  require start < visit.size
  proved require is_sound(way_in, visit, start)
  claim result.size == visit.size
  claim every at in 0..=start { result[at] is :outside | :dead_link }
  claim every others: Set<Int> {
    if are_unrelated(others, visit, start) {
      every at in others { not result[at].is_on_trail() }
    }
  }

  var places = List.filled(visit.size, Place.outside), last_step = visit[start].time
  var tabs = Tabs { on_trail: Map(), elsewhere: Set(), copies: none }
  if visit.any(request => request.with_dropped is not none) {
    tabs.copies = Copies(way_in.pages_with_dropped)
  }

  for at, request in visit {
    invariant every others: Set<Int> {
      if are_unrelated(others, visit, start) {
        every seen in 0..at {
          if others.has(seen) {
            not places[seen].is_on_trail() and tabs.elsewhere.has(visit[seen].address)
          }
        }
      }
    }

    if request.time - last_step > longest_pause { break }
    if at < start and way_in.own_pages.has(request.address) { continue }
    if at == start {
      places[at] = :dead_link
    } else if at > start {
      places[at] = tabs.place_of(request, way_in, may_go_back: at > back_after)
    }

    if edit tabs.copies is some(loaded) { loaded.add(request, places[at].is_on_trail()) }
    if places[at].is_on_trail() {
      tabs.on_trail[request.address] = at
      last_step = request.time
    } else {
      tabs.elsewhere.add(request.address)

      // A page that came from the browser's cache only shows up as a referrer.
      if request.referrer is some(page) and not tabs.is_related(page, way_in) {
        tabs.elsewhere.add(page)
      }
    }
  }

  places
}

// The chain of clicks that ended at the dead link, which is what the Back button goes through.
type WayIn {
  dead: Request,
  pages: Set<Address>,
  pages_with_dropped: Set<Address>,  // The same, with their dropped parameters.
  own_pages: Set<Address>,  // Those of the pages that no other tab can have loaded before then.
  next_page: Map<(Address, Address?), Address>,  // The key is a request's address and referrer.
}

// Only the way in's first page was reached from outside, and no other tab had loaded its own pages.
spec fn is_sound(way_in: WayIn, visit: [Request], start: Int) -> Bool {
  visit.get(start) == way_in.dead
    and (every key, _ in way_in.next_page {
      if key.1 is none { pages_leading_to(visit, start).last() == key.0 }
    })
    and every others: Set<Int> {
      if has_own_way_in(others, visit, start) {
        every before in 0..start {
          if others.has(before) { not way_in.own_pages.has(visit[before].address) }
        }
      }
    }
}

fn way_in_to(visit: [Request], start: Size) -> WayIn {
  require start < visit.size
  claim is_sound(result, visit, start)

  var way_in = WayIn {
    dead: visit[start],
    pages: Set(),
    pages_with_dropped: Set(),
    own_pages: Set(),
    next_page: Map(),
  }

  if visit[start].referrer is none { return way_in }

  // Past a page that was loaded twice, the chain may be following another tab's clicks.
  repeated = pages_loaded_twice(visit[..start])
  var at = start, is_sure = true
  while visit[at].referrer is some(page) {
    invariant at <= start
    invariant pages_leading_to(visit, start).last()
      == if visit[at].referrer is none {
        visit[at].address
      } else {
        pages_leading_to(visit, at).last()
      }

    invariant every others: Set<Int> {
      if has_own_way_in(others, visit, start) {
        (if is_sure { has_own_way_in(others, visit, at) }) and every before in 0..start {
          if others.has(before) { not way_in.own_pages.has(visit[before].address) }
        }
      }
    }

    way_in.pages.add(page)
    way_in.pages_with_dropped.add(visit[at].with_dropped?.referrer else page)
    if repeated.has(page) { is_sure = false }
    if is_sure { way_in.own_pages.add(page) }
    earlier = visit[..at].find_last_where(request => request.address == page) else break
    _ = way_in.next_page.get_or_insert((page, visit[earlier].referrer), visit[at].address)
    at = earlier
  }

  way_in
}

// A click on a page that hasn't been logged yet shows that it was loaded too, from the cache.
fn pages_loaded_twice(requests: [Request]) -> Set<Address> {
  claim every second in 0..requests.size {
    every first in 0..second {
      page = requests[second].address
      if requests[first].address == page or requests[first].referrer == page { result.has(page) }
    }
  }

  var seen = Set<Address>(), repeated = Set<Address>()
  for request in requests {
    if seen.has(request.address) { repeated.add(request.address) }
    seen.add(request.address)
    if request.referrer is some(page) { seen.add(page) }
  }

  repeated
}

// The pages that the visitor may have open. A page may be in both.
type Tabs {
  on_trail: Map<Address, Size>,  // Each has the position of its latest request.
  elsewhere: Set<Address>,
  copies: Copies?,  // This is none unless the visit has a dropped parameter.
}

fn Tabs.is_related(self, page: Address, way_in: WayIn) -> Bool {
  @on_trail.has(page) or way_in.pages.has(page)
}

fn Tabs.place_of(self, request: Request, way_in: WayIn, may_go_back: Bool) -> Place {
  is_link = request.address == way_in.dead.address
  is_new_copy = @copies?.fetches_another(request) else false
  if is_link and (request.is_missing() or not is_new_copy) { return :dead_link }

  place = @place_by_referrer(request, way_in, may_go_back)
  is_another_tab = match place {
    :back(_) => is_new_copy
    :click(_) | :back_and_click => @copies?.clicks_on_another(request) else false
    else => return place
  }

  if is_another_tab { :outside } else if is_link { :dead_link } else { place }
}

fn Tabs.place_by_referrer(self, request: Request, way_in: WayIn, may_go_back: Bool) -> Place {
  dead = way_in.dead
  if request.referrer is some(page) {
    // Any tab that shows the dead link is hunting for the same thing.
    if @elsewhere.has(page) and page != dead.address {
      return if @is_related(page, way_in) { :unclear } else { :outside }
    }

    // This may be a tab that was opened on the way in, loading again.
    if way_in.pages.has(page) and @elsewhere.has(request.address) { return :unclear }
    if @on_trail.get(page) is some(from) { return :click(from) }
  }

  // If the Back button fetches a page, it sends the same referrer as the first time.
  if way_in.next_page.get((request.address, request.referrer)) is some(left) {
    return if may_go_back and @on_trail.get(left) is some(from) { :back(from) } else { :unclear }
  }

  // More often it fetches nothing, and only the next click shows.
  page = request.referrer else return :outside
  if not way_in.pages.has(page) { return :outside }
  has_reacted = request.time - dead.time >= reaction_time
  if may_go_back and has_reacted and page == dead.referrer { :back_and_click } else { :unclear }
}
