// Rebuilds the trail that branches out from a dead link.
//
// A log doesn't say which tab a request came from, only which page. So a click joins the trail if
// its page is on the trail, and no other tab may be showing that page too.
import ./addresses { Address }
import ./requests { Request }

// Nobody reads a page and acts on it faster than this.
pub const reaction_time = 3s

// Where a request stands. `from` is the position in the visit of the request that led to it.
pub type Place =
  | outside            // in another tab, or before or after the hunt
  | unclear            // perhaps on the trail, and so not counted
  | dead_link          // the dead link, or another try of it
  | click(from: Size)  // a link, a search or a form on a page of the trail
  | back(from: Size)   // a page before the dead link, which the Back button fetched again
  | back_and_click     // another link on the page that held the dead one

pub fn Place.is_on_trail(self) -> Bool { self is not :outside | :unclear }

// Whether the requests at these positions could be those of unrelated tabs. Such tabs are opened
// from outside the site or from each other, and load neither the dead link nor a page that led to
// it. They may well load the same pages as the hunt does.
pub spec fn are_unrelated(others: Set<Int>, visit: [Request], start: Int) -> Bool {
  every at in others {
    0 <= at < visit.size
      and visit[at].address != visit[start].address
      and not pages_leading_to(visit, start).has(visit[at].address)
      and (visit[at].referrer is none or any earlier in 0..at {
        others.has(earlier) and visit[at].referrer == visit[earlier].address
      })
  }
}

spec fn pages_leading_to(visit: [Request], at: Int) -> [Address] {
  decreases max(at, 0)

  page = visit.get(at)?.referrer else return []
  earlier = visit[..at].find_last_where(request => request.address == page) else return [page]
  [page] + pages_leading_to(visit, earlier)
}

// Returns a place for each request of the visit. The one at `start` is the dead link.
pub fn rebuild(visit: [Request], start: Size, longest_pause: Duration) -> List<Place> {
  require start < visit.size
  claim result.size == visit.size
  claim every others: Set<Int> {
    if are_unrelated(others, visit, start) {
      every at in others { not result[at].is_on_trail() }
    }
  }

  // Going back and clicking discards the pages ahead. So while those are still in use, a click on
  // an earlier page has to be in another tab.
  forward = follow(visit, start, longest_pause, back_after: visit.size)
  last_click = forward.find_last_where(place => place is :click(_))
  follow(visit, start, longest_pause, back_after: last_click else start)
}

// Only the requests after position `back_after` can be back steps.
fn follow(visit: [Request], start: Size, longest_pause: Duration, back_after: Size) -> List<Place> {
  require start < visit.size
  claim result.size == visit.size
  claim every others: Set<Int> {
    if are_unrelated(others, visit, start) {
      every at in others { not result[at].is_on_trail() }
    }
  }

  way_in = way_in_to(visit, start)
  var places = List.filled(visit.size, Place.outside), last_step = visit[start].time
  var tabs = Tabs { on_trail: Map(), elsewhere: Set() }
  for at, request in visit {
    invariant every others: Set<Int> {
      if are_unrelated(others, visit, start) {
        every seen in 0..at {
          if others.has(seen) {
            not places[seen].is_on_trail() and tabs.elsewhere.has(visit[seen].address)
          }
        }
      }
    }

    if request.time - last_step > longest_pause { break }
    if at < start and way_in.pages.has(request.address) { continue }
    if at >= start {
      places[at] = tabs.place_of(request, way_in, may_go_back: at > back_after)
    }

    if places[at].is_on_trail() {
      tabs.on_trail[request.address] = at
      last_step = request.time
    } else {
      tabs.elsewhere.add(request.address)

      // A page that came from the browser's cache only shows up as a referrer.
      if request.referrer is some(page) and not tabs.is_related(page, way_in) {
        tabs.elsewhere.add(page)
      }
    }
  }

  places
}

// The chain of clicks that ended at the dead link, which is what the Back button goes through.
type WayIn {
  dead: Request,
  pages: Set<Address>,
  next_page: Map<(Address, Address?), Address>,  // The key is a request's address and referrer.
}

fn way_in_to(visit: [Request], start: Size) -> WayIn {
  require start < visit.size
  claim result.dead == visit[start]
  claim every page in result.pages { pages_leading_to(visit, start).has(page) }
  claim every key, _ in result.next_page { result.pages.has(key.0) }

  var way_in = WayIn { dead: visit[start], pages: Set(), next_page: Map() }, at = start
  while visit[at].referrer is some(page) {
    invariant every ahead in pages_leading_to(visit, at) {
      pages_leading_to(visit, start).has(ahead)
    }

    way_in.pages.add(page)
    earlier = visit[..at].find_last_where(request => request.address == page) else break
    _ = way_in.next_page.get_or_insert((page, visit[earlier].referrer), visit[at].address)
    at = earlier
  }

  way_in
}

// The pages that the visitor may have open. A page may be in both.
type Tabs {
  on_trail: Map<Address, Size>,  // Each has the position of its latest request.
  elsewhere: Set<Address>,
}

fn Tabs.is_related(self, page: Address, way_in: WayIn) -> Bool {
  @on_trail.has(page) or way_in.pages.has(page)
}

fn Tabs.place_of(self, request: Request, way_in: WayIn, may_go_back: Bool) -> Place {
  dead = way_in.dead
  if request.address == dead.address { return :dead_link }
  if request.referrer is some(page) {
    // Any tab that shows the dead link is hunting for the same thing.
    if @elsewhere.has(page) and page != dead.address {
      return if @is_related(page, way_in) { :unclear } else { :outside }
    }

    // This may be a tab that was opened on the way in, loading again.
    if way_in.pages.has(page) and @elsewhere.has(request.address) { return :unclear }
    if @on_trail.get(page) is some(from) { return :click(from) }
  }

  // If the Back button fetches a page, it sends the same referrer as the first time.
  if way_in.next_page.get((request.address, request.referrer)) is some(left) {
    return if may_go_back and @on_trail.get(left) is some(from) { :back(from) } else { :unclear }
  }

  // More often it fetches nothing, and only the next click shows.
  page = request.referrer else return :outside
  if not way_in.pages.has(page) { return :outside }
  has_reacted = request.time - dead.time >= reaction_time
  if may_go_back and has_reacted and page == dead.referrer { :back_and_click } else { :unclear }
}
