// Rebuilds the trail that branches out from a dead link.
//
// A log doesn't say which tab a request came from, only which page. So a click joins the trail if
// its page is on the trail, and no other tab may be showing that page too.
import ./addresses { Address }
import ./requests { Request }

// Where a request stands. `from` is the position in the visit of the request that led to it.
pub type Place =
  | outside            // in another tab, or before or after the hunt
  | unclear            // perhaps on the trail, and so not counted
  | dead_link          // the dead link, or another try of it
  | click(from: Size)  // a link, a search or a form on a page of the trail

pub fn Place.is_on_trail(self) -> Bool { self is not :outside | :unclear }

// Returns a place for each request of the visit. The one at `start` is the dead link.
pub fn rebuild(visit: [Request], start: Size, longest_pause: Duration) -> List<Place> {
  require start < visit.size

  var places = List.filled(visit.size, Place.outside), last_step = visit[start].time
  var tabs = Tabs { on_trail: Map(), elsewhere: Set() }
  for at, request in visit {
    if request.time - last_step > longest_pause { break }
    place: Place = if at < start { :outside } else { tabs.place_of(request, visit[start]) }
    places[at] = place
    if place.is_on_trail() {
      tabs.on_trail[request.address] = at
      last_step = request.time
    } else {
      tabs.elsewhere.add(request.address)

      // A page that came from the browser's cache only shows up as a referrer.
      if request.referrer is some(page) and not tabs.on_trail.has(page) { tabs.elsewhere.add(page) }
    }
  }

  places
}

// The pages that the visitor may have open. A page may be in both.
type Tabs {
  on_trail: Map<Address, Size>,  // Each has the position of its latest request.
  elsewhere: Set<Address>,
}

fn Tabs.place_of(self, request: Request, dead: Request) -> Place {
  if request.address == dead.address { return :dead_link }
  page = request.referrer else return :outside
  from = @on_trail.get(page) else return :outside

  // Any tab that shows the dead link is hunting for the same thing.
  if @elsewhere.has(page) and page != dead.address { :unclear } else { :click(from) }
}
