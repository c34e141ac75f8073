// Works out which request loaded the page that each click was on. The latest request for the page's
// address may not have, as when it's half of a double click.
import ./addresses { Address }
import ./requests { Request }

// For each request of a visit, the position of the one that last loaded its referring page. That's
// none if the page is on another site, or came from the cache.
pub type Loads = List<Size?>

pub spec fn are_loads_of(loads: [Size?], visit: [Request]) -> Bool {
  loads.size == visit.size and every click, found in loads {
    if found is some(load) {
      is_last_load(visit, load, click)
    } else {
      every earlier in 0..click { not loads_page_of(visit[earlier], visit[click]) }
    }
  }
}

pub spec fn is_last_load(visit: [Request], load: Int, click: Int) -> Bool {
  0 <= load < click < visit.size
    and loads_page_of(visit[load], visit[click])
    and every later in load + 1..click { not loads_page_of(visit[later], visit[click]) }
}

// This spells the rule out, so that a slip in the code's own tests would show.
spec fn loads_page_of(load: Request, click: Request) -> Bool {
  asked = load.address_with_dropped()
  is_own_copy =
    load.method == :get and load.address == load.referrer and asked != load.referrer_with_dropped()
  load.address == click.referrer
    and load.status is not 204 | 301 | 302 | 303 | 307 | 308 | 499
    and (not is_own_copy or asked == click.referrer_with_dropped())
}

pub fn loads_in(visit: [Request]) -> Loads {
  claim are_loads_of(result, visit)

  var loads = Loads(), latest = Map<Page, Size>()
  for at, request in visit {
    invariant are_loads_of(loads, visit[..at])
    invariant every page, load in latest { load < at and page_loaded_by(visit[load]) == page }
    invariant every seen in 0..at {
      if page_loaded_by(visit[seen]) is some(page) {
        latest.get(page) is some(load) and load >= seen
      }
    }

    var load: Size? = none
    if request.referrer is some(page) {
      load = latest.get(:any_copy(page))
      if request.referrer_with_dropped() is some(clicked)
          and latest.get(:one_copy(page, clicked)) is some(fetch) {
        load = max(load else fetch, fetch)
      }
    }

    loads.push(load)
    if page_loaded_by(request) is some(page) { latest[page] = at }
  }

  loads
}

// A page that was loaded.
type Page =
  | any_copy(Address)
  | one_copy(page: Address, with_dropped: Address)  // It's only for the clicks that name this copy.

fn page_loaded_by(request: Request) -> Page? {
  if request.is_redirect() or request.is_canceled() or request.status == 204 { return none }
  if not fetches_own_copy(request) { return :any_copy(request.address) }
  :one_copy(request.address, request.address_with_dropped())
}

// Whether a page asked for itself with other dropped parameters. Its script may have, so this only
// loads a page for the clicks that name that very copy.
fn fetches_own_copy(request: Request) -> Bool {
  request.method == :get
    and request.address == request.referrer
    and request.with_dropped is some(whole)
    and whole.address != whole.referrer
}
