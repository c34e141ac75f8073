// Spots an error page that the site sends other dead links to. A redirect from it would catch
// everyone who meets any of them. A log doesn't say where a redirect led, so this goes by timing.
import ./addresses { Address }
import ./requests { Request }
import ./traffic { Visit }

// Each dead link has the other paths that led to it, until they're enough to make it an error page.
pub type Arrivals { paths: Map<Address, Set<Address>> }

const fewest_paths = 3

pub fn Arrivals.new() -> Arrivals { Arrivals { paths: Map() } }

pub fn Arrivals.add(edit self, visit: Visit) {
  for dead in visit.requests {
    if not dead.is_missing() { continue }
    for request in visit.requests {
      if not led_to(request, dead) { continue }
      edit paths = @paths.get_or_insert(dead.address, Set())
      if paths.size >= fewest_paths { break }
      paths.add(request.address.without_query())
    }
  }
}

pub fn Arrivals.error_pages(self) -> Set<Address> {
  Set.of(@paths.keys().filter(link => @paths[link].size >= fewest_paths))
}

// A browser follows a redirect at once, and keeps its referrer.
fn led_to(request: Request, dead: Request) -> Bool {
  request.method == :get
    and request.is_redirect()
    and 0s <= dead.time - request.time <= 1s
    and request.referrer == dead.referrer
    and request.address.without_query() != dead.address.without_query()
}
