// Spots a site whose policy cuts referrers to the host. Every click then seems to be on the home
// page, so one tab can't be told from another.
import ./addresses { home_page }
import ./traffic { Visit }

// A click is a request whose referrer is on the site.
pub data Clicks { total: Int = 0, on_home_page: Int = 0 }

const fewest_clicks = 20
const least_percent = 95

pub fn Clicks.add(edit self, visit: Visit) {
  @total += visit.requests.count(request => request.referrer is not none)
  @on_home_page += visit.requests.count(request => request.referrer == home_page)
}

pub fn Clicks.seem_cut(self) -> Bool {
  @total >= fewest_clicks and @on_home_page * 100 >= @total * least_percent
}
