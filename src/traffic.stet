// Gathers the logs' requests into people's visits.
import ./addresses { Address, Parameter }
import ./ordering
import ./requests { Entry, Request }
import ./views { Views }

// What one browser asked for without a long pause, in order of time, from all of its tabs.
pub data Visit { visitor: Str, requests: [Request] }

pub type Traffic {
  pub readonly views: Views,
  by_browser: Map<(Text, Text), Records>,  // The key is a visitor's id and a browser's name.
}

// One browser's requests, with a list for each log that has any.
type Records { by_log: List<List<Request>> = [], latest_log: Size? = none }

const robot_marks: List<Text> = [
  "bot/", "bot-", "bot;", "bot)", "crawl", "spider", "+http", "linkcheck", "siteimprove",
  "headless", "curl/", "wget/", "python", "go-http-client",
]

// No resident meets more missing pages than this in one visit.
const most_dead_ends = 50

pub fn Traffic.new(dropped: [Parameter] = []) -> Traffic {
  Traffic { views: Views(dropped), by_browser: Map() }
}

// `log` is the number of the log that the entry is from. Each log's entries have to come together.
pub fn Traffic.add(edit self, take entry: Entry, log: Size) {
  spec is_blocked_robot = names_a_robot(old entry.browser) and old entry.request.status is 401 | 403

  // Firewalls refuse robots all day, and that leaves no trace.
  claim if is_blocked_robot { identical(self, old self) }

  // Otherwise, even a robot's request shows whether a page is there.
  claim is_blocked_robot
    or @views.merged.observed == old @views.merged.observed + [old entry.request]
  claim @views.untracked.observed
    == if is_blocked_robot or old entry.is_tracked {
      old @views.untracked.observed
    } else {
      old @views.untracked.observed + [old entry.as_logged()]
    }

  claim is_blocked_robot
    or (@views.logged else @views.merged).observed
      == old (@views.logged else @views.merged).observed + [old entry.as_logged()]

  if entry.request.status is 401 | 403 and names_a_robot(entry.browser) { return }
  @views.observe(entry)

  Entry { visitor, browser, request, .. } = take entry
  if request.kind == :background or request.method == :head or names_a_robot(browser) { return }
  edit records = @by_browser.get_or_insert((visitor, browser), Records {})
  if records.latest_log != log {
    records.by_log.push([])
    records.latest_log = log
  }

  records.by_log[records.by_log.size - 1].push(request)
}

pub fn Traffic.each_visit(self, longest_pause: Duration, handle: fn(Visit)) {
  for (visitor, _), records in @by_browser {
    var history = merge(records.by_log)
    ordering.sort(edit history)
    drop_detours(edit history)
    var start = 0
    for end in 1..=history.size {
      if end < history.size and history[end].time - history[end - 1].time <= longest_pause {
        continue
      }

      handle(Visit { visitor, requests: history[start..end] })
      start = end
    }
  }
}

// Logs may overlap, so a request counts as often as any one log has it.
fn merge(logs: [List<Request>]) -> List<Request> {
  if logs is [only] { return only }
  var merged = List<Request>(), kept = Map<Request, Int>()
  for log in logs {
    var seen = Map<Request, Int>()
    for request in log {
      seen.increment(request)
      if seen[request] <= (kept.get(request) else 0) { continue }
      kept.increment(request)
      merged.push(request)
    }
  }

  merged
}

// A redirect from http to https, or to www, comes back to the same address. That loads one page,
// and mustn't look like two tabs.
fn drop_detours(edit history: List<Request>) {
  if not history.any(request => request.is_redirect()) { return }
  var next_times = Map<(Address, Address?), Moment>(), kept = List<Request>()
  while history.pop() is some(request) {
    key = (request.address, request.referrer)
    comes_back = next_times.get(key) is some(next) and next - request.time <= 1s
    next_times[key] = request.time
    if not (request.method == :get and request.is_redirect() and comes_back) { kept.push(request) }
  }

  history = kept.reversed()
}

// Whether this is a link checker or a scanner that passes itself off as a browser.
pub fn Visit.is_scan(self) -> Bool {
  @requests.count(request => request.is_missing()) > most_dead_ends
}

fn names_a_robot(browser: Str) -> Bool {
  name = browser.lower_ascii()
  robot_marks.any(mark => name.contains(mark))
}
