// Goes through every visit once, and gathers what each stage needs from it.
import ./error_pages { Arrivals }
import ./hunts { Hunt, hunts_in }
import ./kinds { Patterns }
import ./referrers { Clicks }
import ./traffic { Traffic }

pub data Survey {
  // These three come from just the visits that aren't scans.
  hunts: List<Hunt> = [],
  arrivals: Arrivals = Arrivals.new(),
  clicks: Clicks = Clicks {},

  scan_count: Int = 0,
  has_referrers: Bool = false,  // Whether any visit, even a scan, has a referrer on the site.
}

pub fn Survey.new(traffic: Traffic, longest_pause: Duration, patterns: Patterns) -> Survey {
  var survey = Survey {}
  traffic.each_visit(longest_pause, visit => {
    if visit.requests.any(request => request.referrer is not none) { survey.has_referrers = true }
    if visit.is_scan() {
      survey.scan_count += 1
    } else {
      survey.clicks.add(visit)
      survey.arrivals.add(visit)
      survey.hunts.append(hunts_in(visit, longest_pause, patterns))
    }
  })

  survey
}
