// Weighs all the hunts for each dead link, and decides whether to propose a redirect.
import ./addresses { Address }
import ./hunts { Hunt }
import ./site { Site, State }

pub type HuntCount = Int where it >= 2
pub type Percent = Int where 51 <= it <= 100  // A majority, so that two destinations can't tie.

pub data Quorum { min_hunts: HuntCount, min_share: Percent }

pub type Verdict =
  | redirect(to: Address)
  | divided  // The visitors wanted different things.
  | too_few  // They agree, but there aren't enough of them.
  | nothing_found
  | bad_destination(state: State?)  // They agree on a page that isn't known to work.
  | could_loop                      // The link is a destination's path, without its query.
  | no_longer_missing

pub data Finding {
  link: Address,
  verdict: Verdict,
  votes: List<Hunt>,  // Each visitor's latest successful hunt.
  hunt_count: Int,
  gave_up_count: Int,
  unclear_count: Int,
}

// Returns one finding for each dead link.
pub fn weigh(all_hunts: [Hunt], site: Site, quorum: Quorum) -> List<Finding> {
  paths = destination_paths(all_hunts)
  var findings = List<Finding>()
  for link, hunts in all_hunts.group_by(hunt => hunt.link) {
    votes = votes_in(hunts)
    findings.push(Finding {
      link,
      verdict: decide(link, votes, site, paths, quorum),
      votes,
      hunt_count: hunts.size,
      gave_up_count: hunts.count(hunt => hunt.outcome is :gave_up),
      unclear_count: hunts.count(hunt => hunt.outcome is :unclear),
    })
  }

  findings
}

fn decide(
  link: Address,
  votes: [Hunt],
  site: Site,
  reached_paths: Set<Address>,
  quorum: Quorum,
) -> Verdict {
  if site.state(link) != :missing { return :no_longer_missing }
  favorite = most_wanted(votes) else return :nothing_found
  support = votes.count(vote => vote.destination() == favorite)
  if support * 100 < votes.size * quorum.min_share { return :divided }
  if support < quorum.min_hunts { return :too_few }
  if site.state(favorite) != :working { return :bad_destination(site.state(favorite)) }

  // Most servers apply a rule for /form to /form?id=1 as well.
  if reached_paths.has(link) { return :could_loop }
  :redirect(favorite)
}

fn votes_in(hunts: [Hunt]) -> List<Hunt> {
  var latest = Map<Text, Hunt>()
  for hunt in hunts {
    if hunt.destination() is none { continue }
    if latest.get(hunt.visitor) is some(other) and other.began > hunt.began { continue }
    latest[hunt.visitor] = hunt
  }

  latest.values()
}

fn most_wanted(votes: [Hunt]) -> Address? {
  var support = Map<Address, Int>()
  for vote in votes { support.increment(vote.destination() else continue) }
  support.entry_list().max_by(entry => entry.value)?.key
}

// The paths of the destinations that have a query.
fn destination_paths(hunts: [Hunt]) -> Set<Address> {
  var paths = Set<Address>()
  for hunt in hunts {
    destination = hunt.destination() else continue
    path = destination.without_query()
    if path != destination { paths.add(path) }
  }

  paths
}
