// Weighs all the hunts for each dead link, and decides whether to propose a redirect.
import ./addresses { Address, Cut }
import ./hunts { Hunt }
import ./site {
  Answer, Site, State, is_in_use, is_missing_in, is_stem_in_use, is_stem_refused, works_in,
}
import ./views { Views }
import ./voting {
  Quorum, agree_on, are_divided, are_fair, count_unclear_visitors, keeps_share, most_wanted,
  unclear_for, votes_in,
}

pub type Verdict =
  | redirect(to: Address)
  | divided  // The visitors wanted different things.
  | too_few  // They agree, but there aren't enough of them.
  | nothing_found
  | bad_destination(state: State?)  // They agree on a page that isn't known to work.
  | could_loop                      // The link is a destination's path, without its query.
  | could_replace(Usage)            // A redirect could catch requests that are being served.
  | too_unclear                     // The unclear visitors could make it a divided link.
  | error_page                      // The site redirects several other paths to the link.
  | no_longer_missing

// How a missing link is still in use.
pub type Usage =
  | with_query           // The merged view has a page that works at its path.
  | plainly              // It works with no tracking or dropped parameter, and single slashes.
  | in_another_spelling  // Only another view shows it working, with a query or repeated slashes.

pub data Finding {
  link: Address,
  verdict: Verdict,
  votes: List<Hunt>,  // Each visitor's latest download or form, or else their latest reading.
  hunt_count: Int,
  gave_up_count: Int,
  unclear_count: Int,
}

// Returns one finding for each dead link.
pub fn weigh(
  all_hunts: [Hunt],
  error_pages: Set<Address>,
  views: Views,
  quorum: Quorum,
) -> List<Finding> {
  claim result.all_distinct(finding => finding.link)
  claim every hunt in all_hunts {
    any finding in result { finding.link == hunt.link }
  }

  // The votes are real hunts, by different visitors, and no successful visitor is left out.
  claim every finding in result { are_fair(finding.votes, finding.link, all_hunts) }

  // No reading takes away the vote of someone who downloaded a file or completed a form.
  claim every finding in result {
    every hunt in all_hunts {
      if hunt.link == finding.link and hunt.outcome is :downloaded(_) | :completed_form(_) {
        any vote in finding.votes {
          vote.visitor == hunt.visitor
            and vote.outcome is :downloaded(_) | :completed_form(_)
            and vote.began >= hunt.began
        }
      }
    }
  }

  // Enough of them agree on a redirect, which leads from a missing page to one that works.
  claim every finding in result {
    if finding.verdict is :redirect(to) {
      agree_on(to, finding.votes, quorum)
        and views.merged.state(finding.link) == :missing
        and views.merged.state(to) == :working
    }
  }

  // It would keep its share had every unclear visitor wanted something else.
  claim every finding in result {
    if finding.verdict is :redirect(to) {
      keeps_share(to, finding.votes, unclear_for(finding.link, all_hunts), quorum)
    }
  }

  // By the logs themselves, it never replaces a page that works, nor points at one that's missing.
  claim every finding in result {
    if finding.verdict is :redirect(to) {
      is_missing_in(views.merged.observed, finding.link)
        and not works_in(views.merged.observed, finding.link)
        and works_in(views.merged.observed, to)
        and not is_missing_in(views.merged.observed, to)
    }
  }

  // Nor does a server that ignores queries lose a page that worked while the link was being hunted.
  claim every finding in result {
    if finding.verdict is :redirect(_) { not was_in_use(finding.link, finding.votes, views.merged) }
  }

  // Nor is a page replaced that kept working without tracking parameters during the hunts.
  claim every finding in result {
    if finding.verdict is :redirect(_) {
      not kept_working(finding.link, finding.votes, views.untracked)
        and not was_in_use(finding.link, finding.votes, views.untracked)
    }
  }

  // Dropping parameters and merging slashes hide neither that the destination is refused without
  // them, nor that the link works with some of them.
  claim every finding in result {
    if finding.verdict is :redirect(to) and views.logged is some(logged) {
      not is_missing_in(logged.observed, to)
        and logged.state(to) != :restricted
        and not is_refused_plainly(to, logged, views.dropped)
        and not had_working_copy(finding.link, finding.votes, views)
    }
  }

  // An error page never gets a redirect, which would catch the visitors of every other dead link.
  claim every finding in result {
    if finding.verdict is :redirect(_) { not error_pages.has(finding.link) }
  }

  // A link that's missing is listed as divided exactly when its visitors wanted different things.
  claim every finding in result {
    (finding.verdict is :divided)
      == (views.merged.state(finding.link) == :missing and are_divided(finding.votes, quorum))
  }

  // A redirect is held back for no reason but those above, and the risk of a loop.
  claim every finding in result {
    every to: Address {
      if agree_on(to, finding.votes, quorum)
          and keeps_share(to, finding.votes, unclear_for(finding.link, all_hunts), quorum)
          and views.merged.state(finding.link) == :missing
          and views.merged.state(to) == :working
          and not was_in_use(finding.link, finding.votes, views.merged)
          and not kept_working(finding.link, finding.votes, views.untracked)
          and not was_in_use(finding.link, finding.votes, views.untracked)
          and (if views.logged is some(logged) {
            logged.state(to) is not some(:missing | :restricted)
              and not is_refused_plainly(to, logged, views.dropped)
              and not had_working_copy(finding.link, finding.votes, views)
          })
          and not error_pages.has(finding.link)
          and not is_reached_with_query(finding.link, all_hunts) {
        finding.verdict == :redirect(to)
      }
    }
  }

  // Nobody is redirected twice, even by a server that ignores queries, so there's no loop.
  claim every first in result {
    every second in result {
      if first.verdict is :redirect(to) and second.verdict is :redirect(_) {
        second.link != to and second.link != to.without_query()
      }
    }
  }

  paths = destination_paths(all_hunts)
  in_use = InUse(views)
  refusals = Refusals(views)
  var findings = List<Finding>()
  for link, hunts in all_hunts.group_by(hunt => hunt.link) {
    invariant findings.all_distinct(finding => finding.link)
    invariant every finding in findings {
      if finding.verdict is :redirect(to) {
        not paths.has(finding.link) and (to.without_query() == to or paths.has(to.without_query()))
      }
    }

    votes = votes_in(hunts)
    unclear_visitors = count_unclear_visitors(hunts)
    usage = usage_of(link, votes, views.untracked, in_use)
    verdict = decide(link, votes, unclear_visitors, views.merged, refusals, paths, usage, quorum)
    findings.push(Finding {
      link,
      verdict: if verdict is :redirect(_) and error_pages.has(link) {
        :error_page
      } else {
        verdict
      },
      votes,
      hunt_count: hunts.size,
      gave_up_count: hunts.count(hunt => hunt.outcome is :gave_up),
      unclear_count: hunts.count(hunt => hunt.outcome is :unclear),
    })
  }

  findings
}

spec fn was_in_use(path: Address, votes: [Hunt], site: Site) -> Bool {
  any vote in votes {
    is_stem_in_use(site.observed, :query, path, since: vote.began)
  }
}

// Whether an address that works, as it was logged, is the link but for its slashes, and its query
// or its dropped parameters.
spec fn had_working_copy(link: Address, votes: [Hunt], views: Views) -> Bool {
  views.logged is some(logged) and any vote in votes {
    is_stem_in_use(logged.observed, :query, link, since: vote.began)
      or is_stem_in_use(logged.observed, views.dropped, link, since: vote.began)
      or is_stem_in_use(views.untracked.observed, views.dropped, link, since: vote.began)
  }
}

// Whether it's refused by just the requests with no dropped parameter, or by just those with no
// repeated slash.
spec fn is_refused_plainly(address: Address, logged: Site, dropped: Cut) -> Bool {
  is_stem_refused(logged.observed, :slashes, address)
    or is_stem_refused(logged.observed, dropped, address)
}

spec fn kept_working(link: Address, votes: [Hunt], site: Site) -> Bool {
  any vote in votes { is_in_use(site.observed, link, since: vote.began) }
}

spec fn is_reached_with_query(path: Address, hunts: [Hunt]) -> Bool {
  any hunt in hunts {
    hunt.destination() is some(to) and to != path and to.without_query() == path
  }
}

fn decide(
  link: Address,
  votes: [Hunt],
  unclear_visitors: Size,
  site: Site,
  refusals: Refusals,
  reached_paths: Set<Address>,
  usage: Usage?,
  quorum: Quorum,
) -> Verdict {
  claim if result is :redirect(to) {
    agree_on(to, votes, quorum)
      and keeps_share(to, votes, unclear_visitors, quorum)
      and votes.any(vote => vote.destination() == to)
      and site.state(link) == :missing
      and site.state(to) == :working
      and refusals.of(to) is none
      and not reached_paths.has(link)
      and usage is none
  }

  claim (result is :divided) == (site.state(link) == :missing and are_divided(votes, quorum))
  claim every to: Address {
    if agree_on(to, votes, quorum)
        and keeps_share(to, votes, unclear_visitors, quorum)
        and site.state(link) == :missing
        and site.state(to) == :working
        and refusals.of(to) is none
        and not reached_paths.has(link)
        and usage is none {
      result == :redirect(to)
    }
  }

  if site.state(link) != :missing { return :no_longer_missing }
  favorite = most_wanted(votes) else return :nothing_found
  support = votes.count(vote => vote.destination() == favorite)
  if support * 100 < votes.size * quorum.min_share { return :divided }
  if support < quorum.min_hunts { return :too_few }
  if site.state(favorite) != :working { return :bad_destination(site.state(favorite)) }

  if refusals.of(favorite) is some(state) { return :bad_destination(state) }

  // Most servers apply a rule for /form to /form?id=1 as well.
  if reached_paths.has(link) { return :could_loop }
  if usage is some(how) { return :could_replace(how) }
  if support * 100 < (votes.size + unclear_visitors) * quorum.min_share { return :too_unclear }
  :redirect(favorite)
}

// A redirected visitor arrives with no token and no repeated slash. So an address mustn't have been
// refused when it was last asked for without the one, the other or both.
type Refusals {
  with_neither: read Site?,
  with_no_dropped_parameter: Map<Address, Answer> = Map(),
  with_single_slashes: Map<Address, Answer> = Map(),
}

fn Refusals.new(views: Views) -> Refusals {
  claim every to: Address {
    (result.of(to) is not none)
      == (views.logged is some(logged)
        and (logged.state(to) is some(:missing | :restricted)
          or is_refused_plainly(to, logged, views.dropped)))
  }

  // A destination has neither part. So with one cut off, it matches the requests without the other.
  logged = views.logged else return Refusals { with_neither: none }
  Refusals {
    with_neither: logged,
    with_no_dropped_parameter: logged.refused_stems(:slashes),
    with_single_slashes: logged.refused_stems(views.dropped),
  }
}

// Being redirected isn't a refusal, as that's how a visitor gets a session id.
fn Refusals.of(self, address: Address) -> State? {
  if @with_neither?.state(address) is some(state) and state is :missing | :restricted {
    return state
  }

  @with_no_dropped_parameter.get(address)?.state else @with_single_slashes.get(address)?.state
}

// When a working address with each stem was last served.
type LastServed = Map<Address, Moment>

// Each field is named for its view, and for what the stem leaves out besides repeated slashes.
type InUse {
  merged_without_query: LastServed,
  untracked_without_query: LastServed,

  // These are empty if there's no logged view, as they would show nothing more.
  logged_without_query: LastServed = Map(),
  logged_without_dropped: LastServed = Map(),
  untracked_without_dropped: LastServed = Map(),
}

fn InUse.new(views: Views) -> InUse {
  claim every link: Address {
    every votes: List<Hunt> {
      is_during_hunts(result.merged_without_query.get(link), votes)
          == was_in_use(link, votes, views.merged)
        and result.has_another_spelling(link, votes)
          == (was_in_use(link, votes, views.untracked) or had_working_copy(link, votes, views))
    }
  }

  var in_use = InUse {
    merged_without_query: views.merged.stems_in_use(:query),
    untracked_without_query: views.untracked.stems_in_use(:query),
  }

  if views.logged is some(logged) {
    in_use.logged_without_query = logged.stems_in_use(:query)
    in_use.logged_without_dropped = logged.stems_in_use(views.dropped)
    in_use.untracked_without_dropped = views.untracked.stems_in_use(views.dropped)
  }

  in_use
}

fn InUse.has_another_spelling(self, link: Address, votes: [Hunt]) -> Bool {
  is_during_hunts(@untracked_without_query.get(link), votes)
    or is_during_hunts(@logged_without_query.get(link), votes)
    or is_during_hunts(@logged_without_dropped.get(link), votes)
    or is_during_hunts(@untracked_without_dropped.get(link), votes)
}

fn usage_of(link: Address, votes: [Hunt], untracked: Site, in_use: InUse) -> Usage? {
  if is_during_hunts(in_use.merged_without_query.get(link), votes) { return :with_query }
  if is_during_hunts(untracked.last_served(link), votes) { return :plainly }
  if in_use.has_another_spelling(link, votes) { :in_another_spelling } else { none }
}

// What was only served before the hunts may have gone when the link did.
fn is_during_hunts(served: Moment?, votes: [Hunt]) -> Bool {
  served is some(time) and votes.any(vote => vote.began <= time)
}

// The paths of the destinations that have a query.
fn destination_paths(hunts: [Hunt]) -> Set<Address> {
  claim every hunt in hunts {
    if hunt.destination() is some(to) { to.without_query() == to or result.has(to.without_query()) }
  }

  claim every path in result { is_reached_with_query(path, hunts) }

  var paths = Set<Address>()
  for hunt in hunts {
    destination = hunt.destination() else continue
    path = destination.without_query()
    if path != destination { paths.add(path) }
  }

  paths
}
