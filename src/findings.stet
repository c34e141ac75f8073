// Gives each dead link its verdict, from its votes and from the harm that a redirect could do.
import ./addresses { Address }
import ./hunts { Hunt }
import ./safety {
  Safety, had_working_copy, is_reached_with_query, is_refused_plainly, kept_working, was_in_use,
}
import ./site { Site, State, is_missing_in, works_in }
import ./views { Views }
import ./voting {
  Quorum, agree_on, are_divided, are_fair, count_unclear_visitors, keeps_share, most_wanted,
  unclear_for, votes_in,
}

// `decide` has the order of the reasons.
pub type Verdict =
  | redirect(to: Address)
  | no_longer_missing
  | nothing_found
  | divided                         // The visitors wanted different things.
  | too_few                         // They agree, but there aren't enough of them.
  | bad_destination(state: State?)  // They agree on a page that isn't known to work.
  | could_loop                      // The link is a destination's path, without its query.
  | could_replace(Usage)            // A redirect could catch requests that are being served.
  | too_unclear                     // The unclear visitors could make it a divided link.
  | error_page                      // The site redirects several other paths to the link.

// How a missing link is still in use.
pub type Usage =
  | with_query           // The merged view has a page that works at its path.
  | plainly              // It works with no tracking or dropped parameter, and single slashes.
  | in_another_spelling  // Only another view shows it working, with a query or repeated slashes.

pub data Finding {
  link: Address,
  verdict: Verdict,
  votes: List<Hunt>,  // Each visitor's latest download or form, or else their latest reading.
  hunt_count: Int,
  gave_up_count: Int,
  unclear_count: Int,
}

// Returns one finding for each dead link.
pub fn weigh(
  all_hunts: [Hunt],
  error_pages: Set<Address>,
  views: Views,
  quorum: Quorum,
) -> List<Finding> {
  claim result.all_distinct(finding => finding.link)
  claim every hunt in all_hunts {
    any finding in result { finding.link == hunt.link }
  }

  // The votes are real hunts, by different visitors, and no successful visitor is left out.
  claim every finding in result { are_fair(finding.votes, finding.link, all_hunts) }

  // No reading takes away the vote of someone who downloaded a file or completed a form.
  claim every finding in result {
    every hunt in all_hunts {
      if hunt.link == finding.link and hunt.outcome is :downloaded(_) | :completed_form(_) {
        any vote in finding.votes {
          vote.visitor == hunt.visitor
            and vote.outcome is :downloaded(_) | :completed_form(_)
            and vote.began >= hunt.began
        }
      }
    }
  }

  // Enough of them agree on a redirect.
  claim every finding in result {
    if finding.verdict is :redirect(to) { agree_on(to, finding.votes, quorum) }
  }

  // It would keep its share had every unclear visitor wanted something else.
  claim every finding in result {
    if finding.verdict is :redirect(to) {
      keeps_share(to, finding.votes, unclear_for(finding.link, all_hunts), quorum)
    }
  }

  // By the logs themselves, it never replaces a page that works, nor points at one that's missing.
  claim every finding in result {
    if finding.verdict is :redirect(to) {
      is_missing_in(views.merged.observed, finding.link)
        and not works_in(views.merged.observed, finding.link)
        and works_in(views.merged.observed, to)
        and not is_missing_in(views.merged.observed, to)
    }
  }

  // Nor does a server that ignores queries lose a page that worked while the link was being hunted.
  claim every finding in result {
    if finding.verdict is :redirect(_) { not was_in_use(finding.link, finding.votes, views.merged) }
  }

  // Nor is a page replaced that kept working without tracking parameters during the hunts.
  claim every finding in result {
    if finding.verdict is :redirect(_) {
      not kept_working(finding.link, finding.votes, views.untracked)
        and not was_in_use(finding.link, finding.votes, views.untracked)
    }
  }

  // Dropping parameters and merging slashes hide neither that the destination is refused without
  // them, nor that the link works with some of them.
  claim every finding in result {
    if finding.verdict is :redirect(to) and views.logged is some(logged) {
      not is_missing_in(logged.observed, to)
        and logged.state(to) != :restricted
        and not is_refused_plainly(to, logged, views.dropped)
        and not had_working_copy(finding.link, finding.votes, views)
    }
  }

  // An error page never gets a redirect, which would catch the visitors of every other dead link.
  claim every finding in result {
    if finding.verdict is :redirect(_) { not error_pages.has(finding.link) }
  }

  // Nor does a path at which some hunt ended with a query.
  claim every finding in result {
    if finding.verdict is :redirect(_) { not is_reached_with_query(finding.link, all_hunts) }
  }

  // A link that's missing is listed as divided exactly when its visitors wanted different things.
  claim every finding in result {
    (finding.verdict is :divided)
      == (views.merged.state(finding.link) == :missing and are_divided(finding.votes, quorum))
  }

  // A redirect is held back for no reason but those above.
  claim every finding in result {
    every to: Address {
      if agree_on(to, finding.votes, quorum)
          and keeps_share(to, finding.votes, unclear_for(finding.link, all_hunts), quorum)
          and views.merged.state(finding.link) == :missing
          and views.merged.state(to) == :working
          and not was_in_use(finding.link, finding.votes, views.merged)
          and not kept_working(finding.link, finding.votes, views.untracked)
          and not was_in_use(finding.link, finding.votes, views.untracked)
          and (if views.logged is some(logged) {
            logged.state(to) is not some(:missing | :restricted)
              and not is_refused_plainly(to, logged, views.dropped)
              and not had_working_copy(finding.link, finding.votes, views)
          })
          and not error_pages.has(finding.link)
          and not is_reached_with_query(finding.link, all_hunts) {
        finding.verdict == :redirect(to)
      }
    }
  }

  // Nobody is redirected twice, even by a server that ignores queries, so there's no loop.
  claim every first in result {
    every second in result {
      if first.verdict is :redirect(to) and second.verdict is :redirect(_) {
        second.link != to and second.link != to.without_query()
      }
    }
  }

  safety = Safety(views, all_hunts)
  var findings = List<Finding>()
  for link, hunts in all_hunts.group_by(hunt => hunt.link) {
    invariant findings.all_distinct(finding => finding.link)
    invariant every finding in findings {
      if finding.verdict is :redirect(to) {
        not safety.could_loop(finding.link)
          and (to.without_query() == to or safety.could_loop(to.without_query()))
      }
    }

    votes = votes_in(hunts)
    unclear_visitors = count_unclear_visitors(hunts)
    findings.push(Finding {
      link,
      verdict: decide(link, votes, unclear_visitors, views.merged, safety, error_pages, quorum),
      votes,
      hunt_count: hunts.size,
      gave_up_count: hunts.count(hunt => hunt.outcome is :gave_up),
      unclear_count: hunts.count(hunt => hunt.outcome is :unclear),
    })
  }

  findings
}

// Gives the first reason that there is for having no redirect.
fn decide(
  link: Address,
  votes: [Hunt],
  unclear_visitors: Size,
  site: Site,
  safety: Safety,
  error_pages: Set<Address>,
  quorum: Quorum,
) -> Verdict {
  spec may_be_replaced = site.state(link) == :missing
    and not safety.could_loop(link)
    and not safety.works_with_query(link, votes)
    and not safety.works_plainly(link, votes)
    and not safety.works_in_another_spelling(link, votes)
    and not error_pages.has(link)

  claim every to: Address {
    (result == :redirect(to))
      == (may_be_replaced
        and agree_on(to, votes, quorum)
        and keeps_share(to, votes, unclear_visitors, quorum)
        and site.state(to) == :working
        and safety.refusal_of(to) is none)
  }

  claim if result is :redirect(to) { votes.any(vote => vote.destination() == to) }
  claim (result is :divided) == (site.state(link) == :missing and are_divided(votes, quorum))

  if site.state(link) != :missing { return :no_longer_missing }
  favorite = most_wanted(votes) else return :nothing_found
  support = votes.count(vote => vote.destination() == favorite)
  if support * 100 < votes.size * quorum.min_share { return :divided }
  if support < quorum.min_hunts { return :too_few }
  if site.state(favorite) != :working { return :bad_destination(site.state(favorite)) }
  if safety.refusal_of(favorite) is some(state) { return :bad_destination(state) }
  if safety.could_loop(link) { return :could_loop }
  if safety.works_with_query(link, votes) { return :could_replace(:with_query) }
  if safety.works_plainly(link, votes) { return :could_replace(:plainly) }
  if safety.works_in_another_spelling(link, votes) { return :could_replace(:in_another_spelling) }
  if support * 100 < (votes.size + unclear_visitors) * quorum.min_share { return :too_unclear }
  if error_pages.has(link) { return :error_page }
  :redirect(favorite)
}
