// Writes the findings for the web team.
import csv
import ./drawing
import ./findings { Finding, Verdict }
import ./hunts { Hunt }

table Section | title: Str {
  redirects   | "Proposed redirects"
  divided     | "Links whose visitors wanted different things"
  others      | "Other dead links"
}

table section_of(verdict: Verdict) -> Section {
  :redirect(_) => :redirects
  :divided     => :divided
  else         => :others
}

// Shows the latest `trail_count` trails for each destination.
pub fn text(findings: [Finding], trail_count: Size) -> Text {
  hunts = findings.sum(finding => finding.hunt_count).with_noun("hunt", "hunts")
  var out = "Found {hunts} from {findings.size.with_noun("dead link", "dead links")}.\n"
  by_section = busiest_first(findings).group_by(finding => section_of(finding.verdict))
  for section in Section.all {
    listed = by_section.get(section) else continue
    out += "\n== {section.title} ({listed.size}) ==\n"
    for finding in listed { add_finding(edit out, finding, trail_count) }
  }

  out
}

// Lists just the proposed redirects, for loading into a website's redirect manager.
pub fn redirects_csv(findings: [Finding]) -> Text {
  var out = csv.Writer.for_programs(',', line_ending: :lf)
  out.write_row(["from", "to", "agreeing_visitors", "successful_visitors"])
  for finding in busiest_first(findings) {
    :redirect(to) = finding.verdict else continue
    support = finding.votes.count(vote => vote.destination() == to)
    out.write_row(["{finding.link}", "{to}", "{support}", "{finding.votes.size}"])
  }

  out.take_text()
}

fn busiest_first(findings: [Finding]) -> List<Finding> {
  findings.sorted_by(finding => (-finding.hunt_count, Text(finding.link)))
}

fn add_finding(edit out: Text, finding: Finding, trail_count: Size) {
  out += "\n{finding.link} {conclusion(finding.verdict)}\n  {tally(finding)}\n"
  var groups = finding.votes.group_by(vote => destination_of(vote)).into_list()
  groups.sort_by(((destination, votes)) => (-votes.size, destination[..]))
  for (destination, votes) in groups {
    readers = votes.count(vote => vote.is_reading())
    note: Text = if readers > 0 { " ({readers} only read it)" } else { "" }
    out += "  {votes.size.with_noun("visitor", "visitors")} ended at {destination}{note}\n"
    for vote in votes.sorted_by(vote => (vote.began, vote.visitor[..])).last_items(trail_count) {
      out += "    Trail from {vote.trail[0].request.local_time}\n"
      for line in drawing.lines(vote) { out += "    {line}\n" }
    }
  }
}

fn destination_of(vote: Hunt) -> Text {
  Text(vote.destination() else panic("only a successful hunt is a vote"))
}

fn conclusion(verdict: Verdict) -> Text {
  match verdict {
    :redirect(to) => "-> {to}"
    :divided => "(no destination has a large enough share)"
    :too_few => "(too few hunts agree)"
    :nothing_found => "(no hunt succeeded)"
    :bad_destination(:missing) => "(its destination is now missing too)"
    :bad_destination(:redirecting) => "(its destination now redirects)"
    :bad_destination(_) => "(its destination isn't known to work for everyone)"
    :could_loop => "(a redirect could loop, as hunts end at this path with a query)"
    :could_replace(:with_query | :in_another_spelling) =>
      "(a redirect could replace pages that work at this path with a query)"
    :could_replace(:plainly) => "(it works without tracking parameters)"
    :too_unclear => "(too many hunts couldn't be told from other tabs)"
    :error_page => "(several addresses are redirected to it)"
    :no_longer_missing => "(no longer missing)"
  }
}

fn tally(finding: Finding) -> Text {
  successes = finding.hunt_count - finding.gave_up_count - finding.unclear_count
  counts = [
    (successes, "succeeded"),
    (finding.gave_up_count, "gave up"),
    (finding.unclear_count, "couldn't be told from other tabs"),
  ]
  parts = counts.filter(((count, _)) => count > 0).map(((count, label)) => "{count} {label}")
  "{finding.hunt_count.with_noun("hunt", "hunts")}: {parts.join(", ")}"
}
