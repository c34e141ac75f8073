// Crowds whose errands are known, with their log and a plain model of what should be printed for
// it. The model uses none of the program's code.
import ./samples { log_of, robot }

// Each of these may be a dead link at one time, and a destination at another.
pub table Spot | address: Str | is_file: Bool {
  calendar     | "/bins.pdf"  | true
  form         | "/form"      | false
  form_by_id   | "/form?id=1" | false
  permit       | "/tree.pdf"  | true
}

fn Spot.path(self) -> Text { @address.cut('?').0 }

fn Spot.target(self, is_tracked: Bool) -> Text {
  if not is_tracked { return @address }
  "{@address}{if @address.has('?') { "&" } else { "?" }}fbclid=1"
}

pub table Ending | label: Str {
  succeeded      | "succeeded"
  gave_up        | "gave up"
  unclear        | "couldn't be told from other tabs"
}

// `start` is the second of the dead link.
pub table Route | ending: Ending | start: Int | rows: Str {
  direct        | :succeeded     | 0          | "0 LINK 404; 9 GOAL 200 LINK"
  quick_search  | :succeeded     | 0          | "0 LINK 410; 9 /search 200 LINK; 9 GOAL 200 /search"
  map_page      | :succeeded     | 0          | "0 LINK 404; 5 /map 200 LINK; 7 /zones.kml 200 /map; 9 GOAL 200 /map"
  back_step     | :succeeded     | 2          | "0 /news 200; 2 LINK 404 /news; 9 GOAL 200 /news"
  busy_tab      | :succeeded     | 0          | "0 /rates 200; 0 LINK 404; 3 /rates.pdf 200 /rates; 9 GOAL 200 LINK"
  other_tab     | :gave_up       | 1          | "0 /rates 200; 1 LINK 404; 9 GOAL 200 /rates"
  reloaded      | :unclear       | 2          | "0 /news 200; 1 /news 200; 2 LINK 404 /news; 9 GOAL 200 /news"
  two_home_tabs | :unclear       | 2          | "0 / 200; 1 / 200; 2 LINK 404 /; 5 / 200 LINK; 9 GOAL 200 /"
}

pub type Visitor = Int where 0 <= it <= 5

// Several visitors take one route at the same time. Someone may then look at the link or the goal.
pub data Errand {
  link: Spot,
  goal: Spot,
  route: Route,
  first_visitor: Visitor,
  last_visitor: Visitor,
  is_on_phone: Bool,
  is_link_tracked: Bool,
  leaves_form_unsent: Bool,
  has_session_ids: Bool,
  probe: Probe?,
}

pub data Probe {
  is_of_goal: Bool,
  is_in_same_second: Bool,
  is_tracked: Bool,
  session: Visitor?,
  reply: ProbeReply,
}

pub table ProbeReply | status: Int | is_to_robot: Bool {
  gone               | 404         | true
  served             | 200         | true
  moved              | 301         | true
  forbidden          | 403         | false
  blocked            | 403         | true
  broken             | 500         | true
}

// Each errand has an hour of one day to itself.
pub type Errands = List<Errand> where it.size <= 24

// What the team says of the spots. A log only has session ids if the team drops them.
pub data Advice { answers: List<Spot> = [], not_answer: Spot? = none, drops_ids: Bool = false }

pub fn Advice.options(self) -> Text {
  var options = @answers.map(spot => "--answer {spot.path()}")
  if @not_answer is some(spot) { options.push("--not-answer {spot.path()}") }
  if @drops_ids { options.push("--drop-parameter sid") }
  options.join(" ")
}

fn Advice.counts(self, goal: Spot, is_reading: Bool) -> Bool {
  if @not_answer is some(spot) and spot.path() == goal.path() { return false }
  not is_reading or @answers.any(spot => spot.path() == goal.path())
}

data Attempt { visitor: Int, began: Int, link: Spot, goal: Spot, is_reading: Bool, ending: Ending }
data Reply { address: Text, is_tracked: Bool, session: Int?, second: Int, status: Int }

pub type Crowd {
  pub readonly log: Text = "",
  attempts: List<Attempt> = [],
  replies: List<Reply> = [],
}

pub fn Crowd.new(errands: Errands, advice: Advice = Advice {}) -> Crowd {
  var crowd = Crowd {}
  for hour, errand in errands {
    link = errand.link
    goal = if errand.goal != link { errand.goal } else { Spot.all[(Int(link) + 1) % Spot.all.size] }
    target = link.target(errand.is_link_tracked)
    var rows = errand.route.rows.replace("LINK", target).replace("GOAL", goal.address)
    is_reading = not goal.is_file and errand.leaves_form_unsent
    if not goal.is_file and not is_reading { rows += "; 60 POST /submit 303 {goal.address}" }
    var ending = errand.route.ending
    if ending == :succeeded and not advice.counts(goal, is_reading) { ending = :gave_up }

    // The goal comes too soon after the search to count, unless its form is then sent.
    if errand.route == :quick_search and (goal.is_file or is_reading) { ending = :gave_up }
    (first, last) = (errand.first_visitor, errand.last_visitor)
    began = hour * 3600 + errand.route.start
    for visitor in min(first, last)..=max(first, last) {
      browser = if errand.is_on_phone { "Safari" } else { "Firefox" }
      session: Int? = if advice.drops_ids and errand.has_session_ids { visitor } else { none }
      crowd.add(rows, hour, "v{visitor}", browser, session)
      crowd.attempts.push(Attempt { visitor, began, link, goal, is_reading, ending })
    }

    probe = errand.probe else continue
    (spot, second) = if probe.is_of_goal { (goal, 9) } else { (link, 0) }
    delay = if probe.is_in_same_second { 0 } else { 99 }
    row = "{second + delay} {spot.target(probe.is_tracked)} {probe.reply.status}"
    session: Int? = if advice.drops_ids and probe.session is some(id) { id } else { none }
    crowd.add(row, hour, "prober", if probe.reply.is_to_robot { robot } else { "Firefox" }, session)
  }

  crowd
}

fn Crowd.add(edit self, rows: Str, hour: Int, visitor: Str, browser: Str, session: Int?) {
  for row in rows.split(';') {
    cells = row.words().list()
    second = hour * 3600 + (cells[0].to_int() else panic("a row starts with its second"))
    rest = cells[1..].map(cell => with_session(cell, session)).join(" ")
    @log += log_of("{second} {rest}", visitor, browser)
    status = cells[2].to_int() else continue
    if browser == robot and status == 403 { continue }
    address = cells[1].trim_suffix("?fbclid=1").trim_suffix("&fbclid=1")
    @replies.push(Reply { address, is_tracked: address != cells[1], session, second, status })
  }
}

fn with_session(cell: Str, session: Int?) -> Text {
  id = session else return cell
  if not cell.starts_with("/") { return cell }
  "{cell}{if cell.has('?') { "&" } else { "?" }}sid={id}"
}

// The crowd by just the replies that had this session id, or that had none.
pub fn Crowd.in_session(self, session: Int?) -> Crowd {
  Crowd { attempts: @attempts, replies: @replies.filter(reply => reply.session == session) }
}

// Of two replies in one second the higher status is believed, unless it's a redirect.
pub fn Crowd.latest_status(self, address: Str) -> Int? {
  replies = @replies.filter(reply => reply.address == address and reply.status != 500)
  replies.map(reply => (reply.second, reply.status != 301, reply.status)).max()?.2
}

// Each visitor's latest file or form from this link, or else their latest reading.
fn Crowd.counted(self, link: Str) -> List<Attempt> {
  successes =
    @attempts.filter(attempt => attempt.link.address == link and attempt.ending == :succeeded)
  var counted = Map<Int, Attempt>()
  for attempt in successes.sorted_by(attempt => (not attempt.is_reading, attempt.began)) {
    counted[attempt.visitor] = attempt
  }

  counted.values()
}

pub fn Crowd.votes(self, link: Str) -> List<Text> {
  @counted(link).map(attempt => Text(attempt.goal.address))
}

// How many visitors found something from this link, or may have.
pub fn Crowd.possible_voters(self, link: Str) -> Int {
  hopeful = @attempts.filter(attempt => attempt.link.address == link and attempt.ending != :gave_up)
  Set.of(hopeful.map(attempt => attempt.visitor)).size
}

pub data Printout { report: Text, csv: Text }

const sections: List<Text> = [
  "Proposed redirects",
  "Links whose visitors wanted different things",
  "Other dead links",
]

// The report is the one with --trails 0.
pub fn Crowd.printout(self, min_hunts: Int, min_share: Int) -> Printout {
  var links = @attempts.group_by(attempt => attempt.link).into_list()
  links.sort_by(((link, attempts)) => (-attempts.size, link.address))
  var csv = "from,to,agreeing_visitors,successful_visitors\n"
  var entries = List.filled(sections.size, List<Text>())
  for (link, attempts) in links {
    votes = @votes(link.address)
    ranking = Set.of(votes).map(goal => (-votes.count(vote => vote == goal), copy goal)).sorted()
    (minus_support, goal) = ranking.first() else (0, "")
    (section, conclusion) = @conclusion(link, goal, -minus_support, min_hunts, min_share)
    if section == 0 {
      csv += "{link.address},{goal},{-minus_support},{votes.size}\n"
    }

    var entry = "\n{link.address} {conclusion}\n  {tally(attempts)}\n"
    for (minus_count, address) in ranking {
      entry += "  {(-minus_count).with_noun("visitor", "visitors")} ended at {address}"
      readers =
        @counted(link.address).count(vote => vote.goal.address == address and vote.is_reading)
      if readers > 0 { entry += " ({readers} only read it)" }
      entry += "\n"
    }

    entries[section].push(entry)
  }

  var report = "Found {@attempts.size.with_noun("hunt", "hunts")} "
    + "from {links.size.with_noun("dead link", "dead links")}.\n"
  for section, listed in entries {
    if listed.is_empty() { continue }
    report += "\n== {sections[section]} ({listed.size}) ==\n{listed.join("")}"
  }

  Printout { report, csv }
}

// Returns the link's section, and what's said of it.
fn Crowd.conclusion(
  self,
  link: Spot,
  goal: Str,
  support: Int,
  min_hunts: Int,
  min_share: Int,
) -> (Int, Text) {
  if @latest_status(link.address) is not some(404 | 410) { return (2, "(no longer missing)") }
  if support == 0 { return (2, "(no hunt succeeded)") }
  if support * 100 / @votes(link.address).size < min_share {
    return (1, "(no destination has a large enough share)")
  }

  if support < min_hunts { return (2, "(too few hunts agree)") }
  is_reached_by_id =
    @attempts.any(attempt => attempt.goal == :form_by_id and attempt.ending == :succeeded)
  by_id = Spot.form_by_id.address
  bare_status = @in_session(none).latest_status(goal)
  match @latest_status(goal) else 0 {
    200 if bare_status is some(404 | 410) => (2, "(its destination is now missing too)")
    200 if bare_status == 403 => (2, "(its destination isn't known to work for everyone)")
    200 if link == :form and is_reached_by_id =>
      (2, "(a redirect could loop, as hunts end at this path with a query)")
    200 if link == :form and @was_in_use(by_id, link.address) =>
      (2, "(a redirect could replace pages that work at this path with a query)")
    200 if @in_session(none).was_in_use_untracked(link.address, link.address) =>
      (2, "(it works without tracking parameters)")
    200
      if @was_in_use_in_a_session(link.address, link.address)
        or (link == :form and @was_in_use_in_a_session(by_id, link.address)) =>
          (2, "(a redirect could replace pages that work at this path with a query)")
    200 if support * 100 / @possible_voters(link.address) < min_share =>
      (2, "(too many hunts couldn't be told from other tabs)")
    200 => (0, "-> {goal}")
    301 => (2, "(its destination now redirects)")
    404 | 410 => (2, "(its destination is now missing too)")
    else => (2, "(its destination isn't known to work for everyone)")
  }
}

// Whether the page works, and was served at or after the start of a vote for the link.
fn Crowd.was_in_use(self, page: Str, link: Str) -> Bool {
  votes = @counted(link)
  @latest_status(page) == 200 and @replies.any(reply => {
    reply.address == page and reply.status == 200 and votes.any(vote => vote.began <= reply.second)
  })
}

pub fn Crowd.was_in_use_untracked(self, page: Str, link: Str) -> Bool {
  Crowd { ..self, replies: @replies.filter(reply => not reply.is_tracked) }.was_in_use(page, link)
}

pub fn Crowd.was_in_use_in_a_session(self, page: Str, link: Str) -> Bool {
  Set.of(@replies.map(reply => reply.session)).any(session => {
    part = @in_session(session)
    part.was_in_use(page, link) or part.was_in_use_untracked(page, link)
  })
}

fn tally(attempts: [Attempt]) -> Text {
  var parts = List<Text>()
  for ending in Ending.all {
    count = attempts.count(attempt => attempt.ending == ending)
    if count > 0 { parts.push("{count} {ending.label}") }
  }

  "{attempts.size.with_noun("hunt", "hunts")}: {parts.join(", ")}"
}
