// deadlink --site HOST [LOG...]
import cli
import io
import system
import ./addresses { Host, Parameter }
import ./findings
import ./kinds { Patterns }
import ./report
import ./requests
import ./survey { Survey }
import ./traffic { Traffic }
import ./voting { HuntCount, Percent, Quorum }

// Rebuilds the hunts that follow dead links, and proposes redirects to where visitors ended up.
data Options {
  logs: List<cli.FileOrDash>,     // logs in the combined format, in any order, or standard input
  hosts: Hosts,                   // the site's host name, as its referrers have it
  min_hunts: HuntCount = 3,       // how many visitors have to agree
  min_share: Percent = 70,        // their share of the visitors who found anything, or may have
  pause: Pause = 30m,             // a longer pause than this ends a hunt
  trails: Size = 3,               // how many trails to show for each destination
  csv: Bool,                      // print only the proposed redirects, as CSV
  search: List<PathPattern>,      // paths that are site searches, such as /find
  download: List<PathPattern>,    // paths that are downloads, such as '/media/*'
  form: List<PathPattern>,        // paths that forms are sent to, such as '/api/forms/*'
  ignore: List<PathPattern>,      // paths that pages fetch by themselves, such as '/track/*'
  answer: List<PathPattern>,      // pages that are answers in themselves, such as '/leisure/*'
  not_answer: List<PathPattern>,  // pages, files and forms that nobody hunts for, such as /login
  dropped: List<Parameter>,       // query parameters to leave out of addresses, such as sid
}

type Hosts = List<Host> where it.size > 0
type Pause = Duration where it >= 1s, "must be at least 1s"
type PathPattern = Text where it.starts_with("/") or it.starts_with("*"), "must start with / or *"

Options is cli.Cli {
  logs as "LOG"
  hosts as "--site HOST"
  min_share as "--min-share PERCENT"
  search as "--search PATTERN"
  download as "--download PATTERN"
  form as "--form PATTERN"
  ignore as "--ignore PATTERN"
  answer as "--answer PATTERN"
  not_answer as "--not-answer PATTERN"
  dropped as "--drop-parameter NAME"
}

fn Options.patterns(self) -> Patterns {
  Patterns(
    background: @ignore,
    search: @search,
    download: @download,
    form: @form,
    answer: @answer,
    not_answer: @not_answer,
  )
}

const damaged_lines_shown = 5

// Returns the traffic, and the number of damaged lines that were left out.
fn read_logs(options: Options) -> (Traffic, Int) {
  patterns = options.patterns()
  var traffic = Traffic(options.dropped), damaged = 0
  paths: List<Path?> = if options.logs.is_empty() {
    [none]
  } else {
    options.logs.map(log => log.path())
  }

  for log, path in paths {
    reader = io.reader_or_stdin(path)
    name = copy reader.name
    var number = 0
    reader.each_line(line => {
      number += 1
      if line.trim().is_empty() { return }
      entry = requests.parse(line, options.hosts, patterns, options.dropped) catch damage {
        damaged += 1
        if damaged <= damaged_lines_shown { warn("{name}, line {number}: {damage.message}") }
        return
      }

      traffic.add(entry else return, log)
    })
  }

  if damaged > 0 {
    warn("left out {damaged.with_noun("damaged line", "damaged lines")}")
  }

  (traffic, damaged)
}

fn warn_about(survey: Survey) {
  if survey.scan_count > 0 {
    scans = survey.scan_count.with_noun("visit", "visits")
    warn("left out {scans} with too many missing pages for a person")
  }

  if not survey.hunts.is_empty() and not survey.has_referrers {
    warn("no request came from a page on the site, so check --site")
  }
}

fn warn(message: Str) { Log.line("deadlink: {system.unquoted_line(message)}") }

fn main() -> u8 {
  options = cli.read<Options>("deadlink") catch e { return cli.report(e) }
  (traffic, damaged) = read_logs(options) catch e { return io.report(2, "deadlink: {e}") }
  survey = Survey(traffic, options.pause, options.patterns())
  warn_about(survey)
  if survey.clicks.seem_cut() {
    warn("the referrers seem to be cut to the host, so trails can't be rebuilt")
    return 2
  }

  quorum = Quorum { min_hunts: options.min_hunts, min_share: options.min_share }
  links = findings.weigh(survey.hunts, survey.arrivals.error_pages(), traffic.views, quorum)
  output = if options.csv {
    report.redirects_csv(links)
  } else {
    report.text(links, options.trails)
  }

  io.with_stdout(add => add(output)) catch e {
    return io.report(3, "deadlink: the report is incomplete: {e}")
  }

  if damaged > 0 { 1 } else { 0 }
}
