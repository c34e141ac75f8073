// A short way for tests to write a log. A row is "SECOND [METHOD] ADDRESS STATUS [REFERRER]", and
// rows are separated by semicolons or line breaks.
import random
import ./addresses { Host, Parameter }
import ./kinds { Patterns }
import ./requests { Entry, Request }

pub const robot = "Mozilla/5.0 (compatible; ExampleBot/1.0)"

pub const session_id: List<Parameter> = [Parameter("sid")]

const row_ends = ascii_set(";\n")

pub fn log_of(rows: Str, visitor: Str = "ann", browser: Str = "Firefox") -> Text {
  var log = ""
  for row in rows.split_in(row_ends) {
    var cells = row.words().list()
    if cells.is_empty() { continue }
    if cells[1].starts_with("/") { cells.insert(1, "GET") }
    second = cells[0].to_int() else panic("a row starts with its second")
    clock = [second / 3600, second / 60 % 60, second % 60].map(part => part.zero_pad(2)).join(":")
    referrer = if cells.get(4) is some(page) { "https://council.example{page}" } else { "-" }
    log += "{visitor} - - [04/Jan/2027:{clock} +1100] \"{cells[1]} {cells[2]} HTTP/1.1\" "
    log += "{cells[3]} 512 \"{referrer}\" \"{browser}\"\n"
  }

  log
}

pub fn entries_in(log: Str, dropped: [Parameter] = []) -> List<Entry> {
  log.lines()
    .filter_map(line => requests.parse(line, [Host("council.example")], Patterns {}, dropped))
}

pub fn requests_of(rows: Str, dropped: [Parameter] = []) -> List<Request> {
  entries_in(log_of(rows), dropped).map(entry => entry.request)
}

// Each of these visitors makes the same requests. In the rows, ID becomes the visitor's own name.
pub fn visitors(names: Str, rows: Str) -> Text {
  names.words().map(visitor => log_of(rows.replace("ID", visitor), visitor)).join("")
}

pub fn three_visitors(rows: Str) -> Text { visitors("ann bo cy", rows) }

// Three visitors' hunts, which begin at seconds 100, 200 and 300.
pub fn hunts_in_turn(names: Str, link: Str, file: Str) -> Text {
  var log = ""
  for at, visitor in names.words().list() {
    start = 100 * (at + 1)
    log += log_of("{start} {link} 404; {start + 5} {file} 200 {link}", visitor)
  }

  log
}

pub const calendar_hunt = "0 /old 404; 5 /bins 200 /old; 9 /bins.pdf 200 /bins"

// The page that holds the link is reloaded, so a later click on it may be in another tab.
pub fn unclear_hunt(start: Int) -> Text {
  "{start} /news 200; {start + 4} /news 200; {start + 10} /old 404 /news;"
    + "{start + 20} /dogs.pdf 200 /news"
}

pub fn shuffled(log: Str, seed: u64) -> Text {
  var lines = log.lines(), rng = random.new(seed)
  rng.shuffle(edit lines)
  lines.join("\n")
}
