// A short way for tests to write a log. A row is "SECOND [METHOD] ADDRESS STATUS [REFERRER]", and
// rows are separated by semicolons or line breaks.
import ./addresses { Host, Parameter }
import ./kinds { Patterns }
import ./requests { Entry, Request }

pub const robot = "Mozilla/5.0 (compatible; ExampleBot/1.0)"

pub const session_id: List<Parameter> = [Parameter("sid")]

const row_ends = ascii_set(";\n")

pub fn log_of(rows: Str, visitor: Str = "ann", browser: Str = "Firefox") -> Text {
  var log = ""
  for row in rows.split_in(row_ends) {
    var cells = row.words().list()
    if cells.is_empty() { continue }
    if cells[1].starts_with("/") { cells.insert(1, "GET") }
    second = cells[0].to_int() else panic("a row starts with its second")
    clock = [second / 3600, second / 60 % 60, second % 60].map(part => part.zero_pad(2)).join(":")
    referrer = if cells.get(4) is some(page) { "https://council.example{page}" } else { "-" }
    log += "{visitor} - - [04/Jan/2027:{clock} +1100] \"{cells[1]} {cells[2]} HTTP/1.1\" "
    log += "{cells[3]} 512 \"{referrer}\" \"{browser}\"\n"
  }

  log
}

pub fn entries_in(log: Str, dropped: [Parameter] = []) -> List<Entry> {
  log.lines()
    .filter_map(line => requests.parse(line, [Host("council.example")], Patterns {}, dropped))
}

pub fn requests_of(rows: Str, dropped: [Parameter] = []) -> List<Request> {
  entries_in(log_of(rows), dropped).map(entry => entry.request)
}
