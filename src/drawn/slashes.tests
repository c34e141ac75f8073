// A robot asks for a link and its destination in drawn spellings.
import server/scenarios
import ../main { run, with_tool }
import ../samples { hunts_in_turn, log_of, robot }

// A robot's request for the link or for its destination, before, during or after the hunts.
data Try {
  is_for_link: Bool,
  spelling: Spelling,
  has_id: Bool,
  is_tracked: Bool,
  time: Phase,
  is_served: Bool,
}

table Spelling  | start: Str {
  plain         | "/waste/"
  doubled_first | "//waste/"
  doubled_later | "/waste//"
  with_dots     | "/waste/a//../"
  whole_url     | "https://council.example/waste/"
  doubled_url   | "https://council.example//waste/"
}

table Phase | second: Int {
  before    | 0
  during    | 150
  later     | 200
  after     | 400
}

// Whether the last of these answers is a refusal, which is believed if two come in one second.
fn ends_refused(tries: [Try]) -> Bool {
  tries.map(one => (one.time.second, not one.is_served)).max() is some((_, true))
}

// A whole URL asks for the same thing as its path does.
fn Try.folder(self) -> Text { @spelling.start.trim_prefix("https://council.example") }

fn Try.is_doubled(self) -> Bool { @folder().contains("//") }

test "no spelling of its slashes gets a working page replaced, or a missing one proposed" (
  tries: List<Try>,
  has_ids: Bool,
) with scenarios {
  // These hunts never ask for either address plainly, so only the robot shows how those answer.
  id = if has_ids { "?sid=v" } else { "" }
  var log = hunts_in_turn("a b c", "/waste///old{id}", "/waste///bins.pdf{id}")
  for one in tries {
    name = if one.is_for_link { "old" } else { "bins.pdf" }
    query = "{if one.has_id { "sid=r" } else { "" }}&{if one.is_tracked { "fbclid=1" } else { "" }}"
    row = "{one.time.second} GET {one.spelling.start}{name}?{query} {if one.is_served { 200 } else { 404 }}"
    log += log_of(row, "r", robot)
  }

  is_in_use = tries.any(served => {
    alike = tries.filter(one => {
      one.is_for_link
        and one.has_id == served.has_id
        and one.folder() == served.folder()
        and (served.is_tracked or not one.is_tracked)
    })

    served.is_for_link and served.is_served and served.time != :before and not ends_refused(alike)
  })

  files = tries.filter(one => not one.is_for_link)
  is_missing = ends_refused(files.filter(one => not one.is_doubled()))
    or ends_refused(files.filter(one => not one.is_doubled() and not one.has_id))
  with_tool(() => {
    is_proposed =
      run(log, "--drop-parameter sid").stdout.contains("/waste/old -> /waste/bins.pdf\n")
    if is_in_use or is_missing { expect not is_proposed }
    if tries.all(one => one.time == :before and one.is_served != one.is_for_link) {
      expect is_proposed
    }
  })
}
