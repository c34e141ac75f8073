// Puts one browser's requests in order. A log's times are whole seconds, and the order of its lines
// says nothing, since a server writes each when it has finished answering.
import ./addresses { Address }
import ./requests { Request }

// The result doesn't depend on the order that the requests came in.
pub fn sort(edit history: [Request]) {
  history.sort_by(request => request.time)
  var start = 0
  for end in 1..=history.size {
    if end < history.size and history[end].time == history[start].time { continue }
    if end - start > 1 { sort_second(edit history[start..end]) }
    start = end
  }
}

// Every load of a page goes before any click on it. A click could be on any of those copies, and
// mustn't be taken for the hunt's while another tab's copy is still to come.
fn sort_second(edit second: [Request]) {
  second.sort_with(goes_first)
  turns = turns_in(second)
  second.sort_by(request => turn_of(request, turns))
}

fn goes_first(a: Request, b: Request) -> Bool {
  if rank(a) != rank(b) { return rank(a) < rank(b) }
  if a.address != b.address { return Text(a.address) < Text(b.address) }
  (details(a), spelling(a)) < (details(b), spelling(b))
}

// A form goes before the page that it leads to, and a download leads nowhere.
fn rank(request: Request) -> Int {
  if request.method == :post { 0 } else if request.kind != :download { 1 } else { 2 }
}

// The rest of a request. A redirect goes before another answer for the same address.
fn details(request: Request) -> (Text, Bool, Int, Text) {
  referrer = request.referrer.map(page => Text(page)) else ""
  (referrer, not request.is_redirect(), request.status, "{request.local_time}")
}

// Two requests may differ only in their dropped parameters.
fn spelling(request: Request) -> Text { request.with_dropped.map(whole => "{whole}") else "" }

// Returns the pages that were loaded in this second, each with the turn at which the clicks on it
// can go. Pages that lead to each other in a circle have to wait until the end.
fn turns_in(second: [Request]) -> Map<Address, Size> {
  loads = second.filter(request => request.referrer != request.address)
  var loads_left = Map<Address, Int>(), turns = Map<Address, Size>()
  for load in loads {
    loads_left.increment(load.address)
    turns[load.address] = second.size
  }

  clicks_on = loads.group_by(load => load.referrer)
  var ready = loads.filter(load => turn_of(load, turns) == 0), turn = 0
  while not ready.is_empty() {
    turn += 1
    for load in replace(edit ready, []) {
      loads_left[load.address] -= 1
      if loads_left[load.address] > 0 { continue }
      turns[load.address] = turn
      if clicks_on.get(load.address) is some(clicks) { ready.extend(clicks) }
    }
  }

  turns
}

fn turn_of(request: Request, turns: Map<Address, Size>) -> Size {
  page = request.referrer else return 0
  turns.get(page) else 0
}
