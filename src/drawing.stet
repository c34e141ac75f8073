// Draws a successful hunt's trail. The way to the success runs down the left, and each side branch,
// which is an extra tab or a page that the visitor backed out of, is set in from it.
//
//      0s  /old (missing)
//      5s  /search?q=bins (search)
//      9s  ├─ /rates
//     20s  /bins.pdf (downloaded)
import ./hunts { Hunt, Step }

pub fn lines(hunt: Hunt) -> List<Text> {
  require not hunt.trail.is_empty()

  var drawn = List<Text>()
  add_branch(edit drawn, hunt, children_in(hunt.trail), first: 0, depth: 0)
  drawn
}

// Only side branches recurse. Each is at most half of the one that it leaves, so they can't nest
// deeply.
fn add_branch(
  edit drawn: List<Text>,
  hunt: Hunt,
  children: [List<Size>],
  first: Size,
  depth: Size,
) {
  var at = first
  loop {
    seconds = (hunt.trail[at].request.time - hunt.began).seconds()
    margin = if at == first and depth > 0 {
      "│  ".repeat(depth - 1) + "├─ "
    } else {
      "│  ".repeat(depth)
    }

    drawn.push("{"{seconds}s".pad_start(5)}  {margin}{label(hunt, at)}")

    next = children[at].last() else return
    for side in children[at] {
      if side != next { add_branch(edit drawn, hunt, children, side, depth + 1) }
    }

    at = next
  }
}

// Returns the steps that each step led to. The last carries on its branch: it's the one on the way
// to the success, or else the one that led to the most.
fn children_in(trail: [Step]) -> List<List<Size>> {
  var children = List.filled(trail.size, List<Size>()), weights = List.filled(trail.size, 1)
  weights[trail.size - 1] = trail.size
  for at in reverse 1..trail.size {
    parent = match trail[at].place {
      :click(from) | :back(from) => trail.partition_point(step => step.at < from)
      else => 0
    }

    weights[parent] += weights[at]
    children[parent].push(at)
  }

  for edit siblings in children {
    heaviest = siblings.max_by(at => weights[at]) else continue
    siblings.sort_by(at => (at == heaviest, at))
  }

  children
}

fn label(hunt: Hunt, at: Size) -> Text {
  step = hunt.trail[at]
  request = step.request
  lead = match (step.place, request.referrer) {
    (:back(_), _) => "back to "
    (:back_and_click, some(page)) => "back to {page}, then "
    else => ""
  }

  method = if request.method == :post { "POST " } else { "" }
  note: Text = if at == hunt.trail.size - 1 {
    match hunt.outcome {
      :downloaded(_) => " (downloaded)"
      :completed_form(_) => " (form completed)"
      :read_page(_) => " (read)"
      :gave_up | :unclear => panic("only a successful hunt has a trail")
    }
  } else if request.is_missing() {
    " (missing)"
  } else if request.kind == :search {
    " (search)"
  } else if not request.is_served() {
    " (status {request.status})"
  } else {
    ""
  }

  "{lead}{method}{request.address}{note}"
}
