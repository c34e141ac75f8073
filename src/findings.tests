import ./samples { entries_in, log_of }

const usual = Quorum { min_hunts: 3, min_share: 70 }

// Each row is "VISITOR LINK [DESTINATION [read]]", and they began in this order.
fn hunts_of(rows: [Text]) -> List<Hunt> {
  List.filled_by(rows.size, at => {
    cells = rows[at].words().list()
    Hunt {
      visitor: cells[0],
      link: Address(cells[1]),
      began: Moment.from_seconds(at),
      outcome: match cells {
        [_, _, page, "read"] => :read_page(Address(page))
        [_, _, file] => :downloaded(Address(file))
        else => :gave_up
      },
    }
  })
}

fn crowd(size: Size, route: Str) -> List<Text> {
  List.filled_by(size, number => "{route.replace(" ", "-")}-{number} {route}")
}

fn verdicts(rows: [Text], later_answers: Str = "") -> List<Verdict> {
  var views = Views(dropped: [])
  for entry in entries_in(log_of("0 /old 404; 0 /a 200; 0 /b 200; {later_answers}")) {
    views.observe(entry)
  }

  weigh(hunts_of(rows), error_pages: Set(), views, quorum: usual).map(finding => finding.verdict)
}

test "a redirect takes enough hunts, whoever else gave up" {
  expect verdicts(crowd(9, "/old")) == [:nothing_found]
  expect verdicts(crowd(9, "/old") + crowd(2, "/old /a")) == [:too_few]
  expect verdicts(crowd(9, "/old") + crowd(3, "/old /a")) == [:redirect("/a")]
}

test "a visitor counts once, for where they last ended up" {
  expect verdicts(["ann /old /a", "ann /old /a", "ann /old /a", "bo /old /a"]) == [:too_few]
  expect verdicts(crowd(2, "/old /a") + ["ann /old /b", "ann /old /a", "ann /old"])
    == [:redirect("/a")]
}

test "a visitor's reading counts only if it's their latest, and they have no other success" {
  others = crowd(2, "/old /a")
  expect verdicts(others + ["ann /old /b read", "ann /old /a read"]) == [:redirect("/a")]
  expect verdicts(others + ["ann /old /a read", "ann /old /b read"]) == [:divided]
  expect verdicts(others + ["ann /old /b read", "ann /old /a", "ann /old /b read"])
    == [:redirect("/a")]
}

test "a reading is a success in the other rules for redirects" {
  expect verdicts(crowd(2, "/old /a read")) == [:too_few]
  expect verdicts(crowd(3, "/old /a") + crowd(2, "/old /b read")) == [:divided]
  expect verdicts(crowd(3, "/old /a read"), "9 /a 404") == [:bad_destination(:missing)]
  expect verdicts(crowd(3, "/old /old?id=1 read"), "9 /old?id=1 200") == [:could_loop]
}

test "visitors who wanted different things get no redirect" {
  expect verdicts(crowd(5, "/old /a") + crowd(5, "/old /b")) == [:divided]
  expect verdicts(crowd(31, "/old /a") + crowd(69, "/old /b")) == [:divided]
  expect verdicts(crowd(30, "/old /a") + crowd(70, "/old /b")) == [:redirect("/b")]
}

test "a destination has to be known to work" {
  expect verdicts(crowd(3, "/old /a"), "9 /a 404") == [:bad_destination(:missing)]
  expect verdicts(crowd(3, "/old /a"), "9 /a 301") == [:bad_destination(:redirecting)]
  expect verdicts(crowd(3, "/old /unseen")) == [:bad_destination(none)]
}

test "a link that has been mended is left alone" {
  expect verdicts(crowd(3, "/old /a"), each("9 /old 200", "9 /old 301")) == [:no_longer_missing]
}

test "pages that took turns to be missing don't redirect to each other" {
  both_ways = crowd(3, "/old /a") + crowd(3, "/a /old")
  expect verdicts(both_ways) == [:redirect("/a"), :no_longer_missing]
  expect verdicts(both_ways, "9 /a 404") == [:bad_destination(:missing), :bad_destination(:missing)]
}

test "there's no loop on a server that ignores queries, either" {
  expect verdicts(crowd(3, "/old /old?id=1"), "9 /old?id=1 200") == [:could_loop]
  both_ways = crowd(3, "/old /a?id=1") + crowd(3, "/a /old?id=1")
  expect verdicts(both_ways, "9 /a 404; 9 /a?id=1 200; 9 /old?id=1 200")
    == [:could_loop, :could_loop]
}

type Resident = ann | bo | cy | di | ed
type Choice = a | b

test "verdicts agree with a plain count" (tries: List<(Resident, Choice?)>) {
  var rows: List<Text> = ["flo /old"], last_choice = Map<Resident, Choice>()
  for (resident, choice) in tries {
    rows.push("{resident.name} /old {choice.map(chosen => "/{chosen.name}") else ""}")
    if choice is some(chosen) { last_choice[resident] = chosen }
  }

  // With five voters at most, these are all the ways to have 70%.
  counts =
    (last_choice.count((_, chosen) => chosen == :a), last_choice.count((_, chosen) => chosen == :b))
  expected: Verdict = match counts {
    (0, 0) => :nothing_found
    (1..=2, 0) | (0, 1..=2) => :too_few
    (3..=5, 0..=1) => :redirect("/a")
    (0..=1, 3..=5) => :redirect("/b")
    else => :divided
  }

  expect verdicts(rows) == [expected]
}
