import ./samples { requests_of }

fn hunts_of(rows: Str) -> List<Hunt> {
  hunts_in(Visit { visitor: "ann", requests: requests_of(rows) }, 30m)
}

fn outcomes(rows: Str) -> List<Outcome> { hunts_of(rows).map(hunt => hunt.outcome) }

test "a hunt ends at its first download, and keeps its trail as far as that" {
  rows = "0 /old 404; 3 /news 200; 5 / 200 /old; 9 /a.pdf 200 /; 20 /b.pdf 200 /"
  expect outcomes(rows) == [:downloaded("/a.pdf")]
  expect hunts_of(rows)[0].trail.map(step => step.at) == [0, 2, 3]
  expect outcomes("0 /old 404 /waste; 9 /a.pdf 206 /waste") == [:downloaded("/a.pdf")]
}

test "a completed form leads to the form's own page, even after a refused try" {
  start = "0 /old 404; 5 /dogs 200 /old;"
  expect outcomes(start + "60 POST /submit 303 /dogs; 60 /thanks 200 /dogs")
    == [:completed_form("/dogs")]
  expect outcomes(start + "60 POST /dogs 422 /dogs; 90 POST /dogs 200 /dogs")
    == [:completed_form("/dogs")]
}

test "a search that the visitor makes after a form doesn't undo it" {
  expect outcomes("0 /old 404; 5 /dogs 200 /old; 60 POST /dogs 200 /dogs; 63 /search 200 /dogs")
    == [:completed_form("/dogs")]
}

test "these are all surrender" {
  rest = each(
    "",
    "5 /search?q=bins 200 /old; 9 /contact 200 /search?q=bins",
    "5 /a.pdf 500 /old",
    "5 /dogs 200 /old; 60 POST /dogs 422 /dogs",
    "5 /dogs 200 /old; 7 POST /beacon 200 /dogs",
    "30 POST /report-this-link 303 /old",
    "5 /search 200 /old; 30 POST /was-this-helpful 200 /search",
    "5 / 200 /old; 30 POST /search 200 /",
    "5 / 200 /old; 30 POST / 302 /; 30 /search?q=bins 200 /",
    "5 / 200 /old; 30 POST / 302 /; 30 /other-tab 200; 32 /search?q=bins 200 /",
  )
  expect outcomes("0 /old 404; {rest}") == [:gave_up]
}

test "finishing the form that held the dead link isn't finding what it linked to" {
  rows = "0 /apply 200; 9 /guide.pdf 404 /apply; 60 POST /apply 303 /apply;"
    + "60 /apply/2 200 /apply; 90 POST /apply/2 303 /apply/2"
  expect outcomes(rows) == [:gave_up]
}

test "a download or a form in an unrelated tab isn't a success" {
  other_tab = each("30 /rates.pdf 200 /rates", "30 POST /pay 303 /rates")
  expect outcomes("0 /rates 200; 5 /old 404; {other_tab}") == [:gave_up]
  expect outcomes("0 /rates 200; 5 /old 404; 9 /rates 200 /old; {other_tab}") == [:unclear]
  expect outcomes("0 /rates 200; 5 /old 404; {other_tab}; 40 /bins.pdf 200 /old")
    == [:downloaded("/bins.pdf")]
}

test "reloading doesn't start another hunt, but returning after a success does" {
  expect outcomes("0 /old 404; 1 /old 404; 5 /a.pdf 200 /old; 60 /old 404; 61 /old 404")
    == [:downloaded("/a.pdf"), :gave_up]
}

test "a second dead link has its own hunt, which only its own branch can end" {
  start = "0 /old 404; 5 /a 200 /old; 6 /b 200 /old; 9 /older 410 /a;"
  expect outcomes(start + "20 /x.pdf 200 /older") == [:downloaded("/x.pdf"), :downloaded("/x.pdf")]
  expect outcomes(start + "20 /x.pdf 200 /b") == [:downloaded("/x.pdf"), :gave_up]
}

// A model of a browser, which knows what a log doesn't: the tab that each request is from.
type Page = home | bins | rates
type Action = click(Page) | open_tab(Page) | type_in(Page) | go_back | download
data Tab { history: List<Text>, is_hunting: Bool }

test "hunts agree with a browser that knows its tabs" (
  actions: List<(u8, Action)>,
  do_tabs_share_pages: Bool,
) {
  var tabs: List<Tab> = [
    Tab { history: ["/news"], is_hunting: false },
    Tab { history: ["/old"], is_hunting: true },
  ]
  var rows = "0 /news 200; 0 /old 404;", hunted_files = List<Address>()
  for second, (choice, action) in actions {
    index = Int(choice) % tabs.size
    is_hunting = tabs[index].is_hunting
    current = tabs[index].history.last() else panic("a tab shows a page")
    folder = if is_hunting and not do_tabs_share_pages { "/hunt" } else { "" }
    match action {
      :click(page) => {
        rows += "{second} {folder}/{page.name} 200 {current};"
        tabs[index].history.push("{folder}/{page.name}")
      }
      :open_tab(page) => {
        rows += "{second} {folder}/{page.name} 200 {current};"
        tabs.push(Tab { history: ["{folder}/{page.name}"], is_hunting })
      }
      :type_in(page) => {
        rows += "{second} /{page.name} 200;"
        tabs.push(Tab { history: ["/{page.name}"], is_hunting: false })
      }
      :go_back => if tabs[index].history.size > 1 { _ = tabs[index].history.pop() }
      :download => {
        rows += "{second} /{second}.pdf 200 {current};"
        if is_hunting { hunted_files.push(Address("/{second}.pdf")) }
      }
    }
  }

  [hunt] = hunts_of(rows) else panic("there's one dead link")
  if hunt.destination() is some(file) { expect hunted_files.has(file) }
  if hunt.outcome is :gave_up { expect hunted_files.is_empty() }
  if not do_tabs_share_pages { expect hunt.destination() == hunted_files.first() }
}
