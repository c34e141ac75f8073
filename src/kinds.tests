test "guesses from the extension, the path and the query" {
  (address, kind) = each(
    ("/", Kind.page),
    ("/research/v1.pdf/notes", Kind.page),
    ("/bins.aspx?file=a.pdf", Kind.page),
    ("/files/Bins.PDF?v=2", Kind.download),
    ("/api/search/bins.ics", Kind.download),
    ("/Search.aspx", Kind.search),
    ("/?page=2&s=bins", Kind.search),
    ("/search/style.css", Kind.background),
    ("/api/suggest?q=bi", Kind.background),
  )
  expect Patterns {}.kind_of(Address(address)) == kind
}

test "the team's patterns overrule the guesses" {
  patterns = Patterns { background: ["/track/*"], search: ["/find"], download: ["/media/*/get"] }
  expect patterns.kind_of(Address("/track/a.pdf")) == :background
  expect patterns.kind_of(Address("/find?words=bins")) == :search
  expect patterns.kind_of(Address("/media/41/get")) == :download
  expect patterns.kind_of(Address("/finder")) == :page
}

test "a page's own files stay in the background, unless a pattern names their extension" {
  extension = each(background_extensions.keys())
  file = Address("/media/a.{each(extension, extension.upper_ascii())}?v=2")
  wide = each("*", "/media/*", "/*/a*")
  expect Patterns { download: [wide] }.kind_of(file) == :background
  expect Patterns { search: [wide] }.kind_of(file) == :background

  named = Patterns { download: [wide, "/media/*.{extension}"] }
  expect named.kind_of(Address("/media/a.{extension}")) == :download
}

test "a form pattern makes any POST a page's, and leaves other methods alone" {
  address = Address(each("/api/dogs", "/dogs.json", "/search/apply", "/dogs?s=2", "/bins.pdf"))
  patterns = Patterns { form: ["*"] }
  expect patterns.kind_of(address, is_post: true) == :page
  expect patterns.kind_of(address) == Patterns {}.kind_of(address)
}

test "a form pattern changes nothing where an ignore or a search pattern matches" {
  address = Address(each("/api/find", "/api/find.json"))
  others = each(Patterns { background: ["/api/*"] }, Patterns { search: ["/api/*"] })
  expect Patterns { ..others, form: ["*"] }.kind_of(address, is_post: true)
    == others.kind_of(address)
}
