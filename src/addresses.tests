test "spellings of one page give one address" {
  target = each(
    "/waste/bins",
    "/waste/%62ins",
    "//waste///bins",
    "/rates/../waste/./bins",
    "/waste/bins#monday",
    "/waste/bins?",
    "/waste/bins?utm_source=newsletter&fbclid=1",
  )
  expect Address.read(target) == Address("/waste/bins")
}

test "what can name another page is kept" {
  target = each("/Bins", "/bins/", "/bins?zone=2&week=1", "/a%2Fb", "/search?q=a%26b+c")
  expect Address.read(target) == Address(target)
}

expect Address.read("/bin days %282027%29.pdf") == Address("/bin%20days%20(2027).pdf")
expect Address.read("/café") == Address.read("/caf%c3%a9")
expect Address.read("/100%") == Address("/100%25")
expect Address.read("*") is none

test "an address is printable, stays on the site, and reads back as itself" (raw: List<u8>) {
  address = Address.read(concat(["/", raw])) else panic("it starts with a slash")
  text = Text(address)
  expect text.bytes.all(c => c is '!'..='~')
  expect text.starts_with("/") and not text.starts_with("//")
  expect Address.read(text) == address
}

test "only slashes in a path are kept as repeated" {
  (target, logged) = each(
    ("/a//%62?utm_source=x&z=1#top", "/a//b?z=1"),
    ("https://council.example//a/b", "//a/b"),
    ("https://council.example/a/b", ""),
    ("https://council.example?to=//a", ""),
    ("/a/%2Fb?to=https://a.test//b", ""),
    ("/a/b#//", ""),
  )
  address = Address.read(target) else on_site(target, [Host("council.example")])
  expect (address?.with_slashes_of(target) else Address("")) == Address(logged)
}

type Piece = slash | dot | letter | query

test "merging the slashes that were kept gives the address again" (pieces: List<Piece>) {
  target = "/" + pieces.map(piece => ["/", ".", "a", "?"][Int(piece)]).join("")
  address = Address.read(target) else panic("it starts with a slash")
  expect (address.with_slashes_of(target) else address).without_repeated_slashes() == address
}

test "only the site's own hosts are on the site" {
  hosts = [Host("council.example")]
  expect on_site("https://WWW.Council.example:443/bins?a=1", hosts) == Address("/bins?a=1")
  expect on_site("http://council.example", hosts) == Address("/")
  expect on_site("https://council.example.test/bins", hosts) is none
  expect on_site("https://council.example:1@other.example/bins", hosts) is none
  expect on_site("https://other.example/?to=https://council.example/bins", hosts) is none
  expect on_site("-", hosts) is none
}

expect Host.read(each("https://council.example", "council.example/bins", "")) is none

test "a dropped parameter goes by its whole name, wherever it is in the query" {
  (target, left) = each(
    ("/a?sid=1", "/a"),
    ("/a?sid&sid=&%73id=2=3", "/a"),
    ("/a?z=1&sid=2&b&sid", "/a?z=1&b"),
    ("/a?SID=1&side=sid&my_sid&=sid", "/a?SID=1&side=sid&my_sid&=sid"),
    ("/a?b=1%26sid=2&sid%3D3&c=4;sid=5", "/a?b=1%26sid=2&sid%3D3&c=4;sid=5"),
    ("/a;sid=1&sid?sid=2", "/a;sid=1&sid"),
    ("/sid", "/sid"),
  )
  expect Address.read(target)?.without([Parameter("t"), Parameter("sid")]) == Address(left)
}

expect Parameter.read("%73id") == Parameter("sid")
expect Parameter.read("clé%5B%5D") == Parameter("cl%C3%A9[]")
