import time

const sample = `v81 - - [04/Jan/2027:09:00:05 +1100] "GET /bins?zone=2 HTTP/1.1" 404 512 `
  + `"https://www.council.example/waste" "Mozilla/5.0 (\"quoted\")" 0.003`

fn parsed(line: Str) -> Entry? { parse(line, [Host("council.example")], Patterns {}) }

test "reads every field of a line" {
  entry = parsed(sample) else panic("it's a request for a page")
  expect entry.visitor == "v81" and entry.browser == `Mozilla/5.0 ("quoted")`
  expect entry.request.time == time.parse("2027-01-03T22:00:05Z")
  expect "{entry.request.local_time}" == "2027-01-04T09:00:05"
  expect entry.request.method == :get and entry.request.status == 404
  expect entry.request.address == Address("/bins?zone=2") and entry.request.kind == :page
  expect entry.request.referrer == Address("/waste")
}

test "a referrer from elsewhere is none" {
  line = sample.replace("https://www.council.example/waste", each("-", "", "https://a.test/waste"))
  expect parsed(line) is some(entry) and entry.request.referrer is none
}

test "a target may have the log's escapes, or be a whole URL" {
  line = sample.replace("/bins?zone=2", each(`/caf\xC3\xA9`, "http://council.example/caf%C3%A9"))
  expect parsed(line)?.request.address == Address("/caf%C3%A9")
}

test "a request is tracked if a tracking parameter was left out of its address" {
  (rest, is_tracked) = each(
    ("?fbclid=1", true),
    ("?zone=2&utm_source=news#top", true),
    ("?%67clid", true),
    ("", false),
    ("?", false),
    ("?zone=fbclid&my_gl=1", false),
    ("?zone=2%26fbclid=1", false),
    ("%3Ffbclid=1", false),
    ("#top?fbclid=1", false),
  )
  line = sample.replace("/bins?zone=2", "{each("", "http://council.example")}/bins{rest}")
  expect parsed(line)?.is_tracked == is_tracked
}

test "a line that isn't about a page is left out, and isn't damage" {
  request_line = each("-", "", `\x16\x03\x01`, "OPTIONS * HTTP/1.1", "GET http://a.test/ HTTP/1.1")
  expect parsed(sample.replace("GET /bins?zone=2 HTTP/1.1", request_line)) is none
}

test "damage is named" {
  expect parsed(sample.replace("v81", "-")) fails :no_visitor
  expect parsed(sample.replace("04/Jan", "30/Feb")) fails :bad_time
  expect parsed(sample.replace(" +1100", "")) fails :bad_time
  expect parsed(sample.replace("404", each("4040", "-", "OK"))) fails :bad_status
}

test "whatever else comes before the time, a line that's read belongs to its own visitor" {
  start = each(
    "v81 - Ann Lee",
    "v81 10.0.0.2 - -",
    "council.example v81 - -",
    "WWW.Council.example:443 v81 - -",
    "council.example:80 v81 - ann",
  )
  entry = parsed(sample.replace("v81 - -", start)) catch _ { none }
  expect entry?.visitor == if start.starts_with("v81") { "v81" } else { none }
}

test "a line that's cut short is damaged" {
  expect parsed(sample.first_bytes(each(0..sample.size - " 0.003".size))) fails :bad_layout
}
