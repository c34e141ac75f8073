// Reads a line of the combined log format that Apache and nginx write:
//
//   v81 - - [04/Jan/2027:09:00:00 +1100] "GET /bins HTTP/1.1" 404 512 "REFERRER" "BROWSER"
import zone
import ./addresses { Address, Host, Parameter, is_free_of }
import ./kinds { Kind, Patterns }

pub type Method = get | head | post

pub data Request {
  time: Moment,
  local_time: zone.LocalTime,  // The time as the log wrote it, for finding the line again.
  method: Method,
  address: Address,
  kind: Kind,
  status: Status,
  with_dropped: Box<WithDropped>? = none,  // This is none unless a parameter was dropped.
  referrer: Address?,  // This is none unless the visitor came from a page on the site.
}

// A request's addresses with the parameters that --drop-parameter names, which still tell one tab
// from another. They're never printed.
pub data WithDropped { address: Address, referrer: Address? }

pub type Status = u16 where it <= 999

pub data Entry {
  visitor: Text,
  browser: Text,
  request: Request,
  is_tracked: Bool,  // Whether the request had a tracking parameter.

  // The address as it was logged, which means with its dropped parameters and its repeated slashes.
  // This is none if it had neither. It isn't in the Request, since slashes tell no tabs apart.
  logged_address: Address?,
}

pub table Damage | message: Str {
  bad_layout     | "it isn't in the combined log format"
  no_visitor     | "it has no visitor id"
  site_first     | "it starts with the site's name, and not a visitor id"
  bad_time       | "its time isn't like 04/Jan/2027:09:00:00 +1100"
  bad_status     | "its status isn't a number from 0 to 999"
}

pub fn Request.is_served(self) -> Bool { @status is 200 | 203 | 206 | 304 }

pub fn Request.is_redirect(self) -> Bool { @status is 301 | 302 | 303 | 307 | 308 }

pub fn Request.is_missing(self) -> Bool { @status is 404 | 410 }

// This is how nginx logs a request that the browser didn't wait for.
pub fn Request.is_canceled(self) -> Bool { @status == 499 }

pub fn Request.address_with_dropped(self) -> read Address {
  if @with_dropped is some(whole) { whole.address } else { @address }
}

pub fn Request.referrer_with_dropped(self) -> read Address? {
  if @with_dropped is some(whole) { whole.referrer } else { @referrer }
}

// The request, at the address that the server was really asked for.
pub fn Entry.as_logged(self) -> Request {
  address = @logged_address else return @request
  Request { ..@request, address, with_dropped: none }
}

// Returns none for a sound line that isn't about a page, such as an OPTIONS request or a connection
// that sent nothing. Fields after the browser's name are ignored.
pub fn parse(line: [u8], hosts: [Host], patterns: Patterns, dropped: [Parameter] = []) -> Entry? {
  claim if succeeds and result is some(entry) {
    is_free_of(entry.request.address, dropped)
      and if entry.request.referrer is some(page) { is_free_of(page, dropped) }
  }

  (visitor, some(after_visitor)) = line.cut(' ') else fail Damage.bad_layout
  (_, some(from_time)) = after_visitor.cut('[') else fail Damage.bad_layout
  (time_field, some(after_time)) = from_time.cut(']') else fail Damage.bad_layout
  (request_line, after_request) = next_quoted(after_time)
  (referrer_field, after_referrer) = next_quoted(after_request)
  (browser, _) = next_quoted(after_referrer)

  if visitor.is_empty() or visitor == "-" { fail Damage.no_visitor }

  // Apache's vhost_combined format has the site first, and would make everyone one visitor.
  if not after_visitor.starts_with("- ") and is_site(visitor, hosts) { fail Damage.site_first }
  written = zone.parse("%d/%b/%Y:%T %z", time_field.utf8_lossy()) else fail Damage.bad_time
  time = written.moment() else fail Damage.bad_time
  number = after_request.trim_start().cut(' ').0.parse_digits(10) else fail Damage.bad_status
  status = Status.of(number) else fail Damage.bad_status

  (method_name, after_method) = request_line.cut(' ')
  target = (try after_method).cut_last(' ').0
  var address = try (Address.read(target) else addresses.on_site(target, hosts))
  method = try Method.from_name(method_name.utf8_lossy().lower_ascii())
  var logged_address = address.with_slashes_of(target)
  var referrer = addresses.on_site(referrer_field, hosts)
  var with_dropped: Box<WithDropped>? = none
  if not dropped.is_empty() {
    whole = WithDropped { address, referrer }
    address = address.without(dropped)
    referrer = referrer.map(page => page.without(dropped))
    if logged_address is none and address != whole.address { logged_address = whole.address }
    if address != whole.address or referrer != whole.referrer { with_dropped = Box.of(whole) }
  }

  request = Request {
    time,
    local_time: written.local_time(),
    method,
    address,
    kind: patterns.kind_of(address, is_post: method == :post),
    status,
    with_dropped,
    referrer,
  }

  is_tracked = addresses.has_tracking(target)
  Entry {
    visitor: visitor.utf8_lossy(),
    browser: browser.utf8_lossy(),
    request,
    is_tracked,
    logged_address,
  }
}

fn is_site(field: [u8], hosts: [Host]) -> Bool {
  Host.read(field.utf8_lossy()) is some(host) and hosts.has(host)
}

// Returns the next field in quotes, with its \" and \xHH escapes undone, and what follows it.
fn next_quoted(line: [u8]) -> (List<u8>, [u8]) {
  opening = line.find('"') else fail Damage.bad_layout
  var field = List<u8>(), at = opening + 1
  loop {
    byte = line.get(at) else fail Damage.bad_layout
    if byte == '"' { return (field, line[at + 1..]) }
    if byte != '\\' {
      field.push(byte)
      at += 1
    } else if line.get(at + 1) == 'x' and addresses.hex_byte(line, at + 2) is some(escaped) {
      field.push(escaped)
      at += 4
    } else {
      field.push(line.get(at + 1) else fail Damage.bad_layout)
      at += 2
    }
  }
}
