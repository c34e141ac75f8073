// Addresses on the council's site. Each has one spelling, so that a request can be matched with
// the referrers that name it.
import url

// A path and its query, such as /bins?zone=2. It's all printable ASCII, so it's safe to show.
pub type Address = distinct Text

pub const home_page = Address("/")

// These say how a visitor came, and not which page they asked for. So does any name with utm_.
const tracking_names: List<Text> = ["fbclid", "gclid", "msclkid", "mc_cid", "mc_eid", "_ga", "_gl"]

const unreserved = ascii_set_where(c => c.is_letter() or c.is_digit() or "-._~".has(c))

// Browsers differ on whether to escape these, and servers treat both spellings alike.
const optionally_escaped = ascii_set("!'()*,:@[]")

// Escaping one of these changes what it means.
const delimiters = ascii_set("/?&=+;$")

// Reads a request's target. Returns none unless it starts with a slash.
pub fn Address.read(target: [u8]) -> Address? {
  if not target.starts_with("/") { return none }
  spelled = normalize_escapes(target.cut('#').0)
  (path, query) = spelled.cut('?')
  var text = plain_path(path)
  parameters = (query else "").split('&').filter(pair => pair != "" and not is_tracking(pair))
  if not parameters.is_empty() { text += "?{parameters.join("&")}" }
  Address(text)
}

pub fn Address.without_query(self) -> Address { Address(Text(self).cut('?').0) }

pub fn Address.query(self) -> Text { Text(self).cut('?').1 else "" }

// Puts back the path of the target or whole URL that this was read from, if it had repeated
// slashes. Some servers tell those apart. Such an address is never printed.
pub fn Address.with_slashes_of(self, target: [u8]) -> Address? {
  link = target.cut('#').0.cut('?').0
  path = if link.starts_with("/") { link } else { try split_host(link)?.1 }
  if not path.contains("//") { return none }
  Address(with_path(Text(self), normalize_escapes(path)))
}

pub fn Address.without_repeated_slashes(self) -> Address {
  path = Text(self).cut('?').0
  if path.contains("//") { Address(with_path(Text(self), plain_path(path))) } else { self }
}

fn with_path(address: Str, path: Str) -> Text { path + address[address.find_or_end('?')..] }

// The name of a query parameter, spelled as it is in an Address.
pub type Parameter = distinct Text

pub Parameter is Shown {
  fn text(self) -> Text { Text(self) }
}

pub Parameter is FromText {
  misfit = "must be a parameter's name, such as sid, with no =, &, ? or #"

  fn read(text: Str) -> Parameter? {
    if text.is_empty() or text.bytes.any(c => "=&?#".has(c)) { return none }
    Parameter(normalize_escapes(text))
  }
}

pub fn Address.without(self, dropped: [Parameter]) -> Address {
  claim result.without_query() == @without_query()
  claim pairs_in(result) == pairs_in(self).filter(pair => not is_named_by(pair, dropped))
  claim is_free_of(result, dropped)
  claim if is_free_of(self, dropped) { result == self }

  (path, some(query)) = Text(self).cut('?') else return self
  kept = query.split('&').filter(pair => not dropped.has(Parameter(pair.cut('=').0)))
  if kept.is_empty() { Address(path) } else { Address("{path}?{kept.join("&")}") }
}

pub spec fn is_free_of(address: Address, names: [Parameter]) -> Bool {
  every pair in pairs_in(address) { not is_named_by(pair, names) }
}

spec fn pairs_in(address: Address) -> [[u8]] {
  query = Text(address).bytes.cut('?').1 else return []
  query.parts('&')
}

spec fn is_named_by(pair: [u8], names: [Parameter]) -> Bool {
  any name in names { Text(name).bytes == pair.cut('=').0 }
}

// A part of an address. What's left without it is the address's stem.
pub type Cut = query | parameters(List<Parameter>) | slashes

pub fn Cut.stem_of(self, address: Address) -> Address {
  match self {
    :query => address.without_query()
    :parameters(names) => address.without(names)
    :slashes => address.without_repeated_slashes()
  }
}

// Returns the address that a whole URL names, or none if it isn't on one of these hosts.
pub fn on_site(link: [u8], hosts: [Host]) -> Address? {
  (host, rest) = try split_host(link)
  if not hosts.has(try Host.read(try host.utf8())) { return none }

  // A URL may have no path, as in https://host?page=2. If it has one, the two slashes are merged.
  Address.read(concat(["/", rest]))
}

// Returns a whole URL's host, and all that follows it.
fn split_host(link: [u8]) -> ([u8], [u8])? {
  rest = try link.cut_bytes("://").1
  host_end = rest.find_in(ends_host) else rest.size
  (rest[..host_end], rest[host_end..])
}

const ends_host = ascii_set("/?#")

// A host's name in lower case, without "www." or a port.
pub type Host = distinct Text

pub Host is Shown {
  fn text(self) -> Text { Text(self) }
}

pub Host is FromText {
  misfit = "must be a host name, such as council.example"

  fn read(text: Str) -> Host? {
    (name, port) = text.cut(':')
    if port is some(digits) and digits.to_u64() is none { return none }
    if name.is_empty() or not name.bytes.all(c => unreserved.has(c)) { return none }
    Host(name.lower_ascii().trim_prefix("www.").trim_suffix("."))
  }
}

// Whether this target or whole URL has a tracking parameter, which its Address leaves out.
pub fn has_tracking(target: [u8]) -> Bool {
  query = target.cut('#').0.cut('?').1 else return false
  normalize_escapes(query).split('&').any(pair => is_tracking(pair))
}

fn is_tracking(pair: Str) -> Bool {
  name = pair.cut('=').0
  name.starts_with("utm_") or tracking_names.has(name)
}

fn plain_path(path: Str) -> Text { url.remove_dot_segments(merge_slashes(path)) }

// Most servers do this too. It also keeps a destination such as //example.com from naming another
// site.
fn merge_slashes(path: Str) -> Text {
  var merged = ""
  for c in path.chars {
    if c != '/' or not merged.ends_with("/") { merged.push_char(c) }
  }

  merged
}

// Escapes just the bytes that an Address does.
pub fn normalize_escapes(raw: [u8]) -> Text {
  var text = "", at = 0
  while at < raw.size {
    escaped = if raw[at] == '%' { hex_byte(raw, at + 1) } else { none }
    byte = escaped else raw[at]
    is_plain = unreserved.has(byte)
      or optionally_escaped.has(byte)
      or (escaped is none and delimiters.has(byte))
    if is_plain { text.push_char(Char(byte)) } else { text += [byte].percent_encode() }
    at += if escaped is none { 1 } else { 3 }
  }

  text
}

// Reads the two hexadecimal digits at this position.
pub fn hex_byte(raw: [u8], at: Int) -> u8? {
  digits = try raw.slice(at, at + 2)
  u8.of(try digits.parse_digits(16))
}
