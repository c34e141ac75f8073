// A log has no content types, so what an address holds is judged from how it's written.
import glob
import ./addresses { Address }

// A background request is one that a page makes by itself, for a style, a picture or a script.
pub type Kind = page | search | download | background

// The web team's own patterns. Each is matched with a whole path.
pub data Patterns {
  // These overrule the guess at an address's Kind.
  background: List<Text> = [],
  search: List<Text> = [],
  download: List<Text> = [],
  form: List<Text> = [],

  // These leave its Kind alone, and say where a hunt may end.
  answer: List<Text> = [],
  not_answer: List<Text> = [],
}

// Spells each pattern as addresses are, so that it can be copied from a log or an address bar.
pub fn Patterns.new(
  background: [Text],
  search: [Text],
  download: [Text],
  form: [Text],
  answer: [Text],
  not_answer: [Text],
) -> Patterns {
  Patterns {
    background: respell(background),
    search: respell(search),
    download: respell(download),
    form: respell(form),
    answer: respell(answer),
    not_answer: respell(not_answer),
  }
}

fn respell(patterns: [Text]) -> List<Text> {
  patterns.map(pattern => addresses.normalize_escapes(pattern))
}

const download_extensions = words("pdf doc docx odt rtf xls xlsx ods csv ppt pptx ics zip epub kml")

const background_extensions = words(
  "css js mjs map json xml axd webmanifest ico png jpg jpeg gif svg webp avif woff woff2 ttf otf eot"
)

const background_names = words("api ajax admin-ajax wp-json cdn-cgi")
const search_names = words("search search-results site-search")
const search_parameters = words("q s query search keywords")

fn words(text: Str) -> Set<Text> { Set.of(text.words().map(word => Text(word))) }

pub fn Patterns.kind_of(self, address: Address, is_post: Bool = false) -> Kind {
  path = Text(address.without_query())
  if any_matches(@background, path) { return :background }
  if @search.any(pattern => picks(pattern, path)) { return :search }
  if is_post and @names_form(path) { return :page }
  if @download.any(pattern => picks(pattern, path)) { return :download }
  guess(path.lower_ascii(), address.query().lower_ascii())
}

// A search pattern outranks a form pattern, even for an extension that it doesn't take in.
fn Patterns.names_form(self, path: Str) -> Bool {
  any_matches(@form, path) and not any_matches(@search, path)
}

pub fn is_named(address: Address, patterns: [Text]) -> Bool {
  not patterns.is_empty() and any_matches(patterns, Text(address.without_query()))
}

fn any_matches(patterns: [Text], path: Str) -> Bool {
  patterns.any(pattern => glob.matches_wildcard(pattern, path))
}

// A folder of documents often holds the site's logo too. So a pattern only takes in a style, a
// script or a picture if it names that extension.
fn picks(pattern: Str, path: Str) -> Bool {
  if not glob.matches_wildcard(pattern, path) { return false }
  extension = extension_of(path)
  not background_extensions.has(extension) or pattern.lower_ascii().contains(".{extension}")
}

fn extension_of(path: Str) -> Text { (path.cut_last('.').1 else "").lower_ascii() }

fn guess(path: Str, query: Str) -> Kind {
  extension = extension_of(path)
  if download_extensions.has(extension) { return :download }
  if background_extensions.has(extension) or has_name(path, background_names) { return :background }
  has_terms = query.split('&').any(pair => search_parameters.has(pair.cut('=').0))
  if has_terms or has_name(path, search_names) { :search } else { :page }
}

// Whether a folder or a file in the path has one of these names, with any extension.
fn has_name(path: Str, names: Set<Text>) -> Bool {
  path.split('/').any(segment => names.has(segment.cut('.').0))
}
