// Follows the forms on a hunt's trail, through their refused tries. A form is known by the page
// that first showed it, since a refused one may come back at the address that it was posted to.
import ./addresses { Address }
import ./kinds { is_named }
import ./loads { Loads }
import ./requests { Request }
import ./trails { reaction_time }

// A page in a tab. Each load of an address is a page of its own.
pub type OpenPage = loaded_by(position: Size) | from_cache(Address)

pub type Forms {
  pub readonly by_page: Map<OpenPage, Address>,  // This has just the pages whose forms count.
  not_answers: [Text],
}

// Begins with the form on the page that held the dead link at `start`.
pub fn Forms.new(visit: [Request], loads: Loads, start: Size, not_answers: [Text]) -> Forms {
  from not_answers

  var forms = Forms { by_page: Map(), not_answers }
  if visit[start].referrer is some(holder)
      and may_be_form(visit, loads[start])
      and not is_named(first_page_of(visit, loads, start) else holder, not_answers) {
    forms.by_page[open_page(holder, loads[start])] = holder
  }

  forms
}

// The form on the page that a click came from. `load` is the request that loaded that page.
pub fn Forms.on_page_of(self, click: Request, load: Size?) -> Address? {
  @by_page.get(open_page(try click.referrer, load))
}

// Takes in the trail's next request, and returns the form that it had accepted, if that counts.
pub fn Forms.follow(edit self, request: Request, at: Size, load: Size?) -> Address? {
  sent = @sent_by(request, load)
  if form_shown_by(request, sent) is some(shown) { @by_page[:loaded_by(at)] = shown }
  form = try sent
  if is_accepted(request) and not is_named(form, @not_answers) { form } else { none }
}

fn Forms.sent_by(self, request: Request, load: Size?) -> Address? {
  if request.method != :post { return none }

  // Once a sign-in box is accepted, neither it nor a form in its answer counts for the box's page.
  if is_accepted(request) and is_named(request.address, @not_answers) { return none }
  @on_page_of(request, load)
}

fn open_page(address: Address, load: Size?) -> OpenPage {
  if load is some(position) { :loaded_by(position) } else { :from_cache(address) }
}

fn is_accepted(post: Request) -> Bool {
  post.kind != :search and post.status is 200 | 201 | 302 | 303
}

fn form_shown_by(request: Request, sent_form: Address?) -> Address? {
  if only_takes_feedback(request) { return none }
  if request.method == :get { request.address } else { sent_form }
}

// A page that came from the cache is taken to be an ordinary one.
fn may_be_form(visit: [Request], load: Size?) -> Bool {
  not only_takes_feedback(visit[load else return true])
}

// The page that first showed the form where this click was made, before any refused tries.
fn first_page_of(visit: [Request], loads: Loads, click: Size) -> Address? {
  var at = click
  while loads[at] is some(load)
      and visit[load].method == :post
      and not is_accepted(visit[load])
      and visit[load].referrer is not none {
    at = load
  }

  visit[at].referrer
}

// Whether this is an error page or search results. A POST's other errors may just refuse a form.
fn only_takes_feedback(load: Request) -> Bool {
  load.kind == :search or load.is_missing() or (load.method == :get and not load.is_served())
}

// Some search boxes post to the page that they're on, which redirects to the results. Remembering
// the next search keeps a run of POSTs from each scanning the rest of the visit.
pub type SearchBoxes { next_search: Int }

pub fn SearchBoxes.new() -> SearchBoxes { SearchBoxes { next_search: 0 } }

// Whether a search follows this POST at once. Other tabs' requests may come between the two. POSTs
// have to be asked about in order.
pub fn SearchBoxes.sent(edit self, visit: [Request], post: Size) -> Bool {
  if @next_search <= post { @next_search = first_search_from(visit, post) }
  visit.get(@next_search) is some(results) and results.time - visit[post].time < reaction_time
}

// Returns the visit's size if there are no more searches.
fn first_search_from(visit: [Request], start: Size) -> Int {
  offset = visit[start..].find_where(request => request.kind == :search) else return visit.size
  start + offset
}
