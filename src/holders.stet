// The pages that hold a hunt's dead link. A redirect to one would only send visitors back to click
// on the link again.
import ./addresses { Address }
import ./requests { Request }

pub type Holders {
  pub readonly pages: Set<Address>,  // The link was clicked on each of these.

  // The forms on those pages. One that was refused may have come back at another address.
  forms: Set<Address>,
}

pub fn Holders.new(dead: Request) -> Holders {
  var holders = Holders { pages: Set(), forms: Set() }
  if dead.referrer is some(page) { holders.pages.add(page) }
  holders
}

pub fn Holders.add(edit self, page: Address, take form: Address?) {
  @pages.add(page)
  if form is some(first_page) { @forms.add(first_page) }
}

pub fn Holders.has_page_or_form(self, address: Address) -> Bool {
  @pages.has(address) or @forms.has(address)
}

// The page that holds the link, if this request is a click on it.
pub fn holder_of(link: Address, request: Request) -> read Address? {
  from request

  if request.method == :get and request.address == link { request.referrer } else { none }
}
