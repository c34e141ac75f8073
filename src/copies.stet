// With --drop-parameter, /pets?sid=1 and /pets?sid=2 are copies of one page. The log still tells
// them apart, so a tab that shows one mustn't pass for a tab that shows the other.
import ./addresses { Address }
import ./requests { Request }

// These addresses have their dropped parameters.
pub type Copies {
  own: Set<Address>,  // on the trail, or on the way in
  others: Set<Address>,
}

pub fn Copies.new(take way_in: Set<Address>) -> Copies { Copies { own: way_in, others: Set() } }

pub fn Copies.add(edit self, request: Request, is_on_trail: Bool) {
  edit loaded = if is_on_trail { @own } else { @others }
  loaded.add(request.address_with_dropped())
}

// Whether the request is for a copy that the hunt hasn't had.
pub fn Copies.fetches_another(self, request: Request) -> Bool {
  not @own.has(request.address_with_dropped())
}

// Whether a click on one of the hunt's pages was on another tab's copy.
pub fn Copies.clicks_on_another(self, request: Request) -> Bool {
  page = request.referrer else return false
  clicked = request.referrer_with_dropped() else return false
  if @own.has(clicked) { return false }

  // A script can add the parameters to the address bar, or take them out, with no request.
  may_be_rewritten = clicked == page or @own.has(page)
  @others.has(clicked) or not may_be_rewritten
}
