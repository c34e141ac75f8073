// Three views of the site. Merging an address's spellings lets its hunts add up, but a server may
// answer each spelling differently. So a redirect has to look safe in all three.
//
//   View       Requests                    Addresses  The question that it answers
//   merged     all                         merged     Is a link missing? Does a destination work?
//   logged     all                         as logged  Does one spelling of either say otherwise?
//   untracked  with no tracking parameter  as logged  Was only the tracking parameter refused?
//
// An address as it was logged has its dropped parameters and its repeated slashes. No address in
// any view has a tracking parameter.
import ./addresses { Cut, Parameter }
import ./requests { Entry }
import ./site { Site }

pub type Views {
  pub readonly merged: Site,
  pub readonly logged: Site?,  // This is none while it would be the same as `merged`.
  pub readonly untracked: Site,
  pub readonly dropped: Cut,  // This takes the dropped parameters off a logged address.
}

pub fn Views.new(dropped: [Parameter]) -> Views {
  Views { merged: Site.new(), logged: none, untracked: Site.new(), dropped: :parameters(dropped) }
}

pub fn Views.observe(edit self, entry: Entry) {
  if entry.logged_address is not none and @logged is none { @logged = @merged }
  @merged.observe(entry.request)
  if edit @logged is some(logged) {
    request = entry.as_logged()
    logged.observe(request)
    if not entry.is_tracked { @untracked.observe(request) }
  } else if not entry.is_tracked {
    @untracked.observe(entry.request)
  }
}
