# Notes

## Open questions
None.

## Rules that must always hold
1. A redirect is proposed only when enough separate hunts agree on its destination. One visitor can't get
   one by trying again and again, and it has to keep its share had every unclear visitor wanted something else.
2. A link whose visitors wanted different things is reported as that, and gets no redirect.
3. What someone downloads, completes or reads in an unrelated tab never counts as a hunt's success. "Tabs"
   below says which tabs a log can't tell from the hunt's.
4. Proposed redirects never form a loop.
5. A proposed redirect never points at a missing page, and never replaces a page that works, even one at the
   link's path with a query. Tracking parameters, dropped parameters and repeated slashes never hide either
   of those. README.md says how a log has to show them.
6. A hunt never succeeds at a file that came under 3 seconds after its page, at a page where it had clicked
   its dead link, or at anything that `--not-answer` matches.
7. `--answer` never changes a hunt that ends at a download or a completed form, nor takes its vote away.
8. A named robot's 401 or 403 never changes the report or the CSV.
9. No address in the report or the CSV has a query parameter that `--drop-parameter` names. If no address or
   referrer in the logs has one, the option changes neither of them.

## Other rules
Logs
- A line that has the site's name before the visitor's id, as in Apache's `vhost_combined`, is damaged.
- Where logs overlap, a request counts as often as any one file has it. Standard input is one file.
- Within a second, a page is taken to load before any click on it. Otherwise forms go first, downloads
  last, and the rest by address.
- A redirect that comes back to its own address within a second, as from http to https, is left out of its visit.
- In the check for cut referrers, `/?utm_source=x` is `/` and `/?page=2` isn't, as with any address.
  HEAD requests and redirects to https are in no visit, so they aren't counted.

Addresses
- Case, a trailing slash and the query all make a different address. Fragments, dot segments and needless
  escapes don't.
- Needless escapes make no difference in `--drop-parameter`'s NAME either. Only `&` separates parameters.
- A host's case, port and `www.` are ignored. All the `--site` hosts are taken to be one site.
- An address's state is its latest reply in any spelling, so a late 404 for `/bins.pdf?t=81` makes `/bins.pdf`
  missing if `t` is dropped. Server errors don't change it. Of two replies in one second the worse is believed,
  except that being served outweighs a redirect.
- A robot that's sent on to https, and is blocked there or doesn't follow, leaves the address redirecting.
  That can hold back a redirect.
- Documents, spreadsheets, calendars and archives are downloads. Styles, scripts, pictures and paths
  such as `/api/` are ignored. A path with a part named `search`, or a parameter such as `q`, is a
  search. src/kinds.stet has the lists.
- A `--download` or `--search` pattern only takes in a style, a script or a picture if it names the
  extension, as `'/calendars/*.jpg'` does. But a `--search` pattern outranks `--form` whatever the extension.
- `--not-answer` needn't name an extension, so `'/calendars/*'` covers a picture that `--download` took in.
  Neither it nor `--answer` brings in anything that's ignored.

Hunts
- A trail belongs to one visitor id and one browser name. Votes go by the id alone.
- Named robots start no hunts. Nor does a visit with more than 50 requests for missing pages.
- A missing picture starts no hunt, even if it's a calendar, unless `--download` names it. A missing
  video does, even if a page embeds it, unless `--ignore` names it.
- Trying a dead link again during its hunt is the same hunt. Another dead link starts its own, and
  the first carries on through it.
- Clicks on a page that came under 3 seconds after its own page still count, and so does its form. Any load
  of a page in the visit restarts its 3 seconds, even another tab's working copy of the dead link.
- Any page where a hunt has clicked its dead link holds that link, whatever the reply was. Completing its
  form ends the hunt as a surrender, unless `--not-answer` rules that form out. Its other links still count,
  if it's on the trail. Fetching a document that holds the link doesn't end the hunt.

Forms
- A form is completed by a POST that's answered with 200, 201, 302 or 303, at least 3 seconds after
  its page loaded. Search boxes, and forms on error pages or among search results, don't count. A POST
  is taken for a search box if any search follows it in under 3 seconds.
- A completed form leads to the page that first showed it, even if a refused try came back at another
  address, or the form answered with a file.
- If `--not-answer` matches only a middle step of a form, and that step is accepted, the next is a new
  form that it first showed, and doesn't end the hunt. If it's refused, the next is another try of the
  first form, and can complete it. To leave the later step out, list its path too.
- A form that's sent to another host, or a file that's served from one, isn't seen. So the hunt gives
  up, counts a later download, or reads the page that led there.

Readings
- If a trail's last page is an error, or something that `--not-answer` matches, the hunt gives up. No earlier
  page is tried.
- In choosing that page, a POST is a search only by its own address. A search in another tab doesn't make it one.
- A 499 is half of a double click only if the request before it was for the same page.
- `/?page=2` can be read, though `/` can't. And `/pool?day=2` can be, though `/pool` came before the hunt.
- A reading's trail ends at its page, so the requests that were passed over aren't drawn.

Tabs
- The page that held the dead link at the hunt's first try is part of the hunt, since going back to it looks
  just like having kept it open. Tabs that were opened from it before the dead link aren't.
- A click on the page that held the dead link is a back step only if it comes at least 3 seconds
  after the dead link, and after the last click on the pages beyond it.
- A page that was loaded twice before the dead link may be open in two tabs, so clicks on it aren't
  counted, nor are those on the pages that led to it. A reload looks the same, and so do a double click
  and two loads with different dropped parameters.
- A page further back joins the trail only once the visitor is seen to return to it.
- A new tab on the page where the visitor came in counts as a back step, if it's opened after the dead
  link and the trail has got back to the page after that one.
- With `sid` dropped, a click on `/pets?sid=2` is another tab's if the hunt only has `/pets?sid=1`. If just
  one of the two has such parameters, a script may have changed the address, so the click counts unless
  another tab loaded the page that way. Repeated slashes never tell tabs apart.
- A back step has to fetch its page with the same dropped parameters. The dead link with other ones is
  another try only if it's missing too, or the trail led to it.

Redirects
- If a visitor's two latest successes began in one second, the choice of their vote is arbitrary, but the same
  on every run.
- Votes for one address add up, whatever their kind. A page and a file on it are different destinations.
- The CSV's successful visitors include those who only read a page, and leave out the unclear ones.
- A redirect to https, or one for a picture or anything else that's ignored, doesn't help to make an error page.
- A link is given the first of these reasons that applies:
  1. It's no longer missing, as it now works, redirects or asks for a sign-in.
  2. No hunt succeeded.
  3. No destination has a large enough share.
  4. Too few hunts agree.
  5. Its destination doesn't work, or is refused without its dropped parameters or repeated slashes.
  6. A redirect could loop.
  7. Pages work at its path with a query.
  8. It works without tracking parameters. That wording also covers dropped parameters and repeated slashes.
  9. It works in another spelling, or has pages with a query that only work in some spellings or without
     tracking parameters. This has the same wording as 7.
  10. Too many hunts are unclear.
  11. Several addresses are redirected to it.
