# Notes

## Open questions
None.

## Rules that must always hold
1. A redirect is proposed only when enough separate hunts agree on its destination.
2. One visitor can't get a redirect proposed by trying again and again.
3. What someone does in an unrelated tab never counts as a hunt's success. "Tabs" below says which
   tabs a log can't tell from the hunt's.
4. Proposed redirects never form a loop.
5. A proposed redirect never points at a missing page, and never replaces a page that works.
6. A link whose visitors wanted different things is reported as that, and gets no redirect.
7. A redirect is proposed only if it would keep its share had every unclear visitor wanted something else.
8. A page that kept working without tracking parameters during the hunts is never replaced. That covers
   a page at the link's path with a query.
9. A named robot's 401 or 403 never changes the report or the CSV.
10. `--answer` never changes a hunt that ends at a download or a completed form, nor takes its vote away.
11. Nothing that `--not-answer` matches is ever a destination.
12. A page that's read in an unrelated tab never counts as a hunt's success.
13. No address in the report or the CSV has a query parameter that `--drop-parameter` names.
14. If no address or referrer in the logs has such a parameter, the option changes neither of them.
15. A file that comes under 3 seconds after its page is never a hunt's success.
16. A hunt never succeeds at a page where it had clicked its dead link.
17. A doubled slash never gets a working page replaced, or a missing one proposed. "Redirects" says how
    a log has to show that.

## Other rules
Logs
- A line is in the combined format of Apache and nginx, with any stable id in place of the client's
  address. One that has the site's name before the id, as in Apache's `vhost_combined`, is damaged.

Addresses
- Case, a trailing slash and the query all make a different address. Fragments, tracking parameters
  such as `utm_source`, repeated slashes, dot segments and needless escapes don't.
- So `/Bins.pdf` may be sent to `/bins.pdf`, and each token, as in `/bins.pdf?t=81`, makes its own
  destination, which can make a link divided, unless `--drop-parameter` names it.
- A dropped parameter is left out as `utm_source` is, from referrers too, and before a request is judged
  to be a search. Rules 3, 5, 8 and 12 outrank that, as "Tabs" and "Redirects" say.
- Needless escapes make no difference in the option's NAME either. Only `&` separates parameters.
- A host's case, port and `www.` are ignored. All the `--site` hosts are taken to be one site.
- An address's state is its latest answer to a GET or HEAD from anyone, robots included. Server
  errors don't change it, nor does a named robot's 401 or 403. Of two answers in one second the worse
  is believed, except that being served outweighs a redirect.
- So a robot that's sent on to https, and is blocked there or doesn't follow, can hold back a redirect.
- Documents, spreadsheets, calendars and archives are downloads. Styles, scripts, pictures and paths
  such as `/api/` are ignored. A path with a part named `search`, or a parameter such as `q`, is a
  search. src/kinds.stet has the lists.
- A pattern is matched with the whole path, without its query. `*` is any text, and `?` one character.
  As one of README.md's known bugs, `?` misses a character that an address escapes.
- A `--download` or `--search` pattern only takes in a style, a script or a picture if it names the
  extension, as `'/calendars/*.jpg'` does.
- `--form` has no effect on a path that an `--ignore` or `--search` pattern matches, whatever its extension.
- `--not-answer` needn't name an extension, so `'/calendars/*'` covers a picture that `--download` took in.

Hunts
- A trail belongs to one visitor id and one browser name. Votes go by the id alone.
- The order of a log's lines is never used. Within a second, a page is taken to load before any
  click on it, and otherwise forms go first, downloads last, and the rest by address.
- Logs may overlap: a request counts as often as any one file has it. Standard input is one file.
- A redirect that comes back to its own address within a second, as from http to https, is left out.
- Named robots start no hunts. Nor does a visit with more than 50 requests for missing pages.
- In the check for cut referrers, `/?utm_source=x` is `/` and `/?page=2` isn't, as with any address.
  HEAD requests and redirects to https are in no visit, so they aren't counted.
- A missing picture starts no hunt, even if it's a calendar, unless `--download` names it. A missing
  video does, even if a page embeds it, unless `--ignore` names it.
- A hunt ends at its first download or completed form, since what follows is often another errand.
  Someone who opens the wrong file first counts for that file, unless `--not-answer` matches it.
- A GET that comes under 3 seconds after its referring page was last loaded never ends a hunt. It stays on
  the trail, so clicks on it count, and so does its form. A later request for the same file can count too.
  Any load in the visit restarts those seconds, even another tab's working copy of the dead link.
- Trying a dead link again during its hunt is the same hunt. Another dead link starts its own, and
  the first carries on through it.
- A form is completed by a POST that's answered with 200, 201, 302 or 303, at least 3 seconds after
  its page loaded. Search boxes, and forms on error pages or among search results, don't count. A POST
  is taken for a search box if any search follows it in under 3 seconds.
- A request that's redirected, or answered with 204 or 499, loads no page. Nor does a page's GET of itself
  with other dropped parameters, except for the clicks whose referrer has those parameters.
- A completed form leads to the page that first showed it, even if a refused try came back at another
  address, or the form answered with a file.
- If `--not-answer` matches only a middle step of a form, and that step is accepted, the next is a new
  form that it first showed, and doesn't end the hunt. If it's refused, the next is another try of the
  first form, and can complete it. To leave the later step out, list its path too.
- Any page where a hunt has clicked its dead link holds that link, whatever the answer was. Completing its
  form ends the hunt as a surrender, unless `--not-answer` rules that form out, and it's never read. Its
  other links still count, if it's on the trail. Fetching a document that holds the link doesn't end the hunt.
- A form that's sent to another host, or a file that's served from one, isn't seen. So the hunt gives
  up, counts a later download, or reads the page that led there.
- What `--not-answer` matches still shows whether an address works, and a matching dead link is still
  hunted. Neither it nor `--answer` brings in anything that's ignored.

Readings
- Only one request can be a hunt's reading: the last on its trail, passing over redirected GETs, GETs
  that came under 3 seconds after their page, and POSTs that aren't searches. If that's an error, or
  something that `--not-answer` matches, it gives up.
- There, a POST is a search only by its own address. A search in another tab doesn't make it one.
- A 499 is passed over too, as half of a double click, if the request before it was for the same page.
- `/` is never read, but `/?page=2` can be. And `/pool?day=2` can be, though `/pool` came before the hunt.
- A reading's trail ends at its page, so the requests that were passed over aren't drawn.

Tabs
- The page that held the dead link at the hunt's first try is part of the hunt, since going back to it looks
  just like having kept it open. Tabs that were opened from it before the dead link aren't.
- A click on the page that held the dead link is a back step only if it comes at least 3 seconds
  after the dead link, and after the last click on the pages beyond it.
- A page that was loaded twice before the dead link may be open in two tabs, so clicks on it aren't
  counted, nor are those on the pages that led to it. A reload looks the same, and so does a double click.
- A page further back joins the trail only once the visitor is seen to return to it.
- A new tab on the page where the visitor came in counts as a back step, if it's opened after the dead
  link and the trail has got back to the page after that one.
- A tab from an earlier visit isn't remembered. If a page was left open through a long pause, and a hunt
  then goes to the same page, clicks in either count.
- Dropped parameters still show that a tab isn't the hunt's. A click on `/pets?sid=2` is another tab's if
  the hunt only has `/pets?sid=1`. If just one of the two has such parameters, a script may have changed
  the address, so the click counts unless another tab loaded the page that way.
- A back step has to fetch its page with the same dropped parameters. The dead link with other ones is
  another try only if it's missing too, or the trail led to it.
- They never make an unclear click count: loading `/pets?sid=1` and `/pets?sid=2` is loading one page twice.

Redirects
- By default three visitors have to agree, with a share of 70%. Those who gave up don't count against them.
- A visitor's vote is their latest download or completed form for that link or, if they have none, their
  latest reading. Of two that began in one second, the choice is arbitrary, but the same on every run.
- Votes for one address add up, whatever their kind. A page and a file on it are different destinations.
  A reading is a success in every other rule, and in the CSV.
- A link is divided whenever its leading destination is short of `--min-share`, even at one all.
  Unclear visitors can hold a redirect back, but don't make a link divided or count in the CSV.
- A link that now works, redirects or asks for a sign-in is left alone.
- `/form` gets no redirect if any hunt ended at `/form?…`, as many servers would then loop. Nor does
  it if a `/form?…` works and was served since the first of the counted hunts began, either by all
  requests or by just those with no tracking parameter. The counted hunts are the visitors' votes.
- Answers with and without dropped parameters make one state, so a late 404 for `/bins.pdf?t=81` makes
  `/bins.pdf` missing. But a redirect also has to be safe with those parameters kept. So there's none to
  `/bins.pdf` if its latest answer without them was 404, 410, 401 or 403, however long ago. And there's
  none from `/old` if it, or any one `/old?member=…`, works and was served since the first counted hunt began.
- A destination needn't have been seen working without its dropped parameters. So a file that needs its
  token can be proposed, unless the logs show it being refused without one.
- Another path led to a dead link if a person's visit has a redirected GET for that path, in the same
  second as a missing answer for the link or the second before, with the same referrer or both with none.
  If three or more paths did, ignoring queries, the link gets no redirect. The link's own path doesn't
  count, nor does a redirect to https, or one for a picture or anything else that's ignored.
- Repeated slashes hold back a redirect in the same ways, and nothing else tells those spellings apart.
  There's none to `/files/bins.pdf` if it was missing or refused when it was last asked for with single
  slashes, whatever its dropped parameters. There's none from `/bins` if it, or any one spelling such as
  `//bins`, works and was served since the first counted hunt began.
- The reasons "it works without tracking parameters" and "pages that work at this path with a query" cover
  dropped parameters and repeated slashes too.
- A link is given one reason for having no redirect. Reasons that go by just the requests with no
  tracking parameter come after the others, then that it works with a dropped parameter or repeated
  slashes, then too many unclear visitors, and "several addresses are redirected to it" comes last.
