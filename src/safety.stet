// Works out what harm a redirect could do, by the views of the site that views.stet describes.
// findings.stet asks these questions, and decides which comes first.
import ./addresses { Address, Cut }
import ./hunts { Hunt }
import ./site { Reply, Site, State, is_in_use, is_stem_in_use, is_stem_refused }
import ./views { Views }

pub type Safety {
  untracked: read Site,
  refusals: Refusals,
  in_use: InUse,
  reached_paths: Set<Address>,
}

pub fn Safety.new(views: Views, hunts: [Hunt]) -> Safety {
  claim every to: Address {
    (result.refusal_of(to) is not none)
      == (views.logged is some(logged)
        and (logged.state(to) is some(:missing | :restricted)
          or is_refused_plainly(to, logged, views.dropped)))
  }

  claim every link: Address {
    result.could_loop(link) == is_reached_with_query(link, hunts)
  }

  claim every link: Address {
    every votes: List<Hunt> {
      result.works_with_query(link, votes) == was_in_use(link, votes, views.merged)
        and result.works_plainly(link, votes) == kept_working(link, votes, views.untracked)
        and result.works_in_another_spelling(link, votes)
          == (was_in_use(link, votes, views.untracked) or had_working_copy(link, votes, views))
    }
  }

  Safety {
    untracked: views.untracked,
    refusals: Refusals(views),
    in_use: InUse(views),
    reached_paths: destination_paths(hunts),
  }
}

// How a destination was refused when it was asked for as a redirected visitor will ask for it.
pub fn Safety.refusal_of(self, destination: Address) -> State? { @refusals.of(destination) }

// Whether a hunt ended at the link's path with a query. Most servers apply a rule for /form to
// /form?id=1 as well.
pub fn Safety.could_loop(self, link: Address) -> Bool { @reached_paths.has(link) }

// Whether the merged view has a page at the link's path that worked during the hunts.
pub fn Safety.works_with_query(self, link: Address, votes: [Hunt]) -> Bool {
  is_during_hunts(@in_use.merged_without_query.get(link), votes)
}

// Whether the link worked during the hunts with no tracking or dropped parameter, and with single
// slashes.
pub fn Safety.works_plainly(self, link: Address, votes: [Hunt]) -> Bool {
  is_during_hunts(@untracked.last_served(link), votes)
}

// Whether the logged or the untracked view has the link working during the hunts, with any query,
// dropped parameters or repeated slashes.
pub fn Safety.works_in_another_spelling(self, link: Address, votes: [Hunt]) -> Bool {
  is_during_hunts(@in_use.untracked_without_query.get(link), votes)
    or is_during_hunts(@in_use.logged_without_query.get(link), votes)
    or is_during_hunts(@in_use.logged_without_dropped.get(link), votes)
    or is_during_hunts(@in_use.untracked_without_dropped.get(link), votes)
}

// A redirected visitor arrives with no token and no repeated slash. So an address mustn't have been
// refused when it was last asked for without the one, the other or both.
type Refusals {
  with_neither: read Site?,
  with_no_dropped_parameter: Map<Address, Reply> = Map(),
  with_single_slashes: Map<Address, Reply> = Map(),
}

fn Refusals.new(views: Views) -> Refusals {
  // A destination has neither part. So with one cut off, it matches the requests without the other.
  logged = views.logged else return Refusals { with_neither: none }
  Refusals {
    with_neither: logged,
    with_no_dropped_parameter: logged.refused_stems(:slashes),
    with_single_slashes: logged.refused_stems(views.dropped),
  }
}

// Being redirected isn't a refusal, as that's how a visitor gets a session id.
fn Refusals.of(self, address: Address) -> State? {
  if @with_neither?.state(address) is some(state) and state is :missing | :restricted {
    return state
  }

  @with_no_dropped_parameter.get(address)?.state else @with_single_slashes.get(address)?.state
}

// When a working address with each stem was last served.
type LastServed = Map<Address, Moment>

// Each field is named for its view, and for what the stem leaves out besides repeated slashes.
type InUse {
  merged_without_query: LastServed,
  untracked_without_query: LastServed,

  // These are empty if there's no logged view, as they would show nothing more.
  logged_without_query: LastServed = Map(),
  logged_without_dropped: LastServed = Map(),
  untracked_without_dropped: LastServed = Map(),
}

fn InUse.new(views: Views) -> InUse {
  var in_use = InUse {
    merged_without_query: views.merged.stems_in_use(:query),
    untracked_without_query: views.untracked.stems_in_use(:query),
  }

  if views.logged is some(logged) {
    in_use.logged_without_query = logged.stems_in_use(:query)
    in_use.logged_without_dropped = logged.stems_in_use(views.dropped)
    in_use.untracked_without_dropped = views.untracked.stems_in_use(views.dropped)
  }

  in_use
}

// What was only served before the hunts may have gone when the link did.
fn is_during_hunts(served: Moment?, votes: [Hunt]) -> Bool {
  served is some(time) and votes.any(vote => vote.began <= time)
}

// The paths of the destinations that have a query.
fn destination_paths(hunts: [Hunt]) -> Set<Address> {
  claim every hunt in hunts {
    if hunt.destination() is some(to) { to.without_query() == to or result.has(to.without_query()) }
  }

  claim every path in result { is_reached_with_query(path, hunts) }

  var paths = Set<Address>()
  for hunt in hunts {
    destination = hunt.destination() else continue
    path = destination.without_query()
    if path != destination { paths.add(path) }
  }

  paths
}

// The rest are the terms that claims use for these questions.
pub spec fn was_in_use(path: Address, votes: [Hunt], site: Site) -> Bool {
  any vote in votes {
    is_stem_in_use(site.observed, :query, path, since: vote.began)
  }
}

// Whether an address that works, as it was logged, is the link but for its slashes, and its query
// or its dropped parameters.
pub spec fn had_working_copy(link: Address, votes: [Hunt], views: Views) -> Bool {
  views.logged is some(logged) and any vote in votes {
    is_stem_in_use(logged.observed, :query, link, since: vote.began)
      or is_stem_in_use(logged.observed, views.dropped, link, since: vote.began)
      or is_stem_in_use(views.untracked.observed, views.dropped, link, since: vote.began)
  }
}

// Whether it's refused by just the requests with no dropped parameter, or by just those with no
// repeated slash.
pub spec fn is_refused_plainly(address: Address, logged: Site, dropped: Cut) -> Bool {
  is_stem_refused(logged.observed, :slashes, address)
    or is_stem_refused(logged.observed, dropped, address)
}

pub spec fn kept_working(link: Address, votes: [Hunt], site: Site) -> Bool {
  any vote in votes { is_in_use(site.observed, link, since: vote.began) }
}

pub spec fn is_reached_with_query(path: Address, hunts: [Hunt]) -> Bool {
  any hunt in hunts {
    hunt.destination() is some(to) and to != path and to.without_query() == path
  }
}
