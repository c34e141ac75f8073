// What the logs last showed about each address. The live site is never asked.
import ./addresses { Address, Cut }
import ./requests { Request }

// Of two replies in the same second, the one that's later here is believed. A page that's both
// redirected and served was only redirected to itself, as from http to https.
pub type State = redirecting | working | restricted | missing

pub data Reply { time: Moment, state: State }

pub type Site {
  pub readonly replies: Map<Address, Reply>,
  pub readonly observed: ProofOnly<List<Request>>,
}
  // Each reply that's kept was really given, and none that was given supersedes it.
  claim every address, kept in @replies {
    any request in @observed {
      shows(request, address, kept.state) and request.time == kept.time
    }
  }
  claim every request in @observed {
    if meaning_of(request) is some(state) {
      @replies.get(request.address) is some(kept)
        and (kept.time > request.time
          or (kept.time == request.time and Int(kept.state) >= Int(state)))
    }
  }

// Whether the address answered 404 or 410, and gave no other reply later.
pub spec fn is_missing_in(log: [Request], address: Address) -> Bool {
  any failed in log {
    shows(failed, address, :missing) and every other in log {
      if other.address == address and meaning_of(other) is not none { other.time <= failed.time }
    }
  }
}

// Whether the address was served later than every refusal, and wasn't redirected in a later second.
pub spec fn works_in(log: [Request], address: Address) -> Bool {
  any served in log {
    shows(served, address, :working) and every other in log {
      if other.address == address and meaning_of(other) is some(state) and state != :working {
        other.time < served.time or (other.time == served.time and state == :redirecting)
      }
    }
  }
}

// Whether the address works, and was served at or after that time.
pub spec fn is_in_use(log: [Request], address: Address, since: Moment) -> Bool {
  works_in(log, address)
    and any served in log { shows(served, address, :working) and served.time >= since }
}

// Whether an address that's cut down to `stem`, with any slashes, works and was served since then.
pub spec fn is_stem_in_use(log: [Request], cut: Cut, stem: Address, since: Moment) -> Bool {
  any served in log {
    cut.stem_of(served.address).without_repeated_slashes() == stem
      and served.time >= since
      and meaning_of(served) == :working
      and works_in(log, served.address)
  }
}

// Whether an address that's cut down to `stem` was refused, and none gave another reply later.
pub spec fn is_stem_refused(log: [Request], cut: Cut, stem: Address) -> Bool {
  any refused in log {
    cut.stem_of(refused.address) == stem
      and meaning_of(refused) is some(:missing | :restricted)
      and every other in log {
        if cut.stem_of(other.address) == stem and meaning_of(other) is not none {
          other.time <= refused.time
        }
      }
  }
}

spec fn shows(request: Request, address: Address, state: State) -> Bool {
  request.address == address and meaning_of(request) == state
}

// This spells the statuses out, so that a slip in the code's own tests of them would show.
spec fn meaning_of(request: Request) -> State? {
  match (request.method, request.status) {
    (:get | :head, 200 | 203 | 206 | 304) => :working
    (:get | :head, 301 | 302 | 303 | 307 | 308) => :redirecting
    (:get | :head, 401 | 403) => :restricted
    (:get | :head, 404 | 410) => :missing
    else => none
  }
}

pub fn Site.new() -> Site {
  claim result.observed.is_empty()

  Site { replies: Map(), observed: proof_only([]) }
}

// Returns none if the logs don't say.
pub fn Site.state(self, address: Address) -> State? {
  claim (result == :missing) == is_missing_in(@observed, address)
  claim (result == :working) == works_in(@observed, address)

  @replies.get(address)?.state
}

// Returns none unless the address works.
pub fn Site.last_served(self, address: Address) -> Moment? {
  claim every since: Moment {
    (result is some(served) and served >= since) == is_in_use(@observed, address, since)
  }

  reply = try @replies.get(address)
  if reply.state == :working { reply.time } else { none }
}

// Returns the stems of the addresses that work, without repeated slashes, each with when one of
// them was last served.
pub fn Site.stems_in_use(self, cut: Cut) -> Map<Address, Moment> {
  claim every stem: Address {
    every since: Moment {
      (result.get(stem) is some(served) and served >= since)
        == is_stem_in_use(@observed, cut, stem, since)
    }
  }

  var stems = Map<Address, Moment>()
  for address, reply in @replies {
    invariant every stem, time in stems {
      any used, kept in @replies {
        cut.stem_of(used).without_repeated_slashes() == stem
          and kept.state == :working
          and kept.time == time
      }
    }

    invariant every used, kept in @replies {
      if not _rest.has(used) and kept.state == :working {
        stems.get(cut.stem_of(used).without_repeated_slashes()) is some(time) and time >= kept.time
      }
    }

    if reply.state != :working { continue }
    edit latest = stems.get_or_insert(cut.stem_of(address).without_repeated_slashes(), reply.time)
    latest = max(latest, reply.time)
  }

  stems
}

// Returns the stems whose latest reply, for any of their addresses, was a refusal.
pub fn Site.refused_stems(self, cut: Cut) -> Map<Address, Reply> {
  claim every stem: Address { result.has(stem) == is_stem_refused(@observed, cut, stem) }

  var stems = Map<Address, Reply>()
  for address, reply in @replies {
    invariant every stem, refusal in stems {
      refusal.state is :missing | :restricted
        and any used, kept in @replies { cut.stem_of(used) == stem and kept == refusal }
    }

    invariant every used, kept in @replies {
      if not _rest.has(used) and kept.state is :missing | :restricted {
        stems.get(cut.stem_of(used)) is some(refusal) and refusal.time >= kept.time
      }
    }

    if reply.state is not :missing | :restricted { continue }
    edit latest = stems.get_or_insert(cut.stem_of(address), reply)
    if reply.supersedes(latest) { latest = reply }
  }

  spec refusals = stems
  for address, reply in @replies {
    invariant every used, _ in @replies { _rest.has(used) or cut.stem_of(used) returns _ }
    invariant every stem, refusal in stems { refusals.get(stem) == refusal }
    invariant every stem, refusal in refusals {
      stems.has(stem)
        or any used, kept in @replies { cut.stem_of(used) == stem and kept.time > refusal.time }
    }

    invariant every used, kept in @replies {
      if not _rest.has(used) and stems.get(cut.stem_of(used)) is some(refusal) {
        kept.time <= refusal.time
      }
    }

    stem = cut.stem_of(address)
    if stems.get(stem) is some(refusal) and reply.time > refusal.time {
      _ = stems.swap_remove(stem)
    }
  }

  stems
}

// Requests may come in any order.
pub fn Site.observe(edit self, request: Request) {
  claim @observed == old @observed + [request]

  @observed = proof_only(@observed + [request])
  reply = Reply { time: request.time, state: state_shown_by(request) else return }
  edit latest = @replies.get_or_insert(request.address, reply)
  if reply.supersedes(latest) { latest = reply }
}

fn Reply.supersedes(self, other: Reply) -> Bool {
  @time > other.time or (@time == other.time and Int(@state) > Int(other.state))
}

// A redirected visitor arrives with a GET, so the reply to a POST says nothing. Nor does a passing
// fault of the server.
fn state_shown_by(request: Request) -> State? {
  if request.method == :post { return none }
  if request.is_served() { return :working }
  if request.is_missing() { return :missing }
  if request.is_redirect() { return :redirecting }
  if request.status is 401 | 403 { :restricted } else { none }
}
