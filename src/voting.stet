// Counts the votes for one dead link. Each visitor has one, however often they hunted.
import ./addresses { Address }
import ./hunts { Hunt }

pub type HuntCount = Int where it >= 2
pub type Percent = Int where 51 <= it <= 100  // A majority, so that two destinations can't tie.

pub data Quorum { min_hunts: HuntCount, min_share: Percent }

pub spec fn are_fair(votes: [Hunt], link: Address, hunts: [Hunt]) -> Bool {
  votes.all_distinct(vote => vote.visitor)
    and (every vote in votes {
      hunts.has(vote) and vote.link == link and vote.destination() is not none
    })
    and every hunt in hunts {
      if hunt.link == link and hunt.destination() is not none {
        any vote in votes { vote.visitor == hunt.visitor and may_stand_for(vote, hunt) }
      }
    }
}

// Whether a visitor with both of these successes may be counted for `vote`.
spec fn may_stand_for(vote: Hunt, hunt: Hunt) -> Bool {
  match (vote.outcome is :read_page(_), hunt.outcome is :read_page(_)) {
    (false, true) => true
    (true, false) => false
    else => vote.began >= hunt.began
  }
}

pub spec fn agree_on(to: Address, votes: [Hunt], quorum: Quorum) -> Bool {
  votes_for(to, votes) >= quorum.min_hunts and has_share(to, votes, quorum)
}

pub spec fn are_divided(votes: [Hunt], quorum: Quorum) -> Bool {
  votes.any(vote => vote.destination() is not none)
    and every to: Address { not has_share(to, votes, quorum) }
}

spec fn has_share(to: Address, votes: [Hunt], quorum: Quorum) -> Bool {
  100 * votes_for(to, votes) >= quorum.min_share * votes.size
}

pub spec fn keeps_share(to: Address, votes: [Hunt], more_against: Int, quorum: Quorum) -> Bool {
  100 * votes_for(to, votes) >= quorum.min_share * (votes.size + more_against)
}

// How many visitors are unclear for this link.
pub spec fn unclear_for(link: Address, hunts: [Hunt]) -> Int {
  unclear_among(hunts.filter(hunt => hunt.link == link)).size()
}

// The visitors with a hunt that couldn't be told from other tabs, and none that succeeded.
spec fn unclear_among(hunts: [Hunt]) -> SpecSet<Text> {
  opaque

  SpecSet.of(hunts.map(hunt => hunt.visitor)).filter(visitor => {
    hunts.any(hunt => hunt.visitor == visitor and hunt.outcome is :unclear)
      and hunts.all(hunt => hunt.visitor != visitor or hunt.outcome is :gave_up | :unclear)
  })
}

spec fn votes_for(to: Address, votes: [Hunt]) -> Int {
  votes.count(
    vote => vote.outcome == :downloaded(to)
      or vote.outcome == :completed_form(to)
      or vote.outcome == :read_page(to)
  )
}

// Returns each visitor's latest download or form, or else their latest reading.
pub fn votes_in(hunts: [Hunt]) -> List<Hunt> {
  claim result.all_distinct(vote => vote.visitor)
  claim every vote in result { hunts.has(vote) and vote.destination() is not none }
  claim every hunt in hunts {
    if hunt.destination() is not none {
      any vote in result { vote.visitor == hunt.visitor and may_stand_for(vote, hunt) }
    }
  }

  var latest = Map<Text, Hunt>()
  for at, hunt in hunts {
    invariant every visitor, vote in latest {
      vote.visitor == visitor and hunts.has(vote) and vote.destination() is not none
    }

    invariant every seen in hunts[..at] {
      seen.destination() is none
        or (latest.get(seen.visitor) is some(vote) and may_stand_for(vote, seen))
    }

    if hunt.destination() is none { continue }
    if latest.get(hunt.visitor) is some(other) and outvotes(other, hunt) { continue }
    latest[hunt.visitor] = hunt
  }

  latest.values()
}

pub fn count_unclear_visitors(hunts: [Hunt]) -> Size {
  claim result == unclear_among(hunts).size()

  var unclear = Set<Text>(), successful = Set<Text>()
  for at, hunt in hunts {
    invariant every visitor: Text {
      unclear.has(visitor)
        == hunts[..at].any(seen => seen.visitor == visitor and seen.outcome is :unclear)
    }

    invariant every visitor: Text {
      successful.has(visitor)
        == hunts[..at].any(seen => seen.visitor == visitor and seen.destination() is not none)
    }

    if hunt.outcome is :unclear { unclear.add(hunt.visitor) }
    if hunt.destination() is not none { successful.add(hunt.visitor) }
  }

  visitors = unclear.difference(successful)
  prove every visitor: Text { visitors.has(visitor) == unclear_among(hunts).has(visitor) }
  prove SpecSet.of(visitors.keys()) == unclear_among(hunts)
  visitors.size
}

fn outvotes(hunt: Hunt, other: Hunt) -> Bool {
  if hunt.is_reading() != other.is_reading() { return other.is_reading() }

  // Two browsers' hunts may begin in the same second, and the order of the logs mustn't decide.
  hunt.began > other.began or (hunt.began == other.began and "{hunt}" > "{other}")
}

pub fn most_wanted(votes: [Hunt]) -> Address? {
  claim (result is none) == votes.all(vote => vote.destination() is none)
  claim if result is some(favorite) {
    every to: Address { votes_for(to, votes) <= votes_for(favorite, votes) }
  }

  var support = Map<Address, Int>()
  for at, vote in votes {
    invariant every to: Address { (support.get(to) else 0) == votes_for(to, votes[..at]) }
    invariant support.is_empty() == votes[..at].all(seen => seen.destination() is none)

    support.increment(vote.destination() else continue)
  }

  support.entry_list().max_by(entry => entry.value)?.key
}
