// Decides which of one volunteer's sessions are spoiled by an earlier viewing, and which clash. A
// viewing is any sight of a picture set: an attended session that shows it, or an exposure.
import json { Json }
import sql { Row }

// A session, as far as spoiling goes. Picture sets go by their ids.
pub data Visit is Row {
  id: Int,
  starts_at: Moment,
  shows: List<Int>,
  needs_unfamiliar: List<Int>,
  attended: Bool = false,  // Until then, it's only a booking.
  excluded: Bool = false,
}

// A viewing of a picture set that no session stands for.
pub data Exposure is Json, Row { id: Int, picture_set_id: Int, seen_at: Moment }

// Of two visits at the same moment, the one that was booked first comes first.
fn Visit.is_before(self, other: Visit) -> Bool {
  @starts_at < other.starts_at or (@starts_at == other.starts_at and @id < other.id)
}

// The visits are all different, and the earliest is first.
fn is_history(visits: [Visit]) -> Bool {
  every j in 0..visits.size {
    every i in 0..j {
      visits[i].is_before(visits[j]) and visits[i].id != visits[j].id
    }
  }
}

// `later` needs pictures to be unfamiliar that `earlier` shows before it.
spec fn repeats(earlier: Visit, later: Visit) -> Bool {
  (earlier.starts_at, earlier.id) < (later.starts_at, later.id)
    and any set in later.needs_unfamiliar { earlier.shows.has(set) }
}

// An exposure shows that the visit's test pictures had been seen, strictly before it started.
spec fn is_exposed(visit: Visit, exposures: [Exposure]) -> Bool {
  any seen in exposures {
    visit.needs_unfamiliar.has(seen.picture_set_id) and seen.seen_at < visit.starts_at
  }
}

// The rule: a visit is spoiled if its test pictures had been seen before it. The visit that showed
// them may be excluded itself. A booking may yet be missed, so it spoils nothing.
spec fn is_spoiled(visit: Visit, visits: [Visit], exposures: [Exposure]) -> Bool {
  is_exposed(visit, exposures)
    or any earlier in visits { earlier.attended and repeats(earlier, visit) }
}

// The time of each set's earliest exposure.
fn first_exposures(exposures: [Exposure]) -> Map<Int, Moment> {
  claim every seen in exposures {
    result.get(seen.picture_set_id) is some(first) and first <= seen.seen_at
  }

  claim every set, first in result {
    any seen in exposures { seen.picture_set_id == set and seen.seen_at == first }
  }

  var firsts = Map<Int, Moment>()
  for seen in exposures {
    edit first = firsts.get_or_insert(seen.picture_set_id, seen.seen_at)
    first = min(first, seen.seen_at)
  }

  firsts
}

fn Visit.follows_an_exposure(self, firsts: Map<Int, Moment>) -> Bool {
  @needs_unfamiliar.any(set => firsts.get(set) is some(first) and first < @starts_at)
}

// The ids of the visits whose `excluded` is out of date.
pub data Verdict { exclude: List<Int>, restore: List<Int> }

// Picks the visits that count but are spoiled, and those that are excluded but aren't spoiled. So
// no study is left counting someone who had seen its test pictures, and no good session is lost.
pub fn judge(visits: [Visit], exposures: [Exposure]) -> Verdict {
  require is_history(visits)

  claim every visit in visits {
    result.exclude.has(visit.id) == (not visit.excluded and is_spoiled(visit, visits, exposures))
  }

  claim every visit in visits {
    result.restore.has(visit.id) == (visit.excluded and not is_spoiled(visit, visits, exposures))
  }

  // It names no other session. No place is reopened twice, and no session that has one loses it by
  // being restored.
  claim every id in result.exclude {
    any visit in visits { visit.id == id and not visit.excluded }
  }

  claim every id in result.restore {
    any visit in visits { visit.id == id and visit.excluded }
  }

  firsts = first_exposures(exposures)
  var exclude = List<Int>(), restore = List<Int>(), seen = Set<Int>()
  for at, visit in visits {
    invariant every id in exclude {
      any i in 0..at { visits[i].id == id and not visits[i].excluded }
    }

    invariant every id in restore {
      any i in 0..at { visits[i].id == id and visits[i].excluded }
    }

    invariant every set: Int {
      seen.has(set) == any i in 0..at { visits[i].attended and visits[i].shows.has(set) }
    }

    invariant every done in visits[..at] {
      exclude.has(done.id) == (not done.excluded and is_spoiled(done, visits, exposures))
    }

    invariant every done in visits[..at] {
      restore.has(done.id) == (done.excluded and not is_spoiled(done, visits, exposures))
    }

    had_seen = visit.follows_an_exposure(firsts) or visit.needs_unfamiliar.any(set => seen.has(set))
    prove had_seen == is_spoiled(visit, visits, exposures)
    if had_seen and not visit.excluded { exclude.push(visit.id) }
    if visit.excluded and not had_seen { restore.push(visit.id) }
    if visit.attended { seen.extend(visit.shows) }
  }

  Verdict { exclude, restore }
}

// It's a booking that still counts. Claims use `stands`, so that a slip here can't hide in them.
fn Visit.is_pending(self) -> Bool { not @attended and not @excluded }

spec fn stands(visit: Visit) -> Bool { not visit.attended and not visit.excluded }

// Returns the ids of the bookings that will be spoiled if an earlier booking takes place.
pub fn at_risk(visits: [Visit]) -> List<Int> {
  require is_history(visits)

  claim every visit in visits {
    result.has(visit.id)
      == (stands(visit) and any earlier in visits { stands(earlier) and repeats(earlier, visit) })
  }

  claim every id in result {
    any visit in visits { visit.id == id }
  }

  var ids = List<Int>(), booked = Set<Int>()
  for at, visit in visits {
    invariant every id in ids {
      any i in 0..at { visits[i].id == id }
    }

    invariant every set: Int {
      booked.has(set) == any i in 0..at { stands(visits[i]) and visits[i].shows.has(set) }
    }

    invariant every j in 0..at {
      ids.has(visits[j].id)
        == (stands(visits[j])
          and any i in 0..j { stands(visits[i]) and repeats(visits[i], visits[j]) })
    }

    if not visit.is_pending() { continue }
    if visit.needs_unfamiliar.any(set => booked.has(set)) { ids.push(visit.id) }
    booked.extend(visit.shows)
  }

  ids
}

pub type Clash = already_exposed | would_spoil

// Says why a new booking has to be refused, if it does. It's compared with each of the volunteer's
// visits, so a clash between two others is no reason.
pub fn clash(booking: Visit, visits: [Visit], exposures: [Exposure]) -> Clash? {
  claim (result is some(:already_exposed))
    == (is_spoiled(booking, visits, exposures)
      or any earlier in visits { stands(earlier) and repeats(earlier, booking) })

  claim if result is not some(:already_exposed) {
    (result is some(:would_spoil))
      == any later in visits { stands(later) and repeats(booking, later) }
  }

  (needed, shown) = (Set.of(booking.needs_unfamiliar), Set.of(booking.shows))
  is_repeat = visits.any(earlier => {
    (earlier.attended or earlier.is_pending())
      and earlier.is_before(booking)
      and earlier.shows.any(set => needed.has(set))
  })

  if is_repeat or booking.follows_an_exposure(first_exposures(exposures)) {
    return :already_exposed
  }

  would_spoil = visits.any(later => {
    later.is_pending()
      and booking.is_before(later)
      and later.needs_unfamiliar.any(set => shown.has(set))
  })

  if would_spoil { :would_spoil } else { none }
}
