// Decides which of one volunteer's sessions are spoiled by earlier exposure.
import sql { Row }

// A session, as far as exposure goes. Picture sets go by their ids.
pub data Visit is Row {
  id: Int,
  starts_at: Moment,
  shows: List<Int>,
  needs_unfamiliar: List<Int>,
  attended: Bool = false,  // Until then, it's only a booking.
  excluded: Bool = false,
}

// Of two visits at the same moment, the one that was booked first comes first.
fn Visit.is_before(self, other: Visit) -> Bool {
  @starts_at < other.starts_at or (@starts_at == other.starts_at and @id < other.id)
}

// `later` needs pictures to be unfamiliar that `earlier` shows before it.
spec fn repeats(earlier: Visit, later: Visit) -> Bool {
  (earlier.starts_at, earlier.id) < (later.starts_at, later.id)
    and any set in later.needs_unfamiliar { earlier.shows.has(set) }
}

// The visit is a booking that still counts, once the visits in `ids` are excluded.
spec fn is_standing_booking(visit: Visit, ids: [Int]) -> Bool {
  not visit.attended and not visit.excluded and not ids.has(visit.id)
}

spec fn spoils(earlier: Visit, later: Visit, ids: [Int]) -> Bool {
  repeats(earlier, later)
    and (earlier.attended or (not later.attended and is_standing_booking(earlier, ids)))
}

// Returns the ids of the visits that still count, and have to be excluded.
//
// Pictures that were seen spoil every later visit, even if the visit that showed them is excluded.
// A booking may yet be canceled, so it only spoils later bookings, and only while it counts.
pub fn spoiled(visits: [Visit]) -> List<Int> {
  require every j in 0..visits.size {
    every i in 0..j {
      visits[i].is_before(visits[j]) and visits[i].id != visits[j].id
    }
  }

  // The rule, exactly.
  claim every visit in visits {
    result.has(visit.id)
      == (not visit.excluded and any earlier in visits { spoils(earlier, visit, result) })
  }

  // It names no other session, and none whose place has been reopened already.
  claim every id in result {
    any visit in visits { visit.id == id and not visit.excluded }
  }

  // No study is left counting someone who had seen its test pictures.
  claim every visit in visits {
    every earlier in visits {
      if earlier.attended and repeats(earlier, visit) { visit.excluded or result.has(visit.id) }
    }
  }

  // No session, booked or attended, is thrown away over pictures that nobody has shown yet.
  claim every visit in visits {
    if result.has(visit.id) {
      any earlier in visits { earlier.attended and repeats(earlier, visit) }
    }
  }

  var ids = List<Int>(), seen = Set<Int>(), booked = Set<Int>()
  for at, visit in visits {
    invariant every id in ids {
      any i in 0..at { visits[i].id == id and not visits[i].excluded }
    }

    invariant every set: Int {
      seen.has(set) == any i in 0..at { visits[i].attended and visits[i].shows.has(set) }
    }

    invariant every set: Int {
      booked.has(set) == any i in 0..at {
        is_standing_booking(visits[i], ids) and visits[i].shows.has(set)
      }
    }

    invariant every j in 0..at {
      ids.has(visits[j].id)
        == (not visits[j].excluded and any i in 0..j { spoils(visits[i], visits[j], ids) })
    }

    is_spoiled = visit.needs_unfamiliar.any(set => {
      seen.has(set) or (not visit.attended and booked.has(set))
    })

    prove is_spoiled == any i in 0..at { spoils(visits[i], visit, ids) }
    if is_spoiled and not visit.excluded { ids.push(visit.id) }
    if visit.attended {
      seen.extend(visit.shows)
    } else if not is_spoiled and not visit.excluded {
      prove is_standing_booking(visits[at], ids)
      booked.extend(visit.shows)
    }
  }

  ids
}
