const faces = 1
const houses = 2

// A booking for a memory test on these sets. Its id is also its hour.
fn booked(id: Int, sets: [Int]) -> Visit {
  Visit { id, starts_at: Moment.epoch() + 1h * id, shows: copy sets, needs_unfamiliar: copy sets }
}

fn attended(id: Int, sets: [Int]) -> Visit { Visit { ..booked(id, sets), attended: true } }

// A rating task shows its pictures, but doesn't mind if they're familiar.
fn rated(id: Int, sets: [Int]) -> Visit { Visit { ..attended(id, sets), needs_unfamiliar: [] } }

fn excluded(take visit: Visit) -> Visit { Visit { ..visit, excluded: true } }

fn spoiled(visits: [Visit], exposures: [Exposure]) -> List<Int> { judge(visits, exposures).exclude }

expect judge([], []) == Verdict { exclude: [], restore: [] }

test "every session after the first viewing is spoiled" {
  expect spoiled(
    [attended(1, [faces]), attended(2, [houses]), attended(3, [faces]), booked(4, [faces])],
    [],
  ) == [3, 4]
}

test "a rating task is a viewing, but can't be spoiled" {
  expect spoiled([rated(1, [faces]), attended(2, [faces]), rated(3, [faces])], []) == [2]
}

test "an excluded session that took place still showed its pictures" {
  both = attended(2, [faces, houses])
  expect spoiled([attended(1, [faces]), both, attended(3, [houses])], []) == [2, 3]
  expect spoiled([attended(1, [faces]), excluded(both), attended(3, [houses])], []) == [3]
}

test "a booking spoils nothing" {
  both = booked(2, [faces, houses])
  expect spoiled([attended(1, [faces]), both, booked(3, [houses])], []) == [2]
  expect spoiled([excluded(both), booked(3, [houses])], []) == []
  expect spoiled([booked(1, [faces]), booked(2, [faces]), attended(3, [faces])], []) == []
}

test "of two sessions at one moment, the one that was booked first is kept" {
  first = attended(1, [faces])
  expect spoiled([first, Visit { ..copy first, id: 2 }], []) == [2]
}

test "a new booking clashes with what was seen, and with the bookings that count" {
  new = booked(2, [faces])
  expect clash(new, [excluded(attended(1, [faces]))], []) == :already_exposed
  expect clash(new, [booked(1, [faces]), booked(3, [faces])], []) == :already_exposed
  expect clash(new, [booked(3, [faces])], []) == :would_spoil

  expect clash(new, [excluded(booked(1, [faces])), excluded(booked(3, [faces]))], []) is none
  expect clash(new, [copy new, attended(3, [faces])], []) is none
  expect clash(new, [booked(1, [houses]), booked(3, [houses])], []) is none
}

test "a booking is at risk from any earlier one that counts, even if that's at risk too" {
  both = booked(2, [faces, houses])
  expect at_risk([booked(1, [faces]), both, booked(3, [houses])]) == [2, 3]
  expect at_risk([booked(1, [faces]), excluded(both), booked(3, [houses])]) == []
  expect at_risk([booked(1, [faces]), attended(2, [faces])]) == []
}

fn seen(set: Int, hour: Int) -> Exposure {
  Exposure { id: 1, picture_set_id: set, seen_at: Moment.epoch() + 1h * hour }
}

test "an exposure spoils what starts strictly after it, in whatever order it was entered" {
  visits = [booked(1, [faces]), booked(2, [faces]), booked(3, [faces]), attended(4, [houses])]
  expect spoiled(visits, [seen(faces, 2)]) == [3]
  expect spoiled(visits, [seen(faces, 9), seen(faces, 1), seen(faces, 2)]) == [2, 3]
  expect spoiled(visits, [seen(houses, 0)]) == [4]
  expect spoiled([rated(1, [faces]), excluded(booked(2, [faces]))], [seen(faces, 0)]) == []

  expect clash(booked(2, [faces]), [booked(3, [faces])], [seen(faces, 1)]) == :already_exposed
  expect clash(booked(2, [faces]), [], [seen(faces, 2), seen(houses, 1)]) is none
}

test "an excluded session is restored only once nothing spoils it" {
  later = excluded(attended(2, [faces, houses]))
  expect judge([booked(1, [faces]), later], [seen(houses, 2)]).restore == [2]
  expect judge([booked(1, [faces]), later], [seen(houses, 1)]).restore == []
  expect judge([excluded(attended(1, [faces])), later], []).restore == [1]
  expect judge([later, booked(3, [faces])], []) == Verdict { exclude: [3], restore: [2] }
}
