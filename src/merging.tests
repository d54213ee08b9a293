import keys
import server/scenarios { Reply, TestClient }
import ./helpers {
  add_researcher, add_set, add_study, all_at_once, at_once, attend, book, excluded_by, ids_in,
  manager, merge, open_places, sign_up, statuses, take_part, with_key, with_server,
}

with scenarios
with Keys, keys.KeyChecks = helpers.test_keys()

test "whichever sign-up is kept, the later session is excluded and its own place reopens" {
  keeps_first = each(true, false)
  with_server(() => {
    (ann, bo, faces) = (add_researcher("ann"), add_researcher("bo"), add_set("Faces"))
    (anns, bos) =
      (add_study(ann, unfamiliar: [faces]), add_study(bo, unfamiliar: [faces], places: 1))
    (kim, kimmy) = (sign_up("kim"), sign_up("kimmy"))
    _ = take_part(sign_up("lee"), bos, day: 2)
    repeat = take_part(kimmy, bos, day: 2)
    _ = take_part(kim, anns, day: 1)  // It's entered last, but took place first.
    expect open_places(bo, bos) == [0, 0]

    expect excluded_by(if keeps_first { merge(kim, kimmy) } else { merge(kimmy, kim) }) == [repeat]
    expect open_places(ann, anns) == [1, 2] and statuses(ann, anns) == ["attended"]
    expect open_places(bo, bos) == [0, 1] and statuses(bo, bos) == ["attended", "excluded"]
    expect book(sign_up("max"), bos, day: 3).text_at("task_order") == "BA"
  })
}

test "a second merge reopens no place twice, and loses no address or code" {
  with_server(() => {
    ann = add_researcher("ann")
    study = add_study(ann, unfamiliar: [add_set("Faces"), add_set("Houses")])
    people = ["kim", "kimmy", "kimberly"].map(name => sign_up(name))
    ids = List.filled_by(3, i => take_part(people[i], study, day: i + 1))
    before = manager().get("/sessions")

    expect excluded_by(merge(people[1], people[2])) == [ids[2]]
    expect open_places(ann, study) == [1, 1]
    expect excluded_by(merge(people[0], people[1])) == [ids[1]]
    expect open_places(ann, study) == [1, 2]

    expect manager().get("/volunteers/{people[0]}").int_at("sign_ups.size") == 3
    expect manager().get("/volunteers/{people[1]}").status() == 404
    after = manager().get("/sessions?volunteer_id={people[0]}")
    for i in 0..3 {
      expect after.text_at("items.{i}.code") == before.text_at("items.{i}.code")
    }
  })
}

test "a session that took place waits to see whether an earlier booking did" {
  came = each(true, false)
  with_server(() => {
    (ann, kim, kimmy) = (add_researcher("ann"), sign_up("kim"), sign_up("kimmy"))
    study = add_study(ann, unfamiliar: [add_set("Faces")])
    booking = book(kim, study, day: 1).int_at("id")
    later = take_part(kimmy, study, day: 2)
    expect excluded_by(merge(kim, kimmy)) == []

    if came {
      expect excluded_by(attend(booking, day: 1)) == [later]
    } else {
      expect manager().delete("/sessions/{booking}").status() == 204
      expect statuses(ann, study) == ["attended"]
    }
  })
}

// Kim is booked into Recall on day 2, and under another sign-up into Names on day 9. Both studies
// need Faces unfamiliar, and have one place in each task order. The two sign-ups are then merged.
data DoubleBooking {
  ann: TestClient,
  kim: Int,
  faces: Int,
  recall: Int,
  names: Int,
  in_recall: Int,
  in_names: Int,
  merged: Reply,
}

fn merge_a_double_booking() -> DoubleBooking {
  (ann, kim, kimmy, faces) =
    (add_researcher("ann"), sign_up("kim"), sign_up("kimmy"), add_set("Faces"))
  recall = add_study(ann, unfamiliar: [faces], places: 1)
  names = add_study(ann, unfamiliar: [faces], places: 1)
  in_recall = book(kim, recall, day: 2).int_at("id")
  in_names = book(kimmy, names, day: 9).int_at("id")
  DoubleBooking { ann, kim, faces, recall, names, in_recall, in_names, merged: merge(kim, kimmy) }
}

fn DoubleBooking.open(self, study: Int) -> Int { open_places(@ann, study).sum() }

test "a first viewing counts if the booking before it was missed" {
  with_server(() => {
    lab = merge_a_double_booking()
    expect excluded_by(lab.merged) == [] and ids_in(lab.merged, "at_risk") == [lab.in_names]
    expect lab.open(lab.recall) == 1 and lab.open(lab.names) == 1

    expect manager().delete("/sessions/{lab.in_recall}").status() == 204
    expect excluded_by(attend(lab.in_names, day: 9)) == []
    expect statuses(lab.ann, lab.names) == ["attended"]
    expect open_places(lab.ann, lab.names) == [0, 1] and lab.open(lab.recall) == 2
  })
}

test "a booking is excluded once the one before it takes place, and its place reopens once" {
  with_server(() => {
    lab = merge_a_double_booking()
    expect excluded_by(attend(lab.in_recall, day: 2)) == [lab.in_names]
    expect lab.open(lab.names) == 2

    expect excluded_by(attend(lab.in_names, day: 9)) == []
    expect lab.open(lab.names) == 2 and lab.open(lab.recall) == 1
  })
}

test "of two merged bookings, the one that really took place later is excluded" {
  day = each(10, 2)
  with_server(() => {
    lab = merge_a_double_booking()
    expect excluded_by(attend(lab.in_names, day: 9)) == []
    expect excluded_by(attend(lab.in_recall, day))
      == [if day == 10 { lab.in_recall } else { lab.in_names }]
  })
}

test "a new booking is refused for its own clash, and not for one between two others" {
  with_server(() => {
    lab = merge_a_double_booking()
    scenes = add_study(lab.ann, unfamiliar: [add_set("Houses")], places: 1)
    pairs = add_study(lab.ann, unfamiliar: [lab.faces], places: 1)

    expect book(lab.kim, scenes, day: 16).status() == 201
    for (day, code) in [(16, "already_exposed"), (5, "already_exposed"), (1, "would_spoil")] {
      refusal = book(lab.kim, pairs, day)
      expect refusal.status() == 409 and refusal.text_at("code") == code
    }
  })
}

test "a merge lists every booking at risk as a whole session, in the order that they were booked" {
  with_server(() => {
    lab = merge_a_double_booking()
    (kimberly, pairs) = (sign_up("kimberly"), add_study(lab.ann, unfamiliar: [lab.faces]))
    in_pairs = book(kimberly, pairs, day: 5)

    merged = merge(kimberly, lab.kim)
    expect ids_in(merged, "at_risk") == [lab.in_names, in_pairs.int_at("id")]
    expect merged.json_at("at_risk.1") == in_pairs.body
  })
}

test "a booking that a merge excludes isn't at risk, and puts no other at risk" {
  with_server(() => {
    (ann, faces, houses) = (add_researcher("ann"), add_set("Faces"), add_set("Houses"))
    (kim, kimmy) = (sign_up("kim"), sign_up("kimmy"))
    _ = take_part(kim, add_study(ann, unfamiliar: [faces]), day: 1)
    expect book(kim, add_study(ann, also_shows: [faces]), day: 2).status() == 201
    both = book(kimmy, add_study(ann, unfamiliar: [faces], also_shows: [houses]), day: 3)
    expect book(kim, add_study(ann, unfamiliar: [houses]), day: 4).status() == 201

    merged = merge(kim, kimmy)
    expect excluded_by(merged) == [both.int_at("id")] and ids_in(merged, "at_risk") == []
  })
}

test "a merge needs two volunteers who are in the register" {
  with_server(() => {
    kim = sign_up("kim")
    expect merge(kim, kim).text_at("code") == "same_volunteer"
    expect merge(kim, kim + 1).status() == 404 and merge(kim + 1, kim).status() == 404
    expect manager().get("/volunteers/{kim}").int_at("sign_ups.size") == 1
  })
}

test "when a pair is merged both ways at once, one volunteer is left with everything" {
  with_server(() => {
    ann = add_researcher("ann")
    study = add_study(ann, unfamiliar: [add_set("Faces")])
    pair = [sign_up("kim"), sign_up("kimmy")]
    for i, volunteer in pair { _ = take_part(volunteer, study, day: i + 1) }

    results = all_at_once(2, i => merge(pair[i], pair[1 - i]).status())
    expect results.sorted() == [200, 404]
    kept = if results[0] == 200 { pair[0] } else { pair[1] }
    expect manager().get("/sessions?volunteer_id={kept}").int_at("items.size") == 2
    expect open_places(ann, study) == [1, 2]
  })
}

test "a booking that races a merge never counts a repeat" {
  with_server(() => {
    (ann, kim, kimmy, faces) =
      (add_researcher("ann"), sign_up("kim"), sign_up("kimmy"), add_set("Faces"))
    _ = take_part(kimmy, add_study(ann, also_shows: [faces]), day: 1)
    study = add_study(ann, unfamiliar: [faces])

    replies = at_once(() => merge(kim, kimmy), () => book(kim, study, day: 2))
    expect replies[0].status() == 200
    expect replies[1].status() == if excluded_by(replies[0]).is_empty() { 409 } else { 201 }
    expect open_places(ann, study) == [2, 2]
  })
}

test "an attendance that races a merge reopens one place, whichever comes first" {
  with_server(() => {
    (ann, kim, kimmy) = (add_researcher("ann"), sign_up("kim"), sign_up("kimmy"))
    study = add_study(ann, unfamiliar: [add_set("Faces")])
    first = book(kimmy, study, day: 1).int_at("id")
    repeat = take_part(kim, study, day: 2)

    replies = at_once(() => merge(kim, kimmy), () => attend(first, day: 1))
    expect excluded_by(replies[0]) + excluded_by(replies[1]) == [repeat]
    expect open_places(ann, study) == [1, 2]
  })
}

test "whatever fails during a merge, a retry leaves one place reopened" {
  set_time_limit(5m)
  with_server(() => {
    (ann, kim, kimmy) = (add_researcher("ann"), sign_up("kim"), sign_up("kimmy"))
    study = add_study(ann, unfamiliar: [add_set("Faces")])
    _ = take_part(kim, study, day: 1)
    repeat = take_part(kimmy, study, day: 2)

    client = with_key("merge-kim")
    _ = simulate(() => merge(kim, kimmy, client))
    expect excluded_by(merge(kim, kimmy, client)) == [repeat]
    expect open_places(ann, study) == [1, 2]
  })
}
