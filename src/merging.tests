import keys
import server/scenarios { Reply, TestClient }
import ./helpers {
  add_researcher, add_set, add_study, all_at_once, at_once, attend, book, erase, excluded_by,
  expose, ids_in, manager, merge, merged_ids, open_places, outcome, refusal_in, sign_up, statuses,
  take_part, unmerge, with_key, with_server,
}
import ./sample_lab { in_names, in_recall, lab_after_a_merge, names, new_lab, recall, scenes }

with scenarios
with Keys, keys.KeyChecks = helpers.test_keys()

test "whichever sign-up is kept, the later session is excluded and its own place reopens" {
  keeps_first = each(true, false)
  with_server(() => {
    (ann, bo, faces) = (add_researcher("ann"), add_researcher("bo"), add_set("Faces"))
    (anns, bos) =
      (add_study(ann, unfamiliar: [faces]), add_study(bo, unfamiliar: [faces], places: 1))
    (kim, kimmy) = (sign_up("kim"), sign_up("kimmy"))
    _ = take_part(sign_up("lee"), bos, day: 2)
    repeat = take_part(kimmy, bos, day: 2)
    _ = take_part(kim, anns, day: 1)  // It's entered last, but took place first.
    expect open_places(bo, bos) == [0, 0]

    expect excluded_by(if keeps_first { merge(kim, kimmy) } else { merge(kimmy, kim) }) == [repeat]
    expect open_places(ann, anns) == [1, 2] and statuses(ann, anns) == ["attended"]
    expect open_places(bo, bos) == [0, 1] and statuses(bo, bos) == ["attended", "excluded"]
    expect book(sign_up("max"), bos, day: 3).text_at("task_order") == "BA"
  })
}

test "a second merge reopens no place twice, and loses no address or code" {
  with_server(() => {
    ann = add_researcher("ann")
    study = add_study(ann, unfamiliar: [add_set("Faces"), add_set("Houses")])
    people = ["kim", "kimmy", "kimberly"].map(name => sign_up(name))
    ids = List.filled_by(3, i => take_part(people[i], study, day: i + 1))
    before = manager().get("/sessions")

    expect excluded_by(merge(people[1], people[2])) == [ids[2]]
    expect open_places(ann, study) == [1, 1]
    expect excluded_by(merge(people[0], people[1])) == [ids[1]]
    expect open_places(ann, study) == [1, 2]

    expect manager().get("/volunteers/{people[0]}").int_at("sign_ups.size") == 3
    expect manager().get("/volunteers/{people[1]}").status() == 404
    after = manager().get("/sessions?volunteer_id={people[0]}")
    for i in 0..3 {
      expect after.text_at("items.{i}.code") == before.text_at("items.{i}.code")
    }
  })
}

test "a session that took place waits to see whether an earlier booking did" {
  came = each(true, false)
  with_server(() => {
    (ann, kim, kimmy) = (add_researcher("ann"), sign_up("kim"), sign_up("kimmy"))
    study = add_study(ann, unfamiliar: [add_set("Faces")])
    booking = book(kim, study, day: 1).int_at("id")
    later = take_part(kimmy, study, day: 2)
    expect excluded_by(merge(kim, kimmy)) == []

    if came {
      expect excluded_by(attend(booking, day: 1)) == [later]
    } else {
      expect manager().delete("/sessions/{booking}").status() == 204
      expect statuses(ann, study) == ["attended"]
    }
  })
}

// Volunteer 1 is booked into Recall on day 2, and volunteer 2 into Names on day 9. Then 2 is merged
// into 1.
data DoubleBooking { ann: TestClient, merged: Reply }

fn merge_a_double_booking() -> DoubleBooking {
  ann = new_lab()
  expect book(1, recall, day: 2).int_at("id") == in_recall
  expect book(2, names, day: 9).int_at("id") == in_names
  DoubleBooking { ann, merged: merge(1, 2) }
}

fn DoubleBooking.open(self, study: Int) -> Int { open_places(@ann, study).sum() }

test "a first viewing counts if the booking before it was missed" {
  with_server(() => {
    lab = merge_a_double_booking()
    expect excluded_by(lab.merged) == [] and ids_in(lab.merged, "at_risk") == [in_names]
    expect lab.open(recall) == 1 and lab.open(names) == 1

    expect manager().delete("/sessions/{in_recall}").status() == 204
    expect excluded_by(attend(in_names, day: 9)) == []
    expect statuses(lab.ann, names) == ["attended"]
    expect open_places(lab.ann, names) == [0, 1] and lab.open(recall) == 2
  })
}

test "a booking is excluded once the one before it takes place, and its place reopens once" {
  with_server(() => {
    lab = merge_a_double_booking()
    expect excluded_by(attend(in_recall, day: 2)) == [in_names]
    expect lab.open(names) == 2

    expect excluded_by(attend(in_names, day: 9)) == []
    expect lab.open(names) == 2 and lab.open(recall) == 1
  })
}

test "of two merged bookings, the one that really took place later is excluded" {
  day = each(10, 2)
  with_server(() => {
    _ = merge_a_double_booking()
    expect excluded_by(attend(in_names, day: 9)) == []
    expect excluded_by(attend(in_recall, day)) == [if day == 10 { in_recall } else { in_names }]
  })
}

test "a new booking is refused for its own clash, and not for one between two others" {
  with_server(() => {
    lab = merge_a_double_booking()
    pairs = add_study(lab.ann, unfamiliar: [sample_lab.faces], places: 1)

    expect book(1, scenes, day: 16).status() == 201
    for (day, code) in [(16, "already_exposed"), (5, "already_exposed"), (1, "would_spoil")] {
      refusal = book(1, pairs, day)
      expect refusal.status() == 409 and refusal.text_at("code") == code
    }
  })
}

test "a merge lists every booking at risk as a whole session, in the order that they were booked" {
  with_server(() => {
    lab = merge_a_double_booking()
    (kimberly, pairs) = (sign_up("kimberly"), add_study(lab.ann, unfamiliar: [sample_lab.faces]))
    in_pairs = book(kimberly, pairs, day: 5)

    merged = merge(kimberly, 1)
    expect ids_in(merged, "at_risk") == [in_names, in_pairs.int_at("id")]
    expect merged.json_at("at_risk.1") == in_pairs.body
  })
}

test "a booking that a merge excludes isn't at risk, and puts no other at risk" {
  with_server(() => {
    (ann, faces, houses) = (add_researcher("ann"), add_set("Faces"), add_set("Houses"))
    (kim, kimmy) = (sign_up("kim"), sign_up("kimmy"))
    _ = take_part(kim, add_study(ann, unfamiliar: [faces]), day: 1)
    expect book(kim, add_study(ann, also_shows: [faces]), day: 2).status() == 201
    both = book(kimmy, add_study(ann, unfamiliar: [faces], also_shows: [houses]), day: 3)
    expect book(kim, add_study(ann, unfamiliar: [houses]), day: 4).status() == 201

    merged = merge(kim, kimmy)
    expect excluded_by(merged) == [both.int_at("id")] and ids_in(merged, "at_risk") == []
  })
}

test "a merge needs two volunteers who are in the register" {
  with_server(() => {
    kim = sign_up("kim")
    expect merge(kim, kim).text_at("code") == "same_volunteer"
    expect merge(kim, kim + 1).status() == 404 and merge(kim + 1, kim).status() == 404
    expect manager().get("/volunteers/{kim}").int_at("sign_ups.size") == 1
  })
}

test "when a pair is merged both ways at once, one volunteer is left with everything" {
  with_server(() => {
    ann = add_researcher("ann")
    study = add_study(ann, unfamiliar: [add_set("Faces")])
    pair = [sign_up("kim"), sign_up("kimmy")]
    for i, volunteer in pair { _ = take_part(volunteer, study, day: i + 1) }

    results = all_at_once(2, i => merge(pair[i], pair[1 - i]).status())
    expect results.sorted() == [200, 404]
    kept = if results[0] == 200 { pair[0] } else { pair[1] }
    expect manager().get("/sessions?volunteer_id={kept}").int_at("items.size") == 2
    expect open_places(ann, study) == [1, 2]
  })
}

test "a booking that races a merge never counts a repeat" {
  with_server(() => {
    (ann, kim, kimmy, faces) =
      (add_researcher("ann"), sign_up("kim"), sign_up("kimmy"), add_set("Faces"))
    _ = take_part(kimmy, add_study(ann, also_shows: [faces]), day: 1)
    study = add_study(ann, unfamiliar: [faces])

    replies = at_once(() => merge(kim, kimmy), () => book(kim, study, day: 2))
    expect replies[0].status() == 200
    expect replies[1].status() == if excluded_by(replies[0]).is_empty() { 409 } else { 201 }
    expect open_places(ann, study) == [2, 2]
  })
}

test "an attendance that races a merge reopens one place, whichever comes first" {
  with_server(() => {
    (ann, kim, kimmy) = (add_researcher("ann"), sign_up("kim"), sign_up("kimmy"))
    study = add_study(ann, unfamiliar: [add_set("Faces")])
    first = book(kimmy, study, day: 1).int_at("id")
    repeat = take_part(kim, study, day: 2)

    replies = at_once(() => merge(kim, kimmy), () => attend(first, day: 1))
    expect excluded_by(replies[0]) + excluded_by(replies[1]) == [repeat]
    expect open_places(ann, study) == [1, 2]
  })
}

test "whatever fails during a merge, a retry leaves one place reopened" {
  set_time_limit(5m)
  with_server(() => {
    (ann, kim, kimmy) = (add_researcher("ann"), sign_up("kim"), sign_up("kimmy"))
    study = add_study(ann, unfamiliar: [add_set("Faces")])
    _ = take_part(kim, study, day: 1)
    repeat = take_part(kimmy, study, day: 2)

    client = with_key("merge-kim")
    _ = simulate(() => merge(kim, kimmy, client))
    expect excluded_by(merge(kim, kimmy, client)) == [repeat]
    expect open_places(ann, study) == [1, 2]
  })
}

// ## Undoing a merge

// The ids of the volunteer's sign-ups, sessions and exposures.
fn belongings(volunteer: Int) -> (List<Int>, List<Int>, List<Int>) {
  shown = manager().get("/volunteers/{volunteer}")
  sessions = manager().get("/sessions?volunteer_id={volunteer}")
  (ids_in(shown, "sign_ups"), ids_in(sessions, "items"), ids_in(shown, "exposures"))
}

test "an unmerged duplicate has its own record back, which the other's erasure leaves alone" {
  with_server(() => {
    ann = lab_after_a_merge()
    code = ann.get("/studies/{names}/sessions").text_at("items.0.code")
    expect merged_ids(1) == [2]

    reply = unmerge(1, 2)
    expect outcome(reply) == ([], [in_names], []) and reply.json_at("restored.0.spare") == "false"
    expect reply.text_at("restored.0.code") == code and statuses(ann, names) == ["attended"]
    expect open_places(ann, names) == [0, 1]
    expect belongings(2) == ([2], [in_names], []) and merged_ids(1) == []
    expect refusal_in(unmerge(1, 2)) == (409, "not_merged")

    expect erase(1).json_at("reopened") == `[{"study_id":1,"task_order":"AB"}]`
    expect belongings(2) == ([2], [in_names], []) and statuses(ann, names) == ["attended"]
  })
}

// Volunteers 1, 2 and 3 each have one exposure. 3 is merged into 2, and then 2 into 1.
fn merge_a_chain() {
  _ = new_lab()
  expect [1, 2, 3].map(volunteer => expose(volunteer, sample_lab.faces, day: 2).int_at("id"))
    == [1, 2, 3]
  expect merge(2, 3).status() == 200 and merge(1, 2).status() == 200
  expect merged_ids(1) == [2, 3]
}

test "a duplicate returns with the ids that it brought" {
  with_server(() => {
    merge_a_chain()
    expect outcome(unmerge(1, 2)) == ([], [], [])
    expect belongings(2) == ([2, 3], [], [2, 3]) and merged_ids(2) == [3]
    expect refusal_in(erase(3)) == (409, "merged") and erase(3).contains("volunteer 2.")
  })
}

test "a merge inside a chain can be undone first, and what left doesn't go with the next" {
  comes_back = each(false, true)
  with_server(() => {
    merge_a_chain()
    expect outcome(unmerge(1, 3)) == ([], [], [])
    expect belongings(3) == ([3], [], [3])
    expect belongings(1) == ([1, 2], [], [1, 2]) and merged_ids(1) == [2]

    if comes_back { expect merge(1, 3).status() == 200 }
    expect outcome(unmerge(1, 2)) == ([], [], [])
    expect belongings(2) == ([2], [], [2]) and merged_ids(2) == []
  })
}

test "only an id that's merged into a present volunteer can be unmerged from them" {
  with_server(() => {
    merge_a_chain()
    for (kept, duplicate) in [(1, 1), (1, 4), (1, 99), (4, 2)] {
      expect refusal_in(unmerge(kept, duplicate)) == (409, "not_merged")
    }

    expect unmerge(2, 3).status() == 404 and unmerge(99, 2).status() == 404
    expect belongings(1) == ([1, 2, 3], [], [1, 2, 3])
  })
}

test "an unmerge with several faults gets the first of 404, 409 and 400" {
  with_server(() => {
    _ = new_lab()
    expect book(1, recall, day: 9).status() == 201
    expect refusal_in(unmerge(1, 2, sessions: [99])) == (409, "not_merged")
    expect unmerge(99, 2, sessions: [99]).status() == 404
  })
}

test "a session that was entered after the merge goes to the duplicate only if it's named" {
  is_named = each(true, false)
  with_server(() => {
    ann = lab_after_a_merge()
    (theirs, strangers) = (book(1, scenes, day: 16), book(3, scenes, day: 16).int_at("id"))
    in_scenes = theirs.int_at("id")
    for named in [[strangers, strangers], [in_scenes, strangers], [in_scenes, 99]] {
      expect refusal_in(unmerge(1, 2, named)) == (400, "unknown_session")
      expect statuses(ann, names) == ["excluded"] and merged_ids(1) == [2]
    }

    expect outcome(if is_named { unmerge(1, 2, [in_scenes]) } else { unmerge(1, 2) })
      == ([], [in_names], [])
    owner = if is_named { 2 } else { 1 }
    expect manager().get("/sessions?study_id={scenes}").json_at("items.0")
      == theirs.body.replace(`"volunteer_id":1`, "\"volunteer_id\":{owner}")
  })
}

test "an unmerge rechecks each person with the sessions that they end up with" {
  with_server(() => {
    _ = lab_after_a_merge()
    expect outcome(unmerge(1, 2, [in_recall, in_names, in_recall])) == ([], [], [])
    expect belongings(1) == ([1], [], []) and belongings(2) == ([2], [in_recall, in_names], [])
  })
}

test "an unmerge lists both people's bookings at risk, in the order booked" {
  with_server(() => {
    _ = new_lab()
    bookings = [(2, recall, 2), (4, names, 9), (1, recall, 2), (3, names, 9)]
    for (volunteer, study, day) in bookings { expect book(volunteer, study, day).status() == 201 }
    expect merge(1, 3).status() == 200 and merge(2, 4).status() == 200
    expect ids_in(merge(1, 2), "at_risk") == [2, 3, 4]
    expect outcome(unmerge(1, 2)) == ([], [], [2, 4])
  })
}

test "naming a session that the duplicate brought doesn't take it from an id inside the chain" {
  with_server(() => {
    _ = new_lab()
    brought = book(3, recall, day: 2).int_at("id")
    expect merge(2, 3).status() == 200 and merge(1, 2).status() == 200
    later = book(1, scenes, day: 9).int_at("id")

    expect unmerge(1, 2, [brought, later]).status() == 200 and unmerge(2, 3).status() == 200
    expect belongings(2).1 == [later] and belongings(3).1 == [brought]
  })
}

test "an erasure that races an unmerge takes the duplicate only if the unmerge is refused" {
  with_server(() => {
    ann = lab_after_a_merge()
    replies = at_once(() => unmerge(1, 2), () => erase(1))
    expect replies[1].status() == 200
    if replies[0].status() == 200 {
      expect belongings(2) == ([2], [in_names], []) and statuses(ann, names) == ["attended"]
    } else {
      expect replies[0].status() == 404 and erase(2).status() == 404
      expect statuses(ann, names) == ["withdrawn"]
    }
  })
}

test "when a merge is undone twice at once, the second is refused" {
  with_server(() => {
    _ = lab_after_a_merge()
    replies = at_once(() => unmerge(1, 2), () => unmerge(1, 2)).sorted_by(reply => reply.status())
    expect outcome(replies[0]) == ([], [in_names], [])
    expect refusal_in(replies[1]) == (409, "not_merged")
  })
}

test "whatever fails during an unmerge, a retry leaves the duplicate with its own record" {
  set_time_limit(5m)
  with_server(() => {
    ann = lab_after_a_merge()
    client = with_key("unmerge-kit")
    _ = simulate(() => unmerge(1, 2, client: client))
    expect outcome(unmerge(1, 2, client: client)) == ([], [in_names], [])
    expect belongings(2) == ([2], [in_names], []) and open_places(ann, names) == [0, 1]
  })
}
