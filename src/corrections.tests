// Scenes in which the manager puts the record right.
import keys
import server/scenarios
import ./helpers {
  at_once, book, erase, excluded_by, expose, ids_in, manager, merge, merged_ids, open_places,
  outcome, redate, refusal_in, remove_exposure, spare_ids, statuses, take_back, take_part, unmerge,
  with_key, with_server,
}
import ./sample_lab {
  faces, in_names, in_recall, lab_after_a_merge, names, new_lab, recall, scenes,
}

with scenarios
with Keys, keys.KeyChecks = helpers.test_keys()

test "changing or taking back an attendance changes which session was the first viewing" {
  with_server(() => {
    ann = lab_after_a_merge()
    expect outcome(redate(in_recall, day: 10)) == ([in_recall], [in_names], [])
    expect open_places(ann, recall) == [1, 1] and open_places(ann, names) == [0, 1]

    expect outcome(take_back(in_names)) == ([], [in_recall], [])
    expect statuses(ann, names) == ["booked"] and open_places(ann, names) == [0, 1]
    expect manager().get("/sessions?study_id={names}").text_at("items.0.starts_at")
      == "2027-01-09T00:00:00.000Z"
    expect refusal_in(take_back(in_names)) == (409, "not_attended")
  })
}

test "a clash between bookings refuses no correction, and is listed as at risk" {
  with_server(() => {
    _ = lab_after_a_merge()
    expect outcome(take_back(in_names)) == ([], [], [])
    expect outcome(take_back(in_recall)) == ([], [in_names], [in_names])
  })
}

test "correcting an attendance needs a session that took place, and a time that has come" {
  with_server(() => {
    _ = lab_after_a_merge()
    booking = book(3, scenes, day: 9).int_at("id")
    before = manager().get("/sessions").body

    expect redate(99, day: 1).status() == 404 and take_back(99).status() == 404
    expect refusal_in(redate(booking, day: 1)) == (409, "not_attended")
    expect refusal_in(take_back(booking)) == (409, "not_attended")
    expect refusal_in(redate(in_recall, day: 61)) == (400, "in_the_future")
    expect manager().get("/sessions").body == before
  })
}

test "a booking gets not_attended even for a time that hasn't come" {
  with_server(() => {
    _ = new_lab()
    booking = book(1, recall, day: 9).int_at("id")
    expect refusal_in(redate(booking, day: 61)) == (409, "not_attended")
  })
}

test "restored sessions wait in their own task order, and an attended one goes first" {
  with_server(() => {
    ann = new_lab()
    booked = book(1, recall, day: 9).int_at("id")
    first = expose(1, faces, day: 2)
    attended = take_part(2, recall, day: 9)
    second = expose(2, faces, day: 2)
    expect excluded_by(first) == [booked] and excluded_by(second) == [attended]
    holder = book(3, recall, day: 9).int_at("id")

    expect outcome(remove_exposure(1, first.int_at("id"))) == ([], [booked], [])
    expect outcome(remove_exposure(2, second.int_at("id"))) == ([], [attended], [])
    expect spare_ids() == [booked, attended] and open_places(ann, recall) == [0, 1]
    expect refusal_in(book(1, recall, day: 16)) == (409, "already_in_study")

    expect manager().delete("/sessions/{holder}").status() == 204
    expect spare_ids() == [booked] and statuses(ann, recall) == ["attended", "spare"]
  })
}

test "a session stays excluded until the last thing that spoils it is gone" {
  with_server(() => {
    _ = lab_after_a_merge()
    seen = [3, 4].map(day => expose(1, faces, day).int_at("id"))
    expect outcome(remove_exposure(1, seen[0])) == ([], [], [])
    expect outcome(take_back(in_recall)) == ([], [], [])
    expect outcome(remove_exposure(1, seen[1])) == ([], [in_names], [])
  })
}

test "an exposure is removed once, and only under its own volunteer" {
  with_server(() => {
    _ = new_lab()
    seen = expose(1, faces, day: 2).int_at("id")
    for (volunteer, exposure) in [(2, seen), (99, seen), (1, 99)] {
      expect remove_exposure(volunteer, exposure).status() == 404
    }

    expect ids_in(manager().get("/volunteers/1"), "exposures") == [seen]
    expect [1, 2].map(_ => remove_exposure(1, seen).status()) == [200, 404]
    expect ids_in(manager().get("/volunteers/1"), "exposures") == []
  })
}

// The ids of the volunteer's sign-ups, sessions and exposures.
fn belongings(volunteer: Int) -> (List<Int>, List<Int>, List<Int>) {
  shown = manager().get("/volunteers/{volunteer}")
  sessions = manager().get("/sessions?volunteer_id={volunteer}")
  (ids_in(shown, "sign_ups"), ids_in(sessions, "items"), ids_in(shown, "exposures"))
}

test "an unmerged duplicate has its own record back, which the other's erasure leaves alone" {
  with_server(() => {
    ann = lab_after_a_merge()
    code = ann.get("/studies/{names}/sessions").text_at("items.0.code")
    expect merged_ids(1) == [2]

    reply = unmerge(1, 2)
    expect outcome(reply) == ([], [in_names], []) and reply.json_at("restored.0.spare") == "false"
    expect reply.text_at("restored.0.code") == code and statuses(ann, names) == ["attended"]
    expect open_places(ann, names) == [0, 1]
    expect belongings(2) == ([2], [in_names], []) and merged_ids(1) == []
    expect refusal_in(unmerge(1, 2)) == (409, "not_merged")

    expect erase(1).json_at("reopened") == `[{"study_id":1,"task_order":"AB"}]`
    expect belongings(2) == ([2], [in_names], []) and statuses(ann, names) == ["attended"]
  })
}

// Volunteers 3 and 4 fill Names, and then the merge is undone. Returns their bookings.
fn fill_names_and_unmerge() -> List<Int> {
  bookings = [3, 4].map(volunteer => book(volunteer, names, day: 16).int_at("id"))
  reply = unmerge(1, 2)
  expect outcome(reply) == ([], [in_names], []) and reply.json_at("restored.0.spare") == "true"
  bookings
}

test "a session that's restored to a full task order waits for a place in that order" {
  with_server(() => {
    ann = lab_after_a_merge()
    bookings = fill_names_and_unmerge()
    expect statuses(ann, names) == ["booked", "booked", "spare"]
    expect open_places(ann, names) == [0, 0]

    expect manager().delete("/sessions/{bookings[1]}").status() == 204
    expect statuses(ann, names) == ["booked", "spare"] and open_places(ann, names) == [0, 1]
    expect manager().delete("/sessions/{bookings[0]}").status() == 204
    expect statuses(ann, names) == ["attended"] and open_places(ann, names) == [0, 1]
  })
}

test "a spare can be excluded and restored again, and takes the place of someone who's erased" {
  with_server(() => {
    ann = lab_after_a_merge()
    _ = fill_names_and_unmerge()
    seen = expose(2, faces, day: 1)
    expect excluded_by(seen) == [in_names] and seen.json_at("excluded.0.spare") == "false"
    expect open_places(ann, names) == [0, 0]
    expect outcome(remove_exposure(2, seen.int_at("id"))) == ([], [in_names], [])
    expect spare_ids() == [in_names]

    expect erase(3).json_at("reopened") == `[{"study_id":2,"task_order":"AB"}]`
    expect statuses(ann, names) == ["attended", "booked", "withdrawn"]
    expect open_places(ann, names) == [0, 0]
  })
}

// Volunteers 1, 2 and 3 each have one exposure. 3 is merged into 2, and then 2 into 1.
fn merge_a_chain() {
  _ = new_lab()
  expect [1, 2, 3].map(volunteer => expose(volunteer, faces, day: 2).int_at("id")) == [1, 2, 3]
  expect merge(2, 3).status() == 200 and merge(1, 2).status() == 200
  expect merged_ids(1) == [2, 3]
}

test "a duplicate returns with the ids that it brought" {
  with_server(() => {
    merge_a_chain()
    expect outcome(unmerge(1, 2)) == ([], [], [])
    expect belongings(2) == ([2, 3], [], [2, 3]) and merged_ids(2) == [3]
    expect refusal_in(erase(3)) == (409, "merged") and erase(3).contains("volunteer 2.")
  })
}

test "a merge inside a chain can be undone first, and what left doesn't go with the next" {
  comes_back = each(false, true)
  with_server(() => {
    merge_a_chain()
    expect outcome(unmerge(1, 3)) == ([], [], [])
    expect belongings(3) == ([3], [], [3])
    expect belongings(1) == ([1, 2], [], [1, 2]) and merged_ids(1) == [2]

    if comes_back { expect merge(1, 3).status() == 200 }
    expect outcome(unmerge(1, 2)) == ([], [], [])
    expect belongings(2) == ([2], [], [2]) and merged_ids(2) == []
  })
}

test "only an id that's merged into a present volunteer can be unmerged from them" {
  with_server(() => {
    merge_a_chain()
    for (kept, duplicate) in [(1, 1), (1, 4), (1, 99), (4, 2)] {
      expect refusal_in(unmerge(kept, duplicate)) == (409, "not_merged")
    }

    expect unmerge(2, 3).status() == 404 and unmerge(99, 2).status() == 404
    expect belongings(1) == ([1, 2, 3], [], [1, 2, 3])
  })
}

test "an unmerge with several faults gets the first of 404, 409 and 400" {
  with_server(() => {
    _ = new_lab()
    expect book(1, recall, day: 9).status() == 201
    expect refusal_in(unmerge(1, 2, sessions: [99])) == (409, "not_merged")
    expect unmerge(99, 2, sessions: [99]).status() == 404
  })
}

test "a session that was entered after the merge goes to the duplicate only if it's named" {
  is_named = each(true, false)
  with_server(() => {
    ann = lab_after_a_merge()
    (theirs, strangers) = (book(1, scenes, day: 16), book(3, scenes, day: 16).int_at("id"))
    in_scenes = theirs.int_at("id")
    for named in [[strangers, strangers], [in_scenes, strangers], [in_scenes, 99]] {
      expect refusal_in(unmerge(1, 2, named)) == (400, "unknown_session")
      expect statuses(ann, names) == ["excluded"] and merged_ids(1) == [2]
    }

    expect outcome(if is_named { unmerge(1, 2, [in_scenes]) } else { unmerge(1, 2) })
      == ([], [in_names], [])
    owner = if is_named { 2 } else { 1 }
    expect manager().get("/sessions?study_id={scenes}").json_at("items.0")
      == theirs.body.replace(`"volunteer_id":1`, "\"volunteer_id\":{owner}")
  })
}

test "an unmerge rechecks each person with the sessions that they end up with" {
  with_server(() => {
    _ = lab_after_a_merge()
    expect outcome(unmerge(1, 2, [in_recall, in_names, in_recall])) == ([], [], [])
    expect belongings(1) == ([1], [], []) and belongings(2) == ([2], [in_recall, in_names], [])
  })
}

test "an unmerge lists both people's bookings at risk, in the order booked" {
  with_server(() => {
    _ = new_lab()
    bookings = [(2, recall, 2), (4, names, 9), (1, recall, 2), (3, names, 9)]
    for (volunteer, study, day) in bookings { expect book(volunteer, study, day).status() == 201 }
    expect merge(1, 3).status() == 200 and merge(2, 4).status() == 200
    expect ids_in(merge(1, 2), "at_risk") == [2, 3, 4]
    expect outcome(unmerge(1, 2)) == ([], [], [2, 4])
  })
}

test "naming a session that the duplicate brought doesn't take it from an id inside the chain" {
  with_server(() => {
    _ = new_lab()
    brought = book(3, recall, day: 2).int_at("id")
    expect merge(2, 3).status() == 200 and merge(1, 2).status() == 200
    later = book(1, scenes, day: 9).int_at("id")

    expect unmerge(1, 2, [brought, later]).status() == 200 and unmerge(2, 3).status() == 200
    expect belongings(2).1 == [later] and belongings(3).1 == [brought]
  })
}

test "a restored session and a new booking that race for a place don't both get it" {
  with_server(() => {
    ann = lab_after_a_merge()
    replies = at_once(() => unmerge(1, 2), () => book(3, names, day: 16))
    if replies[0].json_at("restored.0.spare") == "true" {
      expect replies[1].text_at("task_order") == "AB" and open_places(ann, names) == [0, 1]
    } else {
      expect replies[1].text_at("task_order") == "BA" and open_places(ann, names) == [0, 0]
    }
  })
}

test "a session that's restored just as a place reopens isn't left waiting" {
  with_server(() => {
    ann = lab_after_a_merge()
    holder = book(3, names, day: 16).int_at("id")
    replies =
      at_once(() => redate(in_recall, day: 10), () => manager().delete("/sessions/{holder}"))
    expect outcome(replies[0]) == ([in_recall], [in_names], []) and replies[1].status() == 204
    expect statuses(ann, names) == ["attended"] and open_places(ann, names) == [0, 1]
  })
}

test "when a session's two causes are corrected at once, one of the corrections restores it" {
  with_server(() => {
    _ = lab_after_a_merge()
    seen = expose(1, faces, day: 3).int_at("id")
    replies = at_once(() => take_back(in_recall), () => remove_exposure(1, seen))
    expect outcome(replies[0]).1 + outcome(replies[1]).1 == [in_names]
  })
}

test "an erasure that races an unmerge takes the duplicate only if the unmerge is refused" {
  with_server(() => {
    ann = lab_after_a_merge()
    replies = at_once(() => unmerge(1, 2), () => erase(1))
    expect replies[1].status() == 200
    if replies[0].status() == 200 {
      expect belongings(2) == ([2], [in_names], []) and statuses(ann, names) == ["attended"]
    } else {
      expect replies[0].status() == 404 and erase(2).status() == 404
      expect statuses(ann, names) == ["withdrawn"]
    }
  })
}

test "when a merge is undone twice at once, the second is refused" {
  with_server(() => {
    _ = lab_after_a_merge()
    replies = at_once(() => unmerge(1, 2), () => unmerge(1, 2)).sorted_by(reply => reply.status())
    expect outcome(replies[0]) == ([], [in_names], [])
    expect refusal_in(replies[1]) == (409, "not_merged")
  })
}

test "whatever fails during an unmerge, a retry leaves the duplicate with its own record" {
  set_time_limit(5m)
  with_server(() => {
    ann = lab_after_a_merge()
    client = with_key("unmerge-kit")
    _ = simulate(() => unmerge(1, 2, client: client))
    expect outcome(unmerge(1, 2, client: client)) == ([], [in_names], [])
    expect belongings(2) == ([2], [in_names], []) and open_places(ann, names) == [0, 1]
  })
}
