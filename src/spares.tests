import keys
import server/scenarios { TestClient }
import ./helpers {
  add_researcher, add_set, add_study, at_once, attend, book, erase, excluded_by, expose, manager,
  merge, open_places, outcome, redate, refusal_in, remove_exposure, restored_by, run_sql, sign_up,
  spare_ids, start_of, statuses, take_part, unmerge, with_server,
}
import ./sample_lab { faces, in_names, in_recall, lab_after_a_merge, names, new_lab, recall }

with scenarios
with Keys, keys.KeyChecks = helpers.test_keys()

fn waiting(id: Int, attended: Bool) -> Spare {
  Spare { id, attended, place: Place { study_id: 1, task_order: "AB" } }
}

test "places go to attended spares first, and then to the one booked first" {
  open = each(0..=5)
  line = [waiting(4, true), waiting(3, false), waiting(2, true), waiting(1, false)]
  expect first_in_line(line, open).map(spare => spare.id) == [2, 4, 1, 3].first_items(open)
}

// Study 1 needs set 1 unfamiliar, and is full: volunteer and session 1 are in AB, and 2 in BA. Then
// volunteers and sessions 3 and 4 are spare bookings in AB. Returns the study's researcher.
fn fill_a_study_and_add_two_spares() -> TestClient {
  ann = add_researcher("ann")
  study = add_study(ann, unfamiliar: [add_set("Faces")], places: 1)
  for name in ["kim", "lee"] { expect book(sign_up(name), study, day: 9).status() == 201 }
  for name in ["max", "noor"] {
    run_sql([
      """
        insert into session (volunteer_id, study_id, task_order, code, starts_at, spare)
        values ({sign_up(name)}, {study}, 'AB', {name}, {start_of(9)}, true)
        """,
    ])
  }

  ann
}

type Loss = cancellation | exclusion | erasure

// Session `id` is volunteer `id`'s only one.
fn lose(id: Int, how: Loss) {
  match how {
    :cancellation => { expect manager().delete("/sessions/{id}").status() == 204 }
    :exclusion => { expect excluded_by(expose(id, set: 1, day: 2)) == [id] }
    :erasure => {
      expect erase(id).int_at("reopened.size") == if id <= 2 { 1 } else { 0 }
    }
  }
}

test "however a place reopens, it goes to the first spare of its own task order" {
  how = each(Loss.all)
  with_server(() => {
    ann = fill_a_study_and_add_two_spares()
    expect statuses(ann, 1) == ["booked", "booked", "spare", "spare"]
    expect open_places(ann, 1) == [0, 0]

    lose(2, how)
    expect open_places(ann, 1) == [0, 1] and spare_ids() == [3, 4]
    lose(1, how)
    expect open_places(ann, 1) == [0, 1] and spare_ids() == [4]
  })
}

test "a spare has no place to reopen" {
  how = each(Loss.all)
  with_server(() => {
    ann = fill_a_study_and_add_two_spares()
    lose(3, how)
    expect open_places(ann, 1) == [0, 0] and spare_ids() == [4]
  })
}

test "a spare that's attended pushes nobody out, but goes ahead of the spare bookings" {
  with_server(() => {
    ann = fill_a_study_and_add_two_spares()
    expect attend(4, day: 9).status() == 200
    expect statuses(ann, 1) == ["booked", "booked", "spare", "spare"]

    lose(1, :cancellation)
    expect statuses(ann, 1) == ["attended", "booked", "spare"] and spare_ids() == [3]
  })
}

test "a new booking is refused for a spare booking, as for one that counts" {
  with_server(() => {
    other = add_study(fill_a_study_and_add_two_spares(), unfamiliar: [1])
    expect book(3, study: 1, day: 16).text_at("code") == "already_in_study"
    expect book(3, other, day: 16).text_at("code") == "already_exposed"
    expect book(3, other, day: 2).text_at("code") == "would_spoil"
  })
}

// ## Restored sessions

test "a restored session takes the place that the same request reopens" {
  with_server(() => {
    (ann, kim, kimmy) = (add_researcher("ann"), sign_up("kim"), sign_up("kimmy"))
    study = add_study(ann, unfamiliar: [add_set("Faces")], orders: ["AB"])
    (first, second) = (take_part(kim, study, day: 2), book(kimmy, study, day: 9).int_at("id"))
    expect excluded_by(merge(kim, kimmy)) == [second]
    expect book(sign_up("lee"), study, day: 9).status() == 201

    reply = attend(second, day: 1)
    expect excluded_by(reply) == [first] and restored_by(reply) == [second]
    expect spare_ids() == [] and open_places(ann, study) == [0]
  })
}

test "restored sessions wait in their own task order, and an attended one goes first" {
  with_server(() => {
    ann = new_lab()
    booked = book(1, recall, day: 9).int_at("id")
    first = expose(1, faces, day: 2)
    attended = take_part(2, recall, day: 9)
    second = expose(2, faces, day: 2)
    expect excluded_by(first) == [booked] and excluded_by(second) == [attended]
    holder = book(3, recall, day: 9).int_at("id")

    expect outcome(remove_exposure(1, first.int_at("id"))) == ([], [booked], [])
    expect outcome(remove_exposure(2, second.int_at("id"))) == ([], [attended], [])
    expect spare_ids() == [booked, attended] and open_places(ann, recall) == [0, 1]
    expect refusal_in(book(1, recall, day: 16)) == (409, "already_in_study")

    expect manager().delete("/sessions/{holder}").status() == 204
    expect spare_ids() == [booked] and statuses(ann, recall) == ["attended", "spare"]
  })
}

// Volunteers 3 and 4 fill Names, and then the merge is undone. Returns their bookings.
fn fill_names_and_unmerge() -> List<Int> {
  bookings = [3, 4].map(volunteer => book(volunteer, names, day: 16).int_at("id"))
  reply = unmerge(1, 2)
  expect outcome(reply) == ([], [in_names], []) and reply.json_at("restored.0.spare") == "true"
  bookings
}

test "a session that's restored to a full task order waits for a place in that order" {
  with_server(() => {
    ann = lab_after_a_merge()
    bookings = fill_names_and_unmerge()
    expect statuses(ann, names) == ["booked", "booked", "spare"]
    expect open_places(ann, names) == [0, 0]

    expect manager().delete("/sessions/{bookings[1]}").status() == 204
    expect statuses(ann, names) == ["booked", "spare"] and open_places(ann, names) == [0, 1]
    expect manager().delete("/sessions/{bookings[0]}").status() == 204
    expect statuses(ann, names) == ["attended"] and open_places(ann, names) == [0, 1]
  })
}

test "a spare can be excluded and restored again, and takes the place of someone who's erased" {
  with_server(() => {
    ann = lab_after_a_merge()
    _ = fill_names_and_unmerge()
    seen = expose(2, faces, day: 1)
    expect excluded_by(seen) == [in_names] and seen.json_at("excluded.0.spare") == "false"
    expect open_places(ann, names) == [0, 0]
    expect outcome(remove_exposure(2, seen.int_at("id"))) == ([], [in_names], [])
    expect spare_ids() == [in_names]

    expect erase(3).json_at("reopened") == `[{"study_id":2,"task_order":"AB"}]`
    expect statuses(ann, names) == ["attended", "booked", "withdrawn"]
    expect open_places(ann, names) == [0, 0]
  })
}

test "a restored session and a new booking that race for a place don't both get it" {
  with_server(() => {
    ann = lab_after_a_merge()
    replies = at_once(() => unmerge(1, 2), () => book(3, names, day: 16))
    if replies[0].json_at("restored.0.spare") == "true" {
      expect replies[1].text_at("task_order") == "AB" and open_places(ann, names) == [0, 1]
    } else {
      expect replies[1].text_at("task_order") == "BA" and open_places(ann, names) == [0, 0]
    }
  })
}

test "a session that's restored just as a place reopens isn't left waiting" {
  with_server(() => {
    ann = lab_after_a_merge()
    holder = book(3, names, day: 16).int_at("id")
    replies =
      at_once(() => redate(in_recall, day: 10), () => manager().delete("/sessions/{holder}"))
    expect outcome(replies[0]) == ([in_recall], [in_names], []) and replies[1].status() == 204
    expect statuses(ann, names) == ["attended"] and open_places(ann, names) == [0, 1]
  })
}
