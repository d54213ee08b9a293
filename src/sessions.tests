import keys
import server/scenarios
import ./helpers {
  add_researcher, add_study, all_at_once, at_once, attend, book, erase, ids_in, manager, merge,
  open_places, outcome, redate, refusal_in, sign_up, statuses, take_back, unmerge, with_server,
}
import ./sample_lab { in_names, in_recall, lab_after_a_merge, names, new_lab, recall, scenes }

with scenarios
with Keys, keys.KeyChecks = helpers.test_keys()

test "volunteers are spread evenly over the task orders, until the study is full" {
  with_server(() => {
    study = add_study(add_researcher("ann"), orders: ["BA", "AB"], places: 2)
    for index, order in ["BA", "AB", "BA", "AB"] {
      expect book(sign_up("v{index}"), study, day: 1).text_at("task_order") == order
    }

    expect book(sign_up("late"), study, day: 1).text_at("code") == "study_full"
  })
}

test "of the task orders that tie for the most open places, the one listed first is filled" {
  with_server(() => {
    study = add_study(add_researcher("ann"), orders: ["B", "D", "A", "C"], places: 2)
    ids = List.filled_by(5, i => book(sign_up("v{i}"), study, day: 1).int_at("id"))

    // This leaves 1, 2, 1 and 2 places open.
    for i in [3, 1, 0] {
      expect manager().delete("/sessions/{ids[i]}").status() == 204
    }

    for index, order in ["D", "C", "B", "D", "A", "C"] {
      expect book(sign_up("w{index}"), study, day: 1).text_at("task_order") == order
    }
  })
}

test "a booking needs a volunteer, and a study that they aren't in yet" {
  with_server(() => {
    (kim, study) = (sign_up("kim"), add_study(add_researcher("ann")))
    expect book(kim + 1, study, day: 1).status() == 404
    expect book(kim, study + 1, day: 1).status() == 404
    expect book(kim, study, day: 1).status() == 201
    expect book(kim, study, day: 2).text_at("code") == "already_in_study"
  })
}

test "only a manager can look up whose a code is" {
  with_server(() => {
    (ann, kim, lee) = (add_researcher("ann"), sign_up("kim"), sign_up("lee"))
    (first, second) = (add_study(ann), add_study(ann))
    _ = (book(kim, first, day: 1), book(kim, second, day: 2))
    code = book(lee, first, day: 1).text_at("code")

    expect manager().get("/sessions?volunteer_id={kim}").int_at("items.size") == 2
    expect manager().get("/sessions?study_id={second}").int_at("items.size") == 1
    expect manager().get("/sessions?code={code}").int_at("items.0.volunteer_id") == lee
    expect ann.get("/sessions?code={code}").status() == 403
  })
}

test "listing the sessions of an id that isn't in the register gets 404" {
  with_server(() => {
    expect ["v1", "v2", "v3"].map(name => sign_up(name)) == [1, 2, 3]
    booking = book(2, add_study(add_researcher("ann")), day: 1).int_at("id")
    expect merge(1, 2).status() == 200

    for query in ["volunteer_id=2", "volunteer_id=2&study_id=1", "volunteer_id=99"] {
      expect manager().get("/sessions?{query}").status() == 404
    }

    expect ids_in(manager().get("/sessions?volunteer_id=1"), "items") == [booking]
    for query in ["volunteer_id=3", "study_id=99", "code=NONE", "volunteer_id=1&study_id=99"] {
      expect manager().get("/sessions?{query}").json_at("items") == "[]"
    }

    expect unmerge(1, 2).status() == 200
    expect ids_in(manager().get("/sessions?volunteer_id=2"), "items") == [booking]
    expect erase(2).status() == 200
    expect manager().get("/sessions?volunteer_id=2").status() == 404
  })
}

test "when three are booked at once for two places, each order gets one" {
  with_server(() => {
    study = add_study(add_researcher("ann"), places: 1)
    people = ["kim", "lee", "max"].map(name => sign_up(name))
    replies = all_at_once(3, i => book(people[i], study, day: 1))
    expect replies.map(reply => reply.status()).sorted() == [201, 201, 409]
    booked = replies.filter(reply => reply.status() == 201)
    expect booked.map(reply => reply.text_at("task_order")).sorted() == ["AB", "BA"]
  })
}

test "canceling a booking reopens its place" {
  with_server(() => {
    study = add_study(add_researcher("ann"), places: 1)
    ids = ["kim", "lee"].map(name => book(sign_up(name), study, day: 1).int_at("id"))
    expect add_researcher("bo").delete("/sessions/{ids[1]}").status() == 403
    expect manager().delete("/sessions/{ids[1]}").status() == 204
    expect manager().delete("/sessions/{ids[1]}").status() == 404
    expect book(sign_up("max"), study, day: 1).text_at("task_order") == "BA"
  })
}

test "attendance is recorded once, after the fact, and can't be canceled" {
  with_server(() => {
    id = book(sign_up("kim"), add_study(add_researcher("ann")), day: 90).int_at("id")
    body = `{"started_at":"2027-01-02T00:00:00Z"}`
    expect add_researcher("bo").post("/sessions/{id}/attendance", body).status() == 403
    expect attend(id, day: 90).text_at("code") == "in_the_future"
    expect attend(id, day: 2).status() == 200
    expect attend(id, day: 1).text_at("code") == "already_attended"
    expect manager().delete("/sessions/{id}").text_at("code") == "already_attended"
    expect manager().get("/sessions").text_at("items.0.starts_at").starts_with("2027-01-02T")
  })
}

test "when a booking is canceled just as its attendance is recorded, only one of the two happens" {
  with_server(() => {
    (ann, kim) = (add_researcher("ann"), sign_up("kim"))
    study = add_study(ann)
    id = book(kim, study, day: 1).int_at("id")

    results =
      at_once(() => attend(id, day: 1).status(), () => manager().delete("/sessions/{id}").status())
    if results[0] == 200 {
      expect results[1] == 409 and statuses(ann, study) == ["attended"]
    } else {
      expect results == [404, 204] and statuses(ann, study) == []
    }
  })
}

// ## Correcting an attendance

test "changing or taking back an attendance changes which session was the first viewing" {
  with_server(() => {
    ann = lab_after_a_merge()
    expect outcome(redate(in_recall, day: 10)) == ([in_recall], [in_names], [])
    expect open_places(ann, recall) == [1, 1] and open_places(ann, names) == [0, 1]

    expect outcome(take_back(in_names)) == ([], [in_recall], [])
    expect statuses(ann, names) == ["booked"] and open_places(ann, names) == [0, 1]
    expect manager().get("/sessions?study_id={names}").text_at("items.0.starts_at")
      == "2027-01-09T00:00:00.000Z"
    expect refusal_in(take_back(in_names)) == (409, "not_attended")
  })
}

test "a clash between bookings refuses no correction, and is listed as at risk" {
  with_server(() => {
    _ = lab_after_a_merge()
    expect outcome(take_back(in_names)) == ([], [], [])
    expect outcome(take_back(in_recall)) == ([], [in_names], [in_names])
  })
}

test "correcting an attendance needs a session that took place, and a time that has come" {
  with_server(() => {
    _ = lab_after_a_merge()
    booking = book(3, scenes, day: 9).int_at("id")
    before = manager().get("/sessions").body

    expect redate(99, day: 1).status() == 404 and take_back(99).status() == 404
    expect refusal_in(redate(booking, day: 1)) == (409, "not_attended")
    expect refusal_in(take_back(booking)) == (409, "not_attended")
    expect refusal_in(redate(in_recall, day: 61)) == (400, "in_the_future")
    expect manager().get("/sessions").body == before
  })
}

test "a booking gets not_attended even for a time that hasn't come" {
  with_server(() => {
    _ = new_lab()
    booking = book(1, recall, day: 9).int_at("id")
    expect refusal_in(redate(booking, day: 61)) == (409, "not_attended")
  })
}
