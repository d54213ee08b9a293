import keys
import server/scenarios
import server/test_db
import ./helpers {
  add_researcher, add_set, add_study, at_once, attend, book, erase, excluded_by, expose, ids_in,
  manager, merge, open_places, sign_up, statuses, take_part, with_key, with_server,
}
import ./sample_lab

with scenarios
with Keys, keys.KeyChecks = helpers.test_keys()

test "pictures that were seen in a session that couldn't be entered spoil a later one" {
  with_server(() => {
    (ann, kim, faces, houses) =
      (add_researcher("ann"), sign_up("kim"), add_set("Faces"), add_set("Houses"))
    _ = take_part(kim, add_study(ann, unfamiliar: [faces]), day: 1)
    by_mistake = add_study(ann, unfamiliar: [faces], also_shows: [houses])
    expect book(kim, by_mistake, day: 2).text_at("code") == "already_exposed"
    scenes = add_study(ann, unfamiliar: [houses])
    _ = take_part(kim, scenes, day: 3)

    expect expose(kim, houses, day: 2).status() == 201
    expect statuses(ann, scenes) == ["excluded"]
  })
}

test "an exposure spoils the sessions that start after it, and is listed in the order entered" {
  with_server(() => {
    (ann, kim, faces, houses) =
      (add_researcher("ann"), sign_up("kim"), add_set("Faces"), add_set("Houses"))
    recall = add_study(ann, unfamiliar: [faces], places: 1)
    in_recall = take_part(kim, recall, day: 9)
    in_scenes = book(kim, add_study(ann, unfamiliar: [houses], places: 1), day: 16).int_at("id")

    expect expose(kim, faces, day: 9).body == `{"id":1,"excluded":[]}`
    expect excluded_by(expose(kim, faces, day: 2)) == [in_recall]
    expect open_places(ann, recall) == [1, 1] and statuses(ann, recall) == ["excluded"]
    expect excluded_by(expose(kim, houses, day: 2)) == [in_scenes]

    listed = [
      `{"id":1,"picture_set_id":1,"seen_at":"2027-01-09T00:00:00.000Z"}`,
      `{"id":2,"picture_set_id":1,"seen_at":"2027-01-02T00:00:00.000Z"}`,
      `{"id":3,"picture_set_id":2,"seen_at":"2027-01-02T00:00:00.000Z"}`,
    ]
    expect manager().get("/volunteers/{kim}").json_at("exposures") == "[{listed.join(",")}]"
  })
}

test "an exposure refuses a booking, follows a merge and goes in an erasure" {
  with_server(() => {
    (ann, kim, kimmy, faces) =
      (add_researcher("ann"), sign_up("kim"), sign_up("kimmy"), add_set("Faces"))
    in_recall = take_part(kim, add_study(ann, unfamiliar: [faces], places: 1), day: 9)
    seen = expose(kimmy, faces, day: 2).int_at("id")
    refusal = book(kimmy, add_study(ann, unfamiliar: [faces], places: 1), day: 9)
    expect refusal.status() == 409 and refusal.text_at("code") == "already_exposed"

    merged = merge(kim, kimmy)
    expect excluded_by(merged) == [in_recall] and ids_in(merged, "at_risk") == []
    expect ids_in(manager().get("/volunteers/{kim}"), "exposures") == [seen]
    expect expose(kimmy, faces, day: 2).status() == 404

    expect erase(kim).status() == 200
    expect test_db.rows("select * from exposure").is_empty()
  })
}

test "a session that took place late is spoiled by an exposure that overtook it" {
  with_server(() => {
    (kim, faces) = (sign_up("kim"), add_set("Faces"))
    id = book(kim, add_study(add_researcher("ann"), unfamiliar: [faces]), day: 1).int_at("id")
    expect excluded_by(expose(kim, faces, day: 2)) == []
    expect excluded_by(attend(id, day: 3)) == [id]
  })
}

test "an exposure needs a manager, a volunteer, a known set and a time that has come" {
  with_server(() => {
    (kim, faces) = (sign_up("kim"), add_set("Faces"))
    expect expose(kim, faces, day: 1, client: add_researcher("ann")).status() == 403
    expect expose(kim + 1, faces, day: 1).status() == 404
    for (set, day, code) in [(faces + 1, 1, "unknown_picture_set"), (faces, 61, "in_the_future")] {
      refusal = expose(kim, set, day)
      expect refusal.status() == 400 and refusal.text_at("code") == code
    }

    expect manager().get("/volunteers/{kim}").json_at("exposures") == "[]"
  })
}

test "an exposure is removed once, and only under its own volunteer" {
  with_server(() => {
    _ = sample_lab.new_lab()
    seen = expose(1, sample_lab.faces, day: 2).int_at("id")
    for (volunteer, exposure) in [(2, seen), (99, seen), (1, 99)] {
      expect helpers.remove_exposure(volunteer, exposure).status() == 404
    }

    expect ids_in(manager().get("/volunteers/1"), "exposures") == [seen]
    expect [1, 2].map(_ => helpers.remove_exposure(1, seen).status()) == [200, 404]
    expect ids_in(manager().get("/volunteers/1"), "exposures") == []
  })
}

test "a retried exposure is recorded once, and isn't answered again after an erasure" {
  with_server(() => {
    (kim, faces) = (sign_up("kim"), add_set("Faces"))
    client = with_key("expose-kim")
    first = expose(kim, faces, day: 1, client: client)
    expect expose(kim, faces, day: 1, client: client).body == first.body
    expect manager().get("/volunteers/{kim}").int_at("exposures.size") == 1

    _ = erase(kim)
    expect expose(kim, faces, day: 1, client: client).status() == 409
  })
}

test "a booking that races an exposure never counts" {
  with_server(() => {
    (ann, kim, faces) = (add_researcher("ann"), sign_up("kim"), add_set("Faces"))
    study = add_study(ann, unfamiliar: [faces])

    replies = at_once(() => expose(kim, faces, day: 1), () => book(kim, study, day: 2))
    expect replies[1].status() == if excluded_by(replies[0]).is_empty() { 409 } else { 201 }
    expect open_places(ann, study) == [2, 2]
  })
}

test "an exposure that races a merge is either refused, or follows it" {
  with_server(() => {
    (ann, kim, kimmy, faces) =
      (add_researcher("ann"), sign_up("kim"), sign_up("kimmy"), add_set("Faces"))
    session = take_part(kim, add_study(ann, unfamiliar: [faces]), day: 2)

    replies = at_once(() => merge(kim, kimmy), () => expose(kimmy, faces, day: 1))
    kept = ids_in(manager().get("/volunteers/{kim}"), "exposures")
    if replies[1].status() == 201 {
      expect kept == [replies[1].int_at("id")] and excluded_by(replies[0]) == [session]
    } else {
      expect replies[1].status() == 404 and kept == [] and excluded_by(replies[0]) == []
    }
  })
}

test "an exposure that races an erasure isn't kept" {
  with_server(() => {
    (kim, faces) = (sign_up("kim"), add_set("Faces"))
    results = at_once(() => erase(kim).status(), () => expose(kim, faces, day: 1).status())
    expect results == [200, 201] or results == [200, 404]
    expect test_db.rows("select * from exposure").is_empty()
  })
}
