// Scenes in which a study's list says why a session was excluded.
import json { Json }
import keys
import server/scenarios { TestClient }
import ./helpers {
  add_researcher, add_set, add_study, at_once, attend, book, erase, expose, manager, merge, redate,
  remove_exposure, statuses, take_back, unmerge, with_server,
}
import ./sample_lab { faces, houses, names, new_lab, recall, scenes }

with scenarios
with Keys, keys.KeyChecks = helpers.test_keys()

const mixed = 4
const rating = 5

// Adds Mixed, which needs both sets unfamiliar, and Rating, which only shows Faces.
fn lab_with_five_studies() -> TestClient {
  ann = new_lab()
  expect add_study(ann, unfamiliar: [houses, faces]) == mixed
  expect add_study(ann, also_shows: [faces]) == rating
  ann
}

data Booked is Json { id: Int, study_id: Int, code: Text }

fn booked(volunteer: Int, study: Int, day: Int) -> Booked {
  json.decode<Booked>(book(volunteer, study, day).body)
}

fn attended(volunteer: Int, study: Int, day: Int) -> Booked {
  session = booked(volunteer, study, day)
  expect attend(session.id, day).status() == 200
  session
}

// The JSON of the session's reason, in the list that the reader gets.
fn reason(reader: TestClient, session: Booked) -> Text {
  page = reader.get("/studies/{session.study_id}/sessions")
  codes = List.filled_by(page.int_at("items.size"), i => page.text_at("items.{i}.code"))
  page.json_at("items.{codes.find(session.code) else panic("it's listed")}.reason")
}

fn saw(set: Int, source: Booked? = none) -> Text {
  json.object().put("picture_set_id", set).opt_text("code", source?.code).finish()
}

test "a merge gives the later session a reason that points to the earlier one, until it's undone" {
  with_server(() => {
    ann = lab_with_five_studies()
    (earlier, later) = (attended(1, recall, day: 2), attended(2, recall, day: 9))
    expect reason(ann, earlier) == "null" and reason(ann, later) == "null"

    expect merge(1, 2).status() == 200
    expect reason(ann, earlier) == "null" and reason(ann, later) == saw(faces, earlier)
    expect manager().get("/studies/{recall}/sessions").body
      == ann.get("/studies/{recall}/sessions").body

    expect unmerge(1, 2).status() == 200
    expect reason(ann, earlier) == "null" and reason(ann, later) == "null"
  })
}

test "an excluded booking has a reason, until its exposure is removed" {
  with_server(() => {
    ann = lab_with_five_studies()
    booking = booked(1, recall, day: 9)
    seen = expose(1, faces, day: 2).int_at("id")
    expect reason(ann, booking) == `{"picture_set_id":1,"code":null}`

    expect remove_exposure(1, seen).status() == 200
    expect statuses(ann, recall) == ["booked"] and reason(ann, booking) == "null"
  })
}

test "a reason has the lowest set that had been seen, and not the one that was seen first" {
  with_server(() => {
    ann = lab_with_five_studies()
    (earlier, later) = (attended(1, scenes, day: 2), attended(2, mixed, day: 16))
    expect merge(1, 2).status() == 200
    expect reason(ann, later) == saw(houses, earlier)

    expect expose(1, faces, day: 9).status() == 201
    expect reason(ann, later) == saw(faces)
  })
}

test "a reason passes over a lower set that didn't spoil the session" {
  with_server(() => {
    ann = lab_with_five_studies()
    session = attended(1, mixed, day: 9)
    lenient =
      attended(1, add_study(ann, unfamiliar: [add_set("Cars")], also_shows: [faces]), day: 20)
    expect expose(1, houses, day: 1).status() == 201 and expose(1, 3, day: 1).status() == 201

    // Each of these falls short of showing Faces before `session`, in one way.
    _ = (expose(1, faces, day: 9), expose(2, faces, day: 1))
    _ = (attended(1, rating, day: 9), booked(1, add_study(ann, also_shows: [faces]), day: 1))

    expect reason(ann, session) == saw(houses)
    expect reason(ann, lenient) == saw(3)
  })
}

test "a reason follows a change of time, while its session stays excluded" {
  with_server(() => {
    ann = lab_with_five_studies()
    (in_recall, in_names) = (attended(1, recall, day: 2), attended(2, names, day: 9))
    in_mixed = attended(3, mixed, day: 16)
    expect merge(1, 2).status() == 200 and merge(1, 3).status() == 200
    for session in [in_names, in_mixed] { expect reason(ann, session) == saw(faces, in_recall) }

    expect redate(in_recall.id, day: 10).status() == 200
    expect reason(ann, in_names) == "null"
    for session in [in_recall, in_mixed] { expect reason(ann, session) == saw(faces, in_names) }
  })
}

test "of two sessions at one moment, a reason points to the one that was booked first" {
  with_server(() => {
    ann = lab_with_five_studies()
    (in_rating, in_recall) = (booked(2, rating, day: 2), booked(1, recall, day: 2))
    for session in [in_recall, in_rating] { expect attend(session.id, day: 2).status() == 200 }
    in_names = booked(3, names, day: 9)
    expect merge(1, 2).status() == 200 and merge(1, 3).status() == 200

    for session in [in_recall, in_names] { expect reason(ann, session) == saw(faces, in_rating) }
    expect reason(ann, in_rating) == "null"
  })
}

test "a reason points to an attended session even if it's excluded, and an exposure came first" {
  with_server(() => {
    ann = lab_with_five_studies()
    (in_recall, in_names) = (attended(1, recall, day: 2), booked(2, names, day: 9))
    expect merge(1, 2).status() == 200 and expose(1, faces, day: 1).status() == 201
    expect reason(ann, in_recall) == saw(faces) and reason(ann, in_names) == saw(faces, in_recall)

    expect take_back(in_recall.id).status() == 200
    for session in [in_recall, in_names] {
      expect statuses(ann, session.study_id) == ["excluded"] and reason(ann, session) == saw(faces)
    }
  })
}

test "only a manager gets a reason's code if that's in someone else's study" {
  with_server(() => {
    (ann, bo) = (lab_with_five_studies(), add_researcher("bo"))
    (in_recall, in_rating) = (attended(1, recall, day: 9), attended(2, rating, day: 5))
    bos = attended(3, add_study(bo, also_shows: [faces]), day: 2)
    expect merge(1, 3).status() == 200
    expect reason(ann, in_recall) == saw(faces) and reason(manager(), in_recall) == saw(faces, bos)

    // Ann's own session doesn't stand in for Bo's, since it isn't the earliest.
    expect merge(1, 2).status() == 200
    expect reason(ann, in_recall) == saw(faces) and reason(manager(), in_recall) == saw(faces, bos)

    expect redate(bos.id, day: 6).status() == 200
    for reader in [ann, manager()] { expect reason(reader, in_recall) == saw(faces, in_rating) }
  })
}

test "an erasure leaves no reason to link the codes that it withdraws" {
  with_server(() => {
    ann = lab_with_five_studies()
    (earlier, later) = (attended(1, recall, day: 2), attended(2, names, day: 9))
    expect merge(1, 2).status() == 200 and reason(ann, later) == saw(faces, earlier)

    expect erase(1).status() == 200 and statuses(ann, names) == ["withdrawn"]
    for reader in [ann, manager()] { expect reason(reader, later) == "null" }
  })
}

test "a list that races a correction has the reason from before it, or from after it" {
  with_server(() => {
    ann = lab_with_five_studies()
    (in_scenes, in_mixed) = (attended(1, scenes, day: 2), attended(2, mixed, day: 16))
    in_recall = attended(3, recall, day: 9)
    expect merge(1, 2).status() == 200 and merge(1, 3).status() == 200

    results = at_once(() => reason(ann, in_mixed), () => "{unmerge(1, 3).status()}")
    expect [saw(faces, in_recall), saw(houses, in_scenes)].has(results[0]) and results[1] == "200"
    expect reason(ann, in_mixed) == saw(houses, in_scenes)
  })
}
