// Scenes in which the manager puts the record right.
import keys
import server/scenarios { TestClient }
import ./helpers {
  add_researcher, add_set, add_study, book, excluded_by, manager, merge, open_places, outcome,
  redate, refusal_in, sign_up, statuses, take_back, take_part, with_server,
}

with scenarios
with Keys, keys.KeyChecks = helpers.test_keys()

const faces = 1
const houses = 2
const recall = 1
const names = 2
const scenes = 3

// Recall and Names need Faces unfamiliar, and Scenes needs Houses. Each has one place in AB and one
// in BA. Volunteers 1 to 4 have signed up. Returns the researcher.
fn new_lab() -> TestClient {
  ann = add_researcher("ann")
  expect ["Faces", "Houses"].map(name => add_set(name)) == [faces, houses]
  expect [faces, faces, houses].map(set => add_study(ann, unfamiliar: [set], places: 1))
    == [recall, names, scenes]
  expect ["kim", "kit", "lee", "max"].map(name => sign_up(name)) == [1, 2, 3, 4]
  ann
}

const in_recall = 1
const in_names = 2

// Volunteer 1 attends Recall on day 2, and volunteer 2 attends Names on day 9 and is merged into 1.
fn lab_after_a_merge() -> TestClient {
  ann = new_lab()
  expect (take_part(1, recall, day: 2), take_part(2, names, day: 9)) == (in_recall, in_names)
  expect excluded_by(merge(1, 2)) == [in_names]
  ann
}

test "changing or taking back an attendance changes which session was the first exposure" {
  with_server(() => {
    ann = lab_after_a_merge()
    expect outcome(redate(in_recall, day: 10)) == ([in_recall], [in_names], [])
    expect open_places(ann, recall) == [1, 1] and open_places(ann, names) == [0, 1]

    expect outcome(take_back(in_names)) == ([], [in_recall], [])
    expect statuses(ann, names) == ["booked"] and open_places(ann, names) == [0, 1]
    expect manager().get("/sessions?study_id={names}").text_at("items.0.starts_at")
      == "2027-01-09T00:00:00.000Z"
    expect refusal_in(take_back(in_names)) == (409, "not_attended")
  })
}

test "a clash between bookings refuses no correction, and is listed as at risk" {
  with_server(() => {
    _ = lab_after_a_merge()
    expect outcome(take_back(in_names)) == ([], [], [])
    expect outcome(take_back(in_recall)) == ([], [in_names], [in_names])
  })
}

test "correcting an attendance needs a session that took place, and a time that has come" {
  with_server(() => {
    _ = lab_after_a_merge()
    booking = book(3, scenes, day: 9).int_at("id")
    before = manager().get("/sessions").body

    expect redate(99, day: 1).status() == 404 and take_back(99).status() == 404
    expect refusal_in(redate(booking, day: 1)) == (409, "not_attended")
    expect refusal_in(take_back(booking)) == (409, "not_attended")
    expect refusal_in(redate(in_recall, day: 61)) == (400, "in_the_future")
    expect manager().get("/sessions").body == before
  })
}
