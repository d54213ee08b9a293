// Scenes in which a study's list says why a session was excluded.
import json { Json }
import keys
import server/scenarios { Reply, TestClient }
import ./helpers {
  add_researcher, add_set, add_study, attend, book, expose, manager, merge, remove_exposure,
  sign_up, statuses, take_part, with_server,
}

with scenarios
with Keys, keys.KeyChecks = helpers.test_keys()

const faces = 1
const houses = 2
const recall = 1
const names = 2
const scenes = 3
const mixed = 4
const rating = 5

// Recall and Names need Faces unfamiliar, Scenes needs Houses, and Mixed needs both. Rating only
// shows Faces. Volunteers 1 to 3 have signed up. Returns the researcher.
fn new_lab() -> TestClient {
  ann = add_researcher("ann")
  expect ["Faces", "Houses"].map(name => add_set(name)) == [faces, houses]
  expect [faces, faces, houses].map(set => add_study(ann, unfamiliar: [set]))
    == [recall, names, scenes]
  expect add_study(ann, unfamiliar: [houses, faces]) == mixed
  expect add_study(ann, also_shows: [faces]) == rating
  expect ["kim", "kit", "lee"].map(name => sign_up(name)) == [1, 2, 3]
  ann
}

data Booked is Json { id: Int, study_id: Int, code: Text }

fn booked(volunteer: Int, study: Int, day: Int) -> Booked {
  json.decode<Booked>(book(volunteer, study, day).body)
}

fn attended(volunteer: Int, study: Int, day: Int) -> Booked {
  session = booked(volunteer, study, day)
  expect attend(session.id, day).status() == 200
  session
}

// The JSON of the session's reason, in the list that the reader gets.
fn reason(reader: TestClient, session: Booked) -> Text {
  page = reader.get("/studies/{session.study_id}/sessions")
  codes = List.filled_by(page.int_at("items.size"), i => page.text_at("items.{i}.code"))
  page.json_at("items.{codes.find(session.code) else panic("it's listed")}.reason")
}

fn saw(set: Int) -> Text { json.object().put("picture_set_id", set).finish() }

test "an excluded booking has a reason, until its exposure is removed" {
  with_server(() => {
    ann = new_lab()
    booking = booked(1, recall, day: 9)
    seen = expose(1, faces, day: 2).int_at("id")
    expect reason(ann, booking) == saw(faces)

    expect remove_exposure(1, seen).status() == 200
    expect statuses(ann, recall) == ["booked"] and reason(ann, booking) == "null"
  })
}

test "a reason has the lowest set that had been seen, and not the one that was seen first" {
  with_server(() => {
    ann = new_lab()
    (_, later) = (attended(1, scenes, day: 2), attended(2, mixed, day: 16))
    expect merge(1, 2).status() == 200
    expect reason(ann, later) == saw(houses)

    expect expose(1, faces, day: 9).status() == 201
    expect reason(ann, later) == saw(faces)
  })
}

test "a reason passes over a lower set that didn't spoil the session" {
  with_server(() => {
    ann = new_lab()
    session = attended(1, mixed, day: 9)
    lenient =
      attended(1, add_study(ann, unfamiliar: [add_set("Cars")], also_shows: [faces]), day: 20)
    expect expose(1, houses, day: 1).status() == 201 and expose(1, 3, day: 1).status() == 201

    // Each of these falls short of showing Faces before `session`, in one way.
    _ = (expose(1, faces, day: 9), expose(2, faces, day: 1))
    _ = (attended(1, rating, day: 9), booked(1, add_study(ann, also_shows: [faces]), day: 1))

    expect reason(ann, session) == saw(houses)
    expect reason(ann, lenient) == saw(3)
  })
}
