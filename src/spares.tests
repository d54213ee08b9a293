import keys
import server/scenarios { TestClient }
import ./helpers {
  add_researcher, add_set, add_study, attend, book, erase, excluded_by, expose, manager,
  open_places, run_sql, sign_up, spare_ids, start_of, statuses, with_server,
}

with scenarios
with Keys, keys.KeyChecks = helpers.test_keys()

fn waiting(id: Int, attended: Bool) -> Spare {
  Spare { id, attended, place: Place { study_id: 1, task_order: "AB" } }
}

test "places go to attended spares first, and then to the one booked first" {
  open = each(0..=5)
  line = [waiting(4, true), waiting(3, false), waiting(2, true), waiting(1, false)]
  expect first_in_line(line, open).map(spare => spare.id) == [2, 4, 1, 3].first_items(open)
}

// Study 1 needs set 1 unfamiliar, and is full: volunteer and session 1 are in AB, and 2 in BA. Then
// volunteers and sessions 3 and 4 are spare bookings in AB. Returns the study's researcher.
fn fill_a_study_and_add_two_spares() -> TestClient {
  ann = add_researcher("ann")
  study = add_study(ann, unfamiliar: [add_set("Faces")], places: 1)
  for name in ["kim", "lee"] { expect book(sign_up(name), study, day: 9).status() == 201 }
  for name in ["max", "noor"] {
    run_sql([
      """
        insert into session (volunteer_id, study_id, task_order, code, starts_at, spare)
        values ({sign_up(name)}, {study}, 'AB', {name}, {start_of(9)}, true)
        """,
    ])
  }

  ann
}

type Loss = cancellation | exclusion | erasure

// Session `id` is volunteer `id`'s only one.
fn lose(id: Int, how: Loss) {
  match how {
    :cancellation => { expect manager().delete("/sessions/{id}").status() == 204 }
    :exclusion => { expect excluded_by(expose(id, set: 1, day: 2)) == [id] }
    :erasure => {
      expect erase(id).int_at("reopened.size") == if id <= 2 { 1 } else { 0 }
    }
  }
}

test "however a place reopens, it goes to the first spare of its own task order" {
  how = each(Loss.all)
  with_server(() => {
    ann = fill_a_study_and_add_two_spares()
    expect statuses(ann, 1) == ["booked", "booked", "spare", "spare"]
    expect open_places(ann, 1) == [0, 0]

    lose(2, how)
    expect open_places(ann, 1) == [0, 1] and spare_ids() == [3, 4]
    lose(1, how)
    expect open_places(ann, 1) == [0, 1] and spare_ids() == [4]
  })
}

test "a spare has no place to reopen" {
  how = each(Loss.all)
  with_server(() => {
    ann = fill_a_study_and_add_two_spares()
    lose(3, how)
    expect open_places(ann, 1) == [0, 0] and spare_ids() == [4]
  })
}

test "a spare that's attended pushes nobody out, but goes ahead of the spare bookings" {
  with_server(() => {
    ann = fill_a_study_and_add_two_spares()
    expect attend(4, day: 9).status() == 200
    expect statuses(ann, 1) == ["booked", "booked", "spare", "spare"]

    lose(1, :cancellation)
    expect statuses(ann, 1) == ["attended", "booked", "spare"] and spare_ids() == [3]
  })
}

test "a new booking is refused for a spare booking, as for one that counts" {
  with_server(() => {
    other = add_study(fill_a_study_and_add_two_spares(), unfamiliar: [1])
    expect book(3, study: 1, day: 16).text_at("code") == "already_in_study"
    expect book(3, other, day: 16).text_at("code") == "already_exposed"
    expect book(3, other, day: 2).text_at("code") == "would_spoil"
  })
}
