// Which names and times a request may give.
import json
import keys
import server/scenarios { Reply }
import server/test_db
import ./helpers {
  add_researcher, add_set, add_sign_up, add_study, attend, attend_at, book, book_at, excluded_by,
  expose_at, manager, open_places, redate, redate_at, remove_exposure, run_sql, sign_up, study_json,
  take_back, take_part, try_add_set, with_server,
}

with scenarios
with Keys, keys.KeyChecks = helpers.test_keys()

test "a name has up to 100 characters, however many bytes they take" {
  (length, status) = each((100, 201), (101, 400))
  with_server(() => {
    name = "\u{e9}".repeat(length)
    account = json.object().put("name", name).put("role", "researcher").finish()
    for reply in [
      add_sign_up(name, "kim@uni.example"),
      try_add_set(name),
      manager().post("/accounts", account),
      add_researcher("ann").post("/studies", study_json(name: name)),
    ] {
      expect reply.status() == status
    }
  })
}

test "times are shown in UTC, and compared to the microsecond whatever their zones" {
  with_server(() => {
    (kim, faces) = (sign_up("kim"), add_set("Faces"))
    study = add_study(add_researcher("ann"), unfamiliar: [faces], places: 1)
    booked = book_at(kim, study, "2026-11-02T10:00:00+01:00")
    expect booked.text_at("starts_at") == "2026-11-02T09:00:00.000Z"
    expect excluded_by(expose_at(kim, faces, "2026-11-02T04:00:00-05:00")) == []
    expect excluded_by(expose_at(kim, faces, "2026-11-02T08:59:59.999999Z"))
      == [booked.int_at("id")]
  })
}

test "a time is refused if its year in UTC is outside 0000 to 9999" {
  with_server(() => {
    (kim, study, faces) = (sign_up("kim"), add_study(add_researcher("ann")), add_set("Faces"))
    expect book_at(kim, study, "9999-12-31T23:00:00-05:00").status() == 400
    expect open_places(manager(), study) == [2, 2]

    booked = book_at(kim, study, "9999-12-31T18:59:59-05:00")
    expect booked.status() == 201 and booked.text_at("starts_at") == "9999-12-31T23:59:59.000Z"
    expect attend_at(booked.int_at("id"), "0000-01-01T00:00:00+05:00").status() == 400
    expect expose_at(kim, faces, "0000-01-01T00:00:00+05:00").status() == 400
    expect expose_at(kim, faces, "0000-01-01T05:00:00+05:00").status() == 201
  })
}

test "a time outside the calendar that's already recorded can be listed and put right" {
  with_server(() => {
    (ann, kim) = (add_researcher("ann"), sign_up("kim"))
    for _ in 0..2 { expect book(kim, add_study(ann), day: 1).status() == 201 }
    for _ in 0..2 { _ = take_part(kim, add_study(ann), day: 1) }
    early = "0002-12-31 19:00Z BC"
    run_sql([
      "update session set starts_at = '10000-01-01 04:00Z' where not attended",
      "update session set starts_at = {early}::text::timestamptz where attended",
      """
        insert into exposure (volunteer_id, picture_set_id, seen_at)
        values ({kim}, {add_set("Faces")}, {early}::text::timestamptz)
        """,
    ])

    listed = manager().get("/sessions?volunteer_id={kim}")
    expect listed.text_at("items.0.starts_at") == "+010000-01-01T04:00:00.000Z"
    expect listed.text_at("items.2.starts_at") == "-000001-12-31T19:00:00.000Z"
    expect manager().get("/volunteers/{kim}").text_at("exposures.0.seen_at")
      == "-000001-12-31T19:00:00.000Z"

    expect manager().delete("/sessions/1").status() == 204
    expect attend(2, day: 1).status() == 200
    expect redate(3, day: 1).status() == 200 and take_back(4).status() == 200
    expect remove_exposure(kim, 1).status() == 200
  })
}

type Route = book | attend | redate | expose
type Offset = Int where -1440 < it < 1440

// Writes the moment as it's read this many minutes east of UTC.
fn write_local(moment: Moment, offset: Offset) -> Text {
  (sign, minutes) = (if offset < 0 { "-" } else { "+" }, offset.abs())
  zone = "{sign}{(minutes / 60).zero_pad(2)}:{(minutes % 60).zero_pad(2)}"
  "{moment + 1m * offset}".replace("Z", zone)
}

// Session 1 is a booking, and session 2 has taken place.
fn send_time(route: Route, volunteer: Int, time: Str) -> Reply {
  match route {
    :book => book_at(volunteer, study: 1, time: time)
    :attend => attend_at(1, time)
    :redate => redate_at(2, time)
    :expose => expose_at(volunteer, set: 1, time: time)
  }
}

fn saved_times() -> List<List<Text?>> {
  test_db.rows("select starts_at from session union all select seen_at from exposure order by 1")
}

test "in any zone, each route reads a time just inside the calendar, and none just outside" (
  offset: Offset,
) {
  set_time_limit(2m)
  (first, last) = (Moment.from_seconds(-62_167_219_200), Moment.from_seconds(253_402_300_800) - 1us)
  with_server(() => {
    (study, _) = (add_study(add_researcher("ann")), add_set("Faces"))
    _ = (book(sign_up("kim"), study, day: 1), take_part(sign_up("lee"), study, day: 1))
    for route in Route.all {
      (before, volunteer) = (saved_times(), sign_up("{route.name}"))
      for outside in [first - 1us, first - 23h, last + 1us, last + 23h] {
        reply = send_time(route, volunteer, write_local(outside, offset))
        expect reply.status() == 400 and not reply.contains("in_the_future")
      }

      expect saved_times() == before
      latest = send_time(route, sign_up("late-{route.name}"), write_local(last, offset))
      if route is :book {
        expect latest.text_at("starts_at") == "9999-12-31T23:59:59.999999Z"
      } else {
        expect latest.text_at("code") == "in_the_future"
      }

      expect send_time(route, volunteer, write_local(first, offset)).status() is 200 | 201
    }
  })
}
