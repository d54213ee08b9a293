// A manager books volunteers into studies, and records whether they came.
import codec
import error
import json { Json }
import sql { Row }
import server/db { Page, Tx }
import server/http { Created }
import server/row
import server/row_ids { Id }
import server/verbs { Verbs }
import ./access { Login, Manager, Sessions }
import ./fields { Paging, Time }
import ./history { Outcome, Recheck }
import ./places { Place }
import ./spares
import ./studies { Study }
import ./volunteers

pub fn add_routes(edit router: http.Router<Login>) {
  claim before http.Router.adds(_, route, _) { route.entry is :staff }

  router.change("POST /sessions", book_session)
  router.query("GET /sessions", list_sessions)
  router.change("POST /sessions/:id/attendance", record_attendance)
  router.change("PUT /sessions/:id/attendance", change_attendance)
  router.change("DELETE /sessions/:id/attendance", take_back_attendance)
  router.change("DELETE /sessions/:id", cancel_booking)
}

// This ties a code to a person, so it's only for managers.
pub data Session is Json, Row {
  id: Id<Sessions>,
  volunteer_id: Int,
  study_id: Int,
  task_order: Text,
  code: Text,
  starts_at: Moment,
  attended: Bool,
  excluded: Bool,
  spare: Bool,
}

pub fn Session.place(self) -> Place { Place { study_id: @study_id, task_order: @task_order } }

// A code is 80 random bits, so it says nothing about its volunteer or their other codes.
fn new_code() -> Text { codec.base32(Random.bytes(10)) }

data Booking is Json { volunteer_id: Int, study_id: Int, starts_at: Time }

fn book_session(manager: Manager, edit tx: Tx, booking: Booking) -> Created<Session> {
  // It's only taken if, once it's saved, it clashes with nothing of its volunteer's.
  claim if succeeds {
    any Tx.execute_one<Session>(_, _) returned saved {
      saved is some(session)
        and last history.find_clash(_, _, booking.volunteer_id, session.id.value) returned none
    }
  }

  claim before Tx.execute_one<Session>(_, _) { history.find_clash never called }

  Booking { volunteer_id, study_id, starts_at } = booking
  sessions = access.sessions(manager)
  volunteers.check_exists(manager, edit tx, volunteer_id)
  study = error.found(tx.find<Study>(access.studies(manager), study_id))

  earlier = tx.one<Int>("""
    select id from {sessions}
    where volunteer_id = {volunteer_id} and study_id = {study_id} and (attended or not excluded)
    limit 1
    """)
  if earlier is not none {
    fail error.conflict("The volunteer is in that study already.", code: "already_in_study")
  }

  needs = places.count(edit tx, study, access.tallies(manager))
  need = places.neediest(needs) else fail error.conflict("The study is full.", code: "study_full")
  session = row.required(tx.execute_one<Session>("""
    insert into {sessions} (volunteer_id, study_id, task_order, code, starts_at)
    values ({volunteer_id}, {study_id}, {need.task_order}, {new_code()}, {starts_at})
    returning *
    """))

  // Failing takes the booking back.
  match history.find_clash(manager, edit tx, volunteer_id, session.id.value) {
    none => Created(session)
    some(:already_exposed) => fail error.conflict(
      "An earlier session or exposure shows its test pictures.",
      code: "already_exposed",
    )
    some(:would_spoil) =>
      fail error.conflict("It would show a later booking's test pictures.", code: "would_spoil")
  }
}

data Filter is http.Query { volunteer_id: Int? = none, study_id: Int? = none, code: Text? = none }

fn list_sessions(manager: Manager, edit tx: Tx, filter: Filter, paging: Paging) -> Page<Session> {
  var rows = access.sessions(manager).read_only()
  if filter.volunteer_id is some(id) {
    volunteers.check_exists(manager, edit tx, id)
    rows = rows.where("volunteer_id = {id}")
  }

  if filter.study_id is some(id) { rows = rows.where("study_id = {id}") }
  if filter.code is some(code) { rows = rows.where("code = {code}") }
  tx.page<Session>(rows, "id", paging.page())
}

// A session is a booking until its attendance is recorded, and again if that's taken back.
type Stage = booking | attended

// Fails with 404 if there's no such session, and with 409 if it's at the other stage.
fn find_session(manager: Manager, edit tx: Tx, id: Int, stage: Stage) -> Session {
  claim if succeeds { result.attended == (stage is :attended) }

  session = error.found(tx.find<Session>(access.sessions(manager), id))
  match (stage, session.attended) {
    (:booking, false) | (:attended, true) => session
    (:booking, true) =>
      fail error.conflict("That session has taken place.", code: "already_attended")
    (:attended, false) =>
      fail error.conflict("That session is only a booking.", code: "not_attended")
  }
}

// The session was found at this stage, and its volunteer has been rechecked. A change to an
// attended session is a correction, which also warns of the bookings at risk.
spec fn has_rechecked_its_volunteer(id: Int, stage: Stage) -> Bool {
  any find_session(_, _, found, found_at) returned session {
    found == id and found_at == stage and match stage {
      :booking => history.recheck(_, _, [session.volunteer_id]) returned _
      :attended => history.recheck_and_warn(_, _, [session.volunteer_id]) returned _
    }
  }
}

// When the session really started, which needn't be when it was booked for.
data Attendance is Json { started_at: Time }

fn record_attendance(manager: Manager, edit tx: Tx, id: Int, attendance: Attendance) -> Recheck {
  claim if succeeds { has_rechecked_its_volunteer(id, :booking) }
  claim before Tx.must_change(_, _) { history.recheck never called }

  booking = find_session(manager, edit tx, id, :booking)
  fields.check_has_come(attendance.started_at)
  tx.must_change("""
    update {access.sessions(manager)} set attended = true, starts_at = {attendance.started_at}
    where id = {id}
    """)
  history.recheck(manager, edit tx, [booking.volunteer_id])
}

fn change_attendance(manager: Manager, edit tx: Tx, id: Int, attendance: Attendance) -> Outcome {
  claim if succeeds { has_rechecked_its_volunteer(id, :attended) }
  claim before Tx.must_change(_, _) { history.recheck never called }

  session = find_session(manager, edit tx, id, :attended)
  fields.check_has_come(attendance.started_at)
  tx.must_change(
    "update {access.sessions(manager)} set starts_at = {attendance.started_at} where id = {id}"
  )
  history.recheck_and_warn(manager, edit tx, [session.volunteer_id])
}

// The session is then a booking for the time that was recorded.
fn take_back_attendance(manager: Manager, edit tx: Tx, id: Int) -> Outcome {
  claim if succeeds { has_rechecked_its_volunteer(id, :attended) }
  claim before Tx.must_change(_, _) { history.recheck never called }

  session = find_session(manager, edit tx, id, :attended)
  tx.must_change("update {access.sessions(manager)} set attended = false where id = {id}")
  history.recheck_and_warn(manager, edit tx, [session.volunteer_id])
}

fn cancel_booking(manager: Manager, edit tx: Tx, id: Int) {
  booking = find_session(manager, edit tx, id, :booking)
  tx.delete(access.sessions(manager), booking)
  spares.fill(manager, edit tx, [booking.place()])
}
