// Sends the writes that a faulty route might, and checks which of the database's rules stops each.
import keys
import sql
import server/scenarios
import ./helpers {
  add_researcher, add_set, add_study, attend, book, expose, merge, run_sql, sign_up, start_of,
  take_part, with_server,
}

with scenarios
with Keys, keys.KeyChecks = helpers.test_keys()

const spoiling_rule: Str = "session_is_excluded_exactly_if_spoiled"

// Returns the name of the rule or the foreign key that the database says these statements break, or
// none if it commits them.
fn broken_rule(statements: [sql.Statement]) -> Text? {
  run_sql(statements) catch e {
    if e.cause is :foreign_key(name) { return "{name}" }
    return "{e}".strip_prefix("it broke the rule ") else fail e
  }

  none
}

// A duplicate's first merge, which doesn't recheck anything.
fn bare_merge(kept: Int, duplicate: Int) -> List<sql.Statement> {
  [
    "update sign_up set volunteer_id = {kept}, brought_by = {duplicate} where volunteer_id = {duplicate}",
    "update session set volunteer_id = {kept}, brought_by = {duplicate} where volunteer_id = {duplicate}",
    "update exposure set volunteer_id = {kept}, brought_by = {duplicate} where volunteer_id = {duplicate}",
    "insert into former_id values ({duplicate}, {kept})",
    "delete from volunteer where id = {duplicate}",
  ]
}

// Books the volunteer into the first study, for today.
fn add_booking(volunteer: Int, order: Str, code: Str) -> sql.Statement {
  """
    insert into session (volunteer_id, study_id, task_order, code, starts_at)
    values ({volunteer}, 1, {order}, {code}, now())
    """
}

fn add_exposure(volunteer: Int, set: Int, day: Int) -> sql.Statement {
  """
    insert into exposure (volunteer_id, picture_set_id, seen_at)
    values ({volunteer}, {set}, {start_of(day)})
    """
}

fn exclude(session: Int) -> sql.Statement {
  "update session set excluded = true where id = {session}"
}

fn mark_attended(session: Int) -> sql.Statement {
  "update session set attended = true where id = {session}"
}

test "the database refuses to count a spoiled session" {
  with_server(() => {
    study = add_study(add_researcher("ann"), unfamiliar: [add_set("Faces")])
    for index, name in ["kim", "kimmy"] { _ = take_part(sign_up(name), study, day: index + 1) }

    expect broken_rule(bare_merge(1, 2)) == spoiling_rule
    expect broken_rule(bare_merge(2, 1)) == spoiling_rule
    expect broken_rule([add_booking(1, "AB", "AGAIN")]) == spoiling_rule

    expect broken_rule(bare_merge(1, 2) + [exclude(2)]) is none
  })
}

test "the database has an exclusion undone exactly when its cause is gone" {
  with_server(() => {
    study = add_study(add_researcher("ann"), unfamiliar: [add_set("Faces")])
    _ = (take_part(sign_up("kim"), study, day: 1), book(sign_up("kimmy"), study, day: 2))
    expect broken_rule(bare_merge(1, 2) + [exclude(2)]) is none

    move: sql.Statement = "update session set starts_at = '2020-01-01Z' where id = 2"
    restore: sql.Statement = "update session set excluded = false"
    expect broken_rule([move]) == spoiling_rule and broken_rule([restore]) == spoiling_rule
    expect broken_rule([move, restore]) is none
  })
}

test "the database refuses to exclude a session whose test pictures hadn't been seen" {
  with_server(() => {
    (ann, faces, houses) = (add_researcher("ann"), add_set("Faces"), add_set("Houses"))
    (kim, recall) = (sign_up("kim"), add_study(ann, unfamiliar: [faces]))

    // Each of these falls short of spoiling `good`, or of being spoiled by it, in one way.
    someone_elses = take_part(sign_up("lee"), recall, day: 1)
    other_pictures = take_part(kim, add_study(ann, unfamiliar: [houses]), day: 1)
    good = take_part(kim, recall, day: 2)
    same_moment = take_part(kim, add_study(ann, also_shows: [faces]), day: 2)
    afterward = take_part(kim, add_study(ann, also_shows: [faces]), day: 3)
    no_pictures = take_part(kim, add_study(ann), day: 4)

    for session in [someone_elses, other_pictures, good, same_moment, afterward, no_pictures] {
      expect broken_rule([exclude(session)]) == spoiling_rule
    }
  })
}

test "the database lets a booking spoil nothing until it has taken place" {
  with_server(() => {
    (ann, faces, houses) = (add_researcher("ann"), add_set("Faces"), add_set("Houses"))
    (kim, kimmy) = (sign_up("kim"), sign_up("kimmy"))
    first = book(kim, add_study(ann, unfamiliar: [faces]), day: 1).int_at("id")
    both =
      book(kimmy, add_study(ann, unfamiliar: [faces], also_shows: [houses]), day: 2).int_at("id")
    last = book(kim, add_study(ann, unfamiliar: [houses]), day: 3).int_at("id")
    merged = bare_merge(kim, kimmy)

    for changes in [
      merged + [exclude(both)],
      merged + [exclude(last)],
      merged + [mark_attended(both), exclude(both), exclude(last)],
      merged + [mark_attended(first), exclude(both), exclude(last)],
    ] {
      expect broken_rule(changes) == spoiling_rule
    }

    expect broken_rule(merged + [mark_attended(first), exclude(both)]) is none
  })
}

test "the database has a session excluded if an exposure spoils it, and not otherwise" {
  came = each(true, false)
  with_server(() => {
    (faces, houses, kim, kimmy) =
      (add_set("Faces"), add_set("Houses"), sign_up("kim"), sign_up("kimmy"))
    study = add_study(add_researcher("ann"), unfamiliar: [faces], also_shows: [houses])
    session = if came {
      take_part(kim, study, day: 2)
    } else {
      book(kim, study, day: 2).int_at("id")
    }

    // Each of these falls short of spoiling it in one way.
    for (volunteer, set, day) in [
      (kimmy, faces, 1),
      (kim, houses, 1),
      (kim, faces, 2),
      (kim, faces, 3),
    ] {
      expect broken_rule([add_exposure(volunteer, set, day)]) is none
      expect broken_rule([exclude(session)]) == spoiling_rule
    }

    for changes in [
      [add_exposure(kim, faces, day: 1)],
      bare_merge(kim, kimmy),
      [add_booking(kimmy, "BA", "NEW")],
    ] {
      expect broken_rule(changes) == spoiling_rule
    }

    expect broken_rule(bare_merge(kim, kimmy) + [exclude(session)]) is none
    expect broken_rule(["delete from exposure"]) == spoiling_rule
  })
}

test "the database lets an exposure move only in a merge, which can't drop it" {
  with_server(() => {
    _ = (add_set("Faces"), add_set("Houses"), sign_up("kim"), sign_up("kimmy"))
    run_sql([add_exposure(volunteer: 2, set: 1, day: 1)])

    changes: List<sql.Statement> = [
      "update exposure set seen_at = now()",
      "update exposure set picture_set_id = 2",
      "update exposure set id = 9",
    ]
    for change in changes {
      expect broken_rule([copy change]) == "exposure_stays_as_entered"
      expect broken_rule([copy change] + bare_merge(1, 2)) == "exposure_stays_as_entered"
    }

    expect broken_rule(["update exposure set volunteer_id = 1"]) == "exposure_stays_as_entered"
    drop: List<sql.Statement> = ["delete from exposure"]
    expect broken_rule(drop + bare_merge(1, 2)) == "merge_keeps_exposures"

    expect broken_rule(bare_merge(1, 2)) is none
    expect broken_rule(
      drop + ["delete from former_id", "delete from sign_up", "delete from volunteer"]
    ) is none
  })
}

test "the database has an attendance taken back at its recorded time" {
  with_server(() => {
    id = book(sign_up("kim"), add_study(add_researcher("ann")), day: 1).int_at("id")
    moved: sql.Statement = "update session set starts_at = starts_at + interval '1 microsecond'"
    expect broken_rule([moved]) is none

    expect attend(id, day: 1).status() == 200
    expect broken_rule([moved]) is none
    expect broken_rule(["update session set attended = false, starts_at = now()"])
      == "attendance_is_taken_back_at_its_time"
    expect broken_rule(["update session set attended = false"]) is none
  })
}

test "the database lets a session that took place go only in an erasure, which keeps its code" {
  with_server(() => {
    _ = take_part(sign_up("kim"), add_study(add_researcher("ann")), day: 1)
    keep_code: sql.Statement =
      "insert into withdrawn_code select study_id, code, task_order from session"
    delete_all: List<sql.Statement> = [
      "delete from session",
      "delete from sign_up",
      "delete from volunteer",
    ]

    expect broken_rule(["delete from session"]) == "session_is_canceled_or_withdrawn"
    expect broken_rule([keep_code, "delete from session"]) == "session_is_canceled_or_withdrawn"
    expect broken_rule(delete_all) == "session_is_canceled_or_withdrawn"
    expect broken_rule([keep_code] + delete_all) is none
  })
}

test "the database refuses a merge that drops a booking, or that leaves the duplicate behind" {
  with_server(() => {
    (kim, kimmy) = (sign_up("kim"), sign_up("kimmy"))
    _ = book(kimmy, add_study(add_researcher("ann")), day: 1)
    merged = bare_merge(kim, kimmy)

    drop: List<sql.Statement> = ["delete from session"]
    expect broken_rule(drop + merged) == "session_is_canceled_or_withdrawn"
    expect broken_rule(merged[1..2]) == "session_follows_its_id"
    expect broken_rule(merged[..4]) == "former_id_is_no_volunteer"
    expect broken_rule(merged) is none
  })
}

test "the database lets nothing that a duplicate brought change hands without its id" {
  with_server(() => {
    expect ["kim", "kimmy", "kimberly", "lee"].map(name => sign_up(name)) == [1, 2, 3, 4]
    _ = (book(3, add_study(add_researcher("ann")), day: 1), expose(3, add_set("Faces"), day: 1))
    expect merge(2, 3).status() == 200 and merge(1, 2).status() == 200

    refused: List<(sql.Statement, Str)> = [
      ("update sign_up set volunteer_id = 4 where id = 1", "sign_up_keeps_its_origin"),
      ("update sign_up set volunteer_id = 4 where id = 3", "sign_up_follows_its_id"),
      ("update sign_up set brought_by = null", "sign_up_keeps_its_origin"),
      ("update session set volunteer_id = 4", "session_follows_its_id"),
      ("update session set volunteer_id = 4, brought_by = null", "session_keeps_its_origin"),
      ("update session set brought_by = 2", "session_keeps_its_origin"),
      ("update session set brought_by = 4", "session_follows_its_id"),
      ("update exposure set volunteer_id = 4", "exposure_follows_its_id"),
      ("update exposure set brought_by = 2", "exposure_stays_as_entered"),
      ("update former_id set brought_by = null", "former_id_keeps_its_origin"),
      ("delete from former_id where id = 2", "former_id_follows_its_id"),
    ]
    for (statement, rule) in refused { expect broken_rule([statement]) == rule }
  })
}

test "the database refuses to overfill a task order" {
  with_server(() => {
    _ = (add_study(add_researcher("ann"), places: 1), sign_up("kim"), sign_up("lee"))
    expect broken_rule([add_booking(volunteer: 1, order: "AB", code: "FIRST")]) is none
    expect broken_rule([add_booking(2, "AB", "SECOND")]) == "task_order_is_filled_exactly"
    expect broken_rule([add_booking(2, "BA", "SECOND")]) is none
  })
}

test "the database has a spare wait only while its task order is full, and push nobody out" {
  with_server(() => {
    _ = (add_study(add_researcher("ann"), places: 1), sign_up("kim"))
    add_spare: sql.Statement = """
      insert into session (volunteer_id, study_id, task_order, code, starts_at, spare)
      values (1, 1, 'AB', 'SPARE', now(), true)
      """
    expect broken_rule([add_spare]) == "task_order_is_filled_exactly"
    expect broken_rule([add_booking(1, "AB", "FIRST"), add_spare]) is none

    cancel: sql.Statement = "delete from session where not spare"
    seat: sql.Statement = "update session set spare = false"
    expect broken_rule([cancel]) == "task_order_is_filled_exactly"
    expect broken_rule([seat]) == "task_order_is_filled_exactly"
    expect broken_rule(["update session set spare = not spare"]) == "session_is_not_pushed_out"
    expect broken_rule([cancel, seat]) is none
  })
}

test "the database refuses to move a session's place, or to change a study's design" {
  with_server(() => {
    (ann, faces) = (add_researcher("ann"), add_set("Faces"))
    _ = (add_study(ann, unfamiliar: [faces]), add_study(ann), add_set("Houses"))
    _ = book(sign_up("kim"), study: 1, day: 1)

    refused: List<(sql.Statement, Str)> = [
      ("update session set task_order = 'BA'", "session_keeps_its_place_and_code"),
      ("update session set study_id = 2", "session_keeps_its_place_and_code"),
      ("update session set code = 'OTHER'", "session_keeps_its_place_and_code"),
      ("update session set id = 2", "session_keeps_its_place_and_code"),
      ("update study set places_per_order = 3", "study_is_final"),
      ("update study set researcher_id = 1", "study_is_final"),
      ("update study_set set must_be_unfamiliar = false", "study_set_is_final"),
      ("update study_set set picture_set_id = 2", "study_set_is_final"),
      ("delete from study_set", "study_set_is_kept"),
    ]
    for (statement, rule) in refused { expect broken_rule([statement]) == rule }
  })
}
