import keys
import server/scenarios { checkpoint }
import server/test_db
import ./helpers {
  add_researcher, add_set, add_study, at_once, book, erase, expose, is_stored, manager, merge,
  open_places, run_sql, sign_up, statuses, take_part, with_key, with_server,
}

with scenarios
with Keys, keys.KeyChecks = helpers.test_keys()

test "erasure reopens the places that a volunteer still held, and no others" {
  with_server(() => {
    (ann, kim, kimmy) = (add_researcher("ann"), sign_up("kim"), sign_up("kimmy"))
    study = add_study(ann, unfamiliar: [add_set("Faces")])
    for i, volunteer in [kim, kimmy, sign_up("lee")] { _ = take_part(volunteer, study, day: i + 1) }
    _ = merge(kim, kimmy)
    expect open_places(ann, study) == [0, 2]

    expect erase(kim).json_at("reopened") == `[{"study_id":1,"task_order":"AB"}]`
    expect erase(kim).status() == 404
    expect open_places(ann, study) == [1, 2]
    expect statuses(ann, study) == ["attended", "withdrawn", "withdrawn"]
  })
}

test "someone who was erased and signs up again starts afresh" {
  with_server(() => {
    (ann, kim) = (add_researcher("ann"), sign_up("kim"))
    recall = add_study(ann, unfamiliar: [add_set("Faces")], places: 1)
    _ = take_part(kim, recall, day: 2)
    expect erase(kim).status() == 200

    returned = sign_up("kim")
    booked = book(returned, recall, day: 9)
    expect returned != kim and booked.status() == 201 and booked.text_at("task_order") == "AB"
    listed = ann.get("/studies/{recall}/sessions")
    expect listed.text_at("items.0.code") != listed.text_at("items.1.code")
    expect statuses(ann, recall) == ["booked", "withdrawn"]
  })
}

test "erasing a merged id is refused with the volunteer's present id, until they're erased" {
  with_server(() => {
    expect ["kim", "kimmy", "kimberly"].map(name => sign_up(name)) == [1, 2, 3]
    expect merge(2, 3).status() == 200 and merge(1, 2).status() == 200

    for id in [3, 2] {
      refusal = erase(id)
      expect refusal.status() == 409 and refusal.text_at("code") == "merged"
      expect refusal.text_at("error") == "That id was merged into volunteer 1."
      expect manager().get("/volunteers/{id}").status() == 404
    }

    expect manager().get("/volunteers/1").int_at("sign_ups.size") == 3
    expect manager().get("/volunteers/1").json_at("merged_ids") == "[2,3]"
    expect erase(1).status() == 200
    expect [1, 2, 3].map(id => erase(id).status()) == [404, 404, 404]
    expect test_db.rows("select * from former_id").is_empty()
  })
}

test "nothing is left of any of their sign-ups but a code in each study" {
  with_server(() => {
    since = checkpoint()
    (ann, kim, kimmy) = (add_researcher("ann"), sign_up("kimberly"), sign_up("kimberly2"))
    study = add_study(ann)
    code = book(kimmy, study, day: 17).text_at("code")
    _ = take_part(kim, study, day: 17)
    faces = add_set("Faces")
    for volunteer in [kim, kimmy] { expect expose(volunteer, faces, day: 11).status() == 201 }
    _ = merge(kim, kimmy)
    run_sql(["analyze"])  // Postgres takes samples of each column by itself, now and then.
    traces = ["kimberly", "Park", "2027-01-17", "2027-01-11", "<volunteer_id>", "<brought_by>"]
    expect traces.all(text => is_stored(text))

    expect erase(kim).status() == 200
    expect traces.filter(text => is_stored(text) or since.was_logged(text)) == []
    expect test_db.rows("select * from volunteer").is_empty()
    expect test_db.rows("""
      select attname from pg_stats
      where (attname = 'brought_by' or tablename in ('exposure', 'former_id'))
        and (tablename, attname) <> ('exposure', 'id')
      """)
      .is_empty()
    expect ann.get("/studies/{study}/sessions").contains(code)
    expect statuses(ann, study) == ["withdrawn", "withdrawn"]
  })
}

// Any further column, such as a serial id or a time of erasure, could tie one person's codes
// together.
test "a withdrawn code is stored with its study and its task order, and nothing else" {
  with_server(() => {
    (ann, kim) = (add_researcher("ann"), sign_up("kim"))
    codes = [add_study(ann), add_study(ann)].map(study => book(kim, study, day: 1).text_at("code"))
    expect erase(kim).status() == 200

    rows = test_db.rows("select withdrawn_code::text from withdrawn_code order by study_id")
    expect rows.size == 2
      and rows[0][0] == "(1,{codes[0]},AB)"
      and rows[1][0] == "(2,{codes[1]},AB)"
  })
}

test "retrying an old booking doesn't bring back an erased volunteer's code" {
  with_server(() => {
    (kim, study) = (sign_up("kim"), add_study(add_researcher("ann")))
    client = with_key("book-kim")
    code = book(kim, study, day: 1, client: client).text_at("code")
    expect book(kim, study, day: 1, client: client).text_at("code") == code

    _ = erase(kim)
    retry = book(kim, study, day: 1, client: client)
    expect retry.status() == 409 and not retry.contains(code)
  })
}

test "a booking that races an erasure holds no place afterward" {
  with_server(() => {
    (ann, kim) = (add_researcher("ann"), sign_up("kim"))
    study = add_study(ann)
    replies = at_once(() => erase(kim), () => book(kim, study, day: 1))
    expect replies[1].status() == if replies[0].int_at("reopened.size") == 0 { 404 } else { 201 }
    expect open_places(ann, study) == [2, 2]
  })
}

test "an erasure that races a merge of that id either erases them, or says where they went" {
  with_server(() => {
    (kim, kimmy) = (sign_up("kim"), sign_up("kimberly"))
    results = at_once(() => erase(kimmy).status(), () => merge(kim, kimmy).status())
    expect results == if is_stored("kimberly") { [409, 200] } else { [200, 404] }
  })
}
