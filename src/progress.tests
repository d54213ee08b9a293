import keys
import server/scenarios
import ./helpers {
  add_researcher, add_study, attend, book, open_places, sign_up, statuses, with_server,
}

with scenarios
with Keys, keys.KeyChecks = helpers.test_keys()

test "a researcher sees what each task order still needs" {
  with_server(() => {
    ann = add_researcher("ann")
    (study, other) = (add_study(ann), add_study(ann))
    for name in ["kim", "lee", "max"] { _ = book(sign_up(name), study, day: 1) }

    needs = ann.get("/studies/{study}/needs")
    expect needs.int_at("open") == 1
    expect needs.json_at("task_orders.0") == `{"task_order":"AB","filled":2,"open":0}`
    expect needs.json_at("task_orders.1") == `{"task_order":"BA","filled":1,"open":1}`
    expect open_places(ann, other) == [2, 2]
  })
}

test "a researcher sees a session's code, task order, status and reason, and nothing more" {
  with_server(() => {
    ann = add_researcher("ann")
    study = add_study(ann)
    session = book(sign_up("kim"), study, day: 1)
    expected = json.object()
      .put("code", session.text_at("code"))
      .put("task_order", "AB")
      .put("status", "booked")
      .raw("reason", "null")
    expect ann.get("/studies/{study}/sessions").json_at("items") == "[{expected.finish()}]"

    _ = attend(session.int_at("id"), day: 1)
    expect statuses(ann, study) == ["attended"]
  })
}

test "a volunteer has another code in each study, which only its researcher sees" {
  with_server(() => {
    (ann, bo, kim) = (add_researcher("ann"), add_researcher("bo"), sign_up("kim"))
    (anns, bos) = (add_study(ann), add_study(bo))
    code = book(kim, anns, day: 1).text_at("code")
    expect book(kim, bos, day: 2).text_at("code") != code

    expect ann.get("/studies/{anns}/sessions").contains(code)
    expect statuses(bo, bos).size == 1 and not bo.get("/studies/{bos}/sessions").contains(code)
    expect bo.get("/studies/{anns}/sessions").status() == 404
    expect bo.get("/studies/{anns}/needs").status() == 404
  })
}
