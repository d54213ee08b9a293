import keys
import server/scenarios
import ./helpers { add_researcher, add_set, add_study, manager, study_json, with_server }

with scenarios
with Keys, keys.KeyChecks = helpers.test_keys()

test "a study is seen by its researcher and the manager, and nobody else" {
  with_server(() => {
    (ann, bo) = (add_researcher("ann"), add_researcher("bo"))
    id = add_study(ann, unfamiliar: [add_set("Faces")], also_shows: [add_set("Houses")], orders: [
      "BA", "AB",
    ])
    for client in [ann, manager()] {
      design = client.get("/studies/{id}")
      expect design.json_at("task_orders") == `["BA","AB"]`
      expect design.json_at("picture_sets.0") == `{"picture_set_id":1,"must_be_unfamiliar":true}`
      expect design.json_at("picture_sets.1") == `{"picture_set_id":2,"must_be_unfamiliar":false}`
      expect client.get("/studies").int_at("items.0.id") == id
    }

    expect bo.get("/studies/{id}").status() == 404
    expect bo.get("/studies").int_at("items.size") == 0
  })
}

test "a manager, who sees every code, can't have a study" {
  with_server(() => {
    expect manager().post("/studies", study_json()).status() == 403
  })
}

test "a design that makes no sense is refused" {
  with_server(() => {
    (ann, faces) = (add_researcher("ann"), add_set("Faces"))
    for body in [
      study_json(unfamiliar: [faces + 1]),
      study_json(unfamiliar: [faces], also_shows: [faces]),
      study_json(orders: []),
      study_json(orders: ["AB", "ab"]),
      study_json(places: 0),
    ] {
      expect ann.post("/studies", body).status() == 400
    }

    expect ann.get("/studies").int_at("items.size") == 0
  })
}
