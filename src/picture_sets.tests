import keys
import server/scenarios { anonymous }
import ./helpers { add_researcher, add_set, manager, with_server }

with scenarios
with Keys, keys.KeyChecks = helpers.test_keys()

test "a manager keeps the catalog, and researchers read it" {
  with_server(() => {
    (ann, faces) = (add_researcher("ann"), add_set("Faces"))
    expect ann.get("/picture-sets").json_at("items") == "[\{\"id\":{faces},\"name\":\"Faces\"}]"
    expect ann.post("/picture-sets", `{"name":"Houses"}`).status() == 403
    expect anonymous().get("/picture-sets").status() == 401
  })
}

test "a set's name can't be blank, or another's in a different case" {
  with_server(() => {
    _ = add_set("Faces")
    expect manager().post("/picture-sets", `{"name":" FACES"}`).text_at("code") == "name_taken"
    expect manager().post("/picture-sets", `{"name":" "}`).status() == 400
  })
}
