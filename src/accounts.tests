import keys
import tasks
import server/scenarios { anonymous, wait }
import ./helpers { add_user, add_researcher, manager, with_server }

with scenarios
with Keys, keys.KeyChecks = helpers.test_keys()

test "only a manager hands out tokens, and a new token ends the last one" {
  with_server(() => {
    ann = add_researcher("ann")
    expect anonymous().post("/accounts/2/token", "").status() == 401
    expect ann.post("/accounts/2/token", "").status() == 403
    expect ann.post("/accounts", `{"name":"Ann again","role":"manager"}`).status() == 403
    expect manager().post("/accounts/3/token", "").status() == 404
    expect manager().post("/accounts/2/token", "").status() == 201
    expect ann.post("/accounts/2/token", "").status() == 401
  })
}

test "a manager can find the account whose token they need to end" {
  with_server(() => {
    expect add_researcher("ann").get("/accounts").status() == 403
    expect manager().get("/accounts").json_at("items.1")
      == `{"id":2,"name":"ann","role":"researcher"}`
  })
}

test "a manager whose token is ended while their request arrives can't get another" {
  with_server(() => {
    (id, leaver) = add_user("max", "manager")
    path = "/accounts/{id}/token"
    (late, ending) = tasks.all(
      () => leaver.with_slow_body(1s).post(path, `{}`),
      () => {
        wait(300ms)
        manager().post(path, "")
      },
    )

    expect ending.status() == 201 and late.status() == 401
  })
}
