import keys
import tasks
import server/scenarios { anonymous, start, wait }
import ./helpers {
  add_researcher, add_study, add_user, all_at_once, manager, refusal_in, sign_up, with_server,
  with_token,
}

with scenarios
with Keys, keys.KeyChecks = helpers.test_keys()

test "only a manager hands out tokens, and a new token ends the last one" {
  with_server(() => {
    ann = add_researcher("ann")
    expect anonymous().post("/accounts/2/token", "").status() == 401
    expect ann.post("/accounts/2/token", "").status() == 403
    expect ann.post("/accounts", `{"name":"Ann again","role":"manager"}`).status() == 403
    expect manager().post("/accounts/3/token", "").status() == 404
    expect manager().post("/accounts/2/token", "").status() == 201
    expect ann.post("/accounts/2/token", "").status() == 401
  })
}

test "no manager gets a token for account 1, and asking for one ends nothing" {
  with_server(() => {
    managers = [add_user("max", "manager").1, manager()]
    for client in managers {
      expect refusal_in(client.post("/accounts/1/token", "")) == (409, "fixed_token")
    }

    for client in managers { expect client.get("/sign-ups").status() == 200 }
    expect add_researcher("ann").post("/accounts/1/token", "").status() == 403
  })
}

test "changing MANAGER_TOKEN ends the last one" {
  with_server(() => {
    Keys.put("MANAGER_TOKEN", "the next manager's token".bytes)
    start([])
    expect with_token("next", "the next manager's token").get("/sign-ups").status() == 200
    expect manager().get("/sign-ups").status() == 401
  })
}

test "a manager can find the account whose token they need to end" {
  with_server(() => {
    expect add_researcher("ann").get("/accounts").status() == 403
    expect manager().get("/accounts").json_at("items.1")
      == `{"id":2,"name":"ann","role":"researcher"}`
  })
}

test "a manager whose token is ended while their request arrives can't get another" {
  with_server(() => {
    (id, leaver) = add_user("max", "manager")
    path = "/accounts/{id}/token"
    (late, ending) = tasks.all(
      () => leaver.with_slow_body(1s).post(path, `{}`),
      () => {
        wait(300ms)
        manager().post(path, "")
      },
    )

    expect ending.status() == 201 and late.status() == 401
  })
}

// A role, a method, a path and a body. These reach each of access.stet's callers.
const late_requests: [(Str, Str, Str, Str)] = [
  ("manager", "GET", "/sign-ups", `{}`),
  ("manager", "GET", "/volunteers/1", `{}`),
  ("manager", "DELETE", "/volunteers/1", `{}`),
  ("manager", "GET", "/studies", `{}`),
  ("researcher", "GET", "/studies", `{}`),
  ("researcher", "GET", "/studies/1/sessions", `{}`),
  (
    "researcher",
    "POST",
    "/studies",
    `{"name":"A","picture_sets":[],"task_orders":["A"],"places_per_order":1}`,
  ),
]

test "a request that's still arriving is served unless its own token has been ended" {
  (role, method, path, body) = each(late_requests)
  ends_theirs = each(true, false)
  with_server(() => {
    ((theirs, client), (other, _)) = (add_user("max", role), add_user("lee", role))
    owner = if role == "researcher" { copy client } else { add_researcher("ann") }
    _ = (sign_up("kim"), add_study(owner))
    (late, ending) = tasks.all(
      () => client.with_slow_body(1s).call(method, path, body),
      () => {
        wait(300ms)
        manager().post("/accounts/{if ends_theirs { theirs } else { other }}/token", "")
      },
    )

    expect ending.status() == 201
    expect if ends_theirs { late.status() == 401 } else { late.status() is 200 | 201 }
    if ends_theirs {
      expect manager().get("/volunteers/1").status() == 200
        and manager().get("/studies").int_at("items.size") == 1
    }
  })
}

test "of two managers who end each other's tokens at once, only one succeeds" {
  with_server(() => {
    pair = [add_user("max", "manager"), add_user("lee", "manager")]
    results = all_at_once(2, i => pair[i].1.post("/accounts/{pair[1 - i].0}/token", "").status())
    expect results.sorted() == [201, 401]
  })
}
