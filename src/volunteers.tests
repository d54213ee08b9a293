import keys
import server/scenarios
import ./helpers { add_researcher, manager, sign_up, with_server }

with scenarios
with Keys, keys.KeyChecks = helpers.test_keys()

test "an address signs up once, however it's capitalized" {
  with_server(() => {
    id = sign_up("kim")
    again = manager().post("/volunteers", `{"name":"Kim","address":"KIM@Uni.example"}`)
    expect again.text_at("code") == "address_taken"
    expect manager().get("/volunteers/{id + 1}").status() == 404
    expect manager().get("/volunteers/{id}").text_at("sign_ups.0.address") == "kim@uni.example"
    expect manager().post("/volunteers", `{"name":"Kim","address":"kim"}`).status() == 400
  })
}

test "a manager can search the register, and a researcher can't see it" {
  with_server(() => {
    (kim, lee) = (sign_up("kim"), sign_up("lee"))
    expect manager().get("/sign-ups").int_at("items.size") == 2
    expect manager().get("/sign-ups?search=LEE@").int_at("items.0.volunteer_id") == lee
    expect manager().get("/sign-ups?search=kim%20Park").int_at("items.size") == 1
    expect manager().get("/sign-ups?search=%25").int_at("items.size") == 0

    ann = add_researcher("ann")
    expect ann.get("/sign-ups").status() == 403 and ann.get("/volunteers/{kim}").status() == 403
  })
}
