import json
import keys
import server/scenarios { Reply }
import ./helpers { add_researcher, manager, sign_up, with_server }

with scenarios
with Keys, keys.KeyChecks = helpers.test_keys()

fn add_sign_up(name: Str, address: Str) -> Reply {
  manager().post("/volunteers", json.object().put("name", name).put("address", address).finish())
}

// The ids of the volunteers that a search finds.
fn search(text: Str) -> List<Int> {
  page = manager().get("/sign-ups?search={text.percent_encode()}")
  List.filled_by(page.int_at("items.size"), i => page.int_at("items.{i}.volunteer_id"))
}

test "an address signs up once, however it's capitalized" {
  with_server(() => {
    id = sign_up("kim")
    again = manager().post("/volunteers", `{"name":"Kim","address":"KIM@Uni.example"}`)
    expect again.text_at("code") == "address_taken"
    expect manager().get("/volunteers/{id + 1}").status() == 404
    expect manager().get("/volunteers/{id}").text_at("sign_ups.0.address") == "kim@uni.example"
    expect manager().post("/volunteers", `{"name":"Kim","address":"kim"}`).status() == 400
  })
}

test "a manager can search the register, and a researcher can't see it" {
  with_server(() => {
    (kim, lee) = (sign_up("kim"), sign_up("lee"))
    expect manager().get("/sign-ups").int_at("items.size") == 2
    expect manager().get("/sign-ups?search=LEE@").int_at("items.0.volunteer_id") == lee
    expect manager().get("/sign-ups?search=kim%20Park").int_at("items.size") == 1
    expect manager().get("/sign-ups?search=%25").int_at("items.size") == 0

    ann = add_researcher("ann")
    expect ann.get("/sign-ups").status() == 403 and ann.get("/volunteers/{kim}").status() == 403
  })
}

test "an address that's refused as taken is found by a search for it" {
  with_server(() => {
    // The first has its accent as part of the letter, and the second as a character after it.
    expect add_sign_up("Zoe", "zo\u{eb}@uni.example").status() == 201
    expect add_sign_up("Zoe", "zoe\u{308}@uni.example").text_at("code") == "address_taken"
    expect search("zoe\u{308}@uni.example") == [1]
  })
}
