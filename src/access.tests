import server/access_test { Customer }
import server/scenarios
import server/test_db
import server/two_worlds
import ./helpers {
  add_researcher, add_set, add_study, book, erase, manager, merge, sign_up, study_json, take_part,
  with_server,
}

with scenarios
with Keys, keys.KeyChecks = helpers.test_keys()

// Gives a researcher a study that has a session with each status. Some of its volunteers are in a
// colleague's study too.
fn set_up_researcher(name: Str) -> Customer {
  researcher = add_researcher(name)
  design =
    study_json(unfamiliar: [add_set("{name} faces")], orders: ["{name} AB"], places: 9, name: name)
  study = researcher.post("/studies", design).int_at("id")

  people = List.filled_by(4, i => sign_up("{name}-volunteer-{i}"))
  for i in 0..3 { _ = take_part(people[i], study, day: i + 1) }
  canceled = book(people[3], study, day: 89).int_at("id")
  expect manager().delete("/sessions/{canceled}").status() == 204
  expect book(people[3], study, day: 90).status() == 201

  colleagues_study = add_study(add_researcher("{name} colleague"))
  for i in 1..3 { _ = take_part(people[i], colleagues_study, day: 9) }
  expect merge(people[0], people[1]).status() == 200 and erase(people[2]).status() == 200

  next = researcher.get("/studies/{study}/sessions?limit=1").text_at("next")
  expect researcher.get("/studies/{study}/sessions?after={next}").int_at("items.size") == 3

  Customer {
    people: [researcher],
    staff: [manager()],
    staff_only: ["/accounts/*", "/volunteers/*", "/sign-ups", "/sessions/*", "POST /picture-sets"],
    never_sees: [
      ([researcher], "select name, address from sign_up"),
      ([researcher], "select code from session where study_id <> {study}"),
      ([researcher], "select code from withdrawn_code where study_id <> {study}"),
    ],
    never_changes: [
      ([researcher], "select * from session"),
      ([researcher], "select * from sign_up"),
    ],
  }
}

// This finds each route by itself, including any that's added later.
test "no route shows a researcher an identity, or another researcher's study" {
  set_time_limit(10m)
  access_test.run(with_server, set_up_researcher, read_rows: test_db.rows, except: [
    // The whole lab shares one catalog, which is how a repeat across studies is found.
    :shared_reply("GET /picture-sets"),
    :shared_input("POST /studies", "picture_set_id"),
  ])
}

test "a researcher can't tell whether their volunteer is also in someone else's study" {
  set_time_limit(5m)
  two_worlds.run(with_server, worlds => {
    (ann, bo, kim, lee) =
      (add_researcher("ann"), add_researcher("bo"), sign_up("kim"), sign_up("lee"))
    anns = add_study(ann, unfamiliar: [add_set("Faces")])
    bos = add_study(bo, unfamiliar: [add_set("Houses")])
    _ = take_part(kim, bos, day: 1)
    _ = worlds.secretly_either(
      owner: manager(),
      outsiders: [ann, bo],
      () => book(kim, anns, day: 2),
      () => book(lee, anns, day: 2),
    )
  })
}
