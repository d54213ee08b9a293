import server/access_test { Customer }
import server/scenarios
import server/test_db
import ./helpers {
  add_researcher, add_set, add_study, attend, book, erase, excluded_by, expose, manager, merge,
  sign_up, study_json, take_part, unmerge, with_server,
}

with scenarios
with Keys, keys.KeyChecks = helpers.test_keys()

// What's hidden from the researcher whose only study with sessions is this one.
fn never_sees(study: Int) -> List<Sql> {
  [
    "select name, address from sign_up",
    "select code from session where study_id <> {study}",
    "select code from withdrawn_code where study_id <> {study}",
  ]
}

fn never_changes() -> List<Sql> {
  [
    "select * from session",
    "select * from sign_up",
    "select * from withdrawn_code",
    "select * from exposure",
    "select * from former_id",
  ]
}

// Gives a researcher a study that has a session with each status but `spare`. Some of its
// volunteers are in a colleague's study too, which spoiled one of their sessions.
fn set_up_researcher(name: Str) -> Customer {
  researcher = add_researcher(name)
  faces = add_set("{name} faces")
  design = study_json(unfamiliar: [faces], orders: ["{name} AB"], places: 9, name: name)
  study = researcher.post("/studies", design).int_at("id")

  people = List.filled_by(5, i => sign_up("{name}-volunteer-{i}"))
  for i in 0..3 { _ = take_part(people[i], study, day: i + 1) }
  canceled = book(people[3], study, day: 89).int_at("id")
  expect manager().delete("/sessions/{canceled}").status() == 204
  expect book(people[3], study, day: 90).status() == 201

  expect expose(people[0], add_set("{name} houses"), day: 1).status() == 201

  colleagues_study = add_study(add_researcher("{name} colleague"), also_shows: [faces])
  for i in 1..3 { _ = take_part(people[i], colleagues_study, day: 9) }
  spoiled = take_part(people[4], study, day: 4)
  cause = book(people[4], colleagues_study, day: 9).int_at("id")
  expect excluded_by(attend(cause, day: 1)) == [spoiled]
  expect merge(people[0], people[1]).status() == 200 and erase(people[2]).status() == 200

  // Each list needs a second page.
  _ = add_study(researcher)
  for list in ["/studies", "/picture-sets"] {
    after = researcher.get("{list}?limit=1").text_at("next")
    expect researcher.get("{list}?after={after}").status() == 200
  }

  next = researcher.get("/studies/{study}/sessions?limit=1").text_at("next")
  expect researcher.get("/studies/{study}/sessions?after={next}").int_at("items.size") == 4

  Customer {
    people: [researcher],
    staff: [manager()],
    staff_only: ["/accounts/*", "/volunteers/*", "/sign-ups", "/sessions/*", "POST /picture-sets"],
    never_sees: never_sees(study).map(query => ([copy researcher], query)),
    never_changes: never_changes().map(query => ([copy researcher], query)),
  }
}

// This finds each route by itself, including any that's added later.
test "no route shows a researcher an identity, or another researcher's study" {
  set_time_limit(10m)
  access_test.run(with_server, set_up_researcher, read_rows: test_db.rows, except: [
    // The whole lab shares one catalog, which is how a repeat across studies is found.
    :shared_reply("GET /picture-sets"),
    :shared_input("POST /studies", "picture_set_id"),
  ])
}

// The test above can't run its queries around these, since most work only once.
test "a researcher who tries to cancel a session or set its attendance changes and learns nothing" {
  with_server(() => {
    (ann, kim, lee) = (add_researcher("ann"), sign_up("kim"), sign_up("lee"))
    (anns, bos) = (add_study(ann), add_study(add_researcher("bo")))
    bookings = [anns, bos].map(study => book(kim, study, day: 1).int_at("id"))
    attended = [anns, bos].map(study => take_part(lee, study, day: 1))
    leaver = sign_up("max")
    expect book(leaver, bos, day: 1).status() == 201 and erase(leaver).status() == 200

    stored = never_changes().map(query => test_db.rows(query))
    secrets = never_sees(anns).flat_map(query => test_db.rows(query)).flat_map(row => copy row)
    expect secrets.size == 7
    body = `{"started_at":"2027-01-02T00:00:00Z"}`
    no_such_session = ann.delete("/sessions/99")

    for id in bookings + attended {
      attendance = "/sessions/{id}/attendance"
      for reply in [
        ann.delete("/sessions/{id}"),
        ann.post(attendance, body),
        ann.put(attendance, body),
        ann.delete(attendance),
      ] {
        expect reply.status() == 403 and reply.body == no_such_session.body
        expect secrets.all(secret => secret is some(text) and not reply.contains(text))
        expect never_changes().map(query => test_db.rows(query)) == stored
      }
    }

    // The same requests work for the manager.
    expect manager().delete("/sessions/{bookings[0]}").status() == 204
    expect manager().post("/sessions/{bookings[1]}/attendance", body).status() == 200
    expect manager().put("/sessions/{attended[0]}/attendance", body).status() == 200
    expect manager().delete("/sessions/{attended[1]}/attendance").status() == 200
  })
}

test "a researcher can't undo a merge or remove an exposure" {
  with_server(() => {
    (ann, kim, kimmy) = (add_researcher("ann"), sign_up("kim"), sign_up("kimmy"))
    seen = expose(kim, add_set("Faces"), day: 1).int_at("id")
    expect merge(kim, kimmy).status() == 200
    stored = never_changes().map(query => test_db.rows(query))

    expect unmerge(kim, kimmy, client: ann).status() == 403
    expect ann.delete("/volunteers/{kim}/exposures/{seen}").status() == 403
    expect never_changes().map(query => test_db.rows(query)) == stored
  })
}
