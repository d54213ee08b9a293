import keys
import server/scenarios
import ./helpers {
  add_researcher, add_set, add_study, book, expose, sign_up, statuses, take_part, with_server,
}

with scenarios
with Keys, keys.KeyChecks = helpers.test_keys()

test "pictures that were seen in a session that couldn't be entered spoil a later one" {
  with_server(() => {
    (ann, kim, faces, houses) =
      (add_researcher("ann"), sign_up("kim"), add_set("Faces"), add_set("Houses"))
    _ = take_part(kim, add_study(ann, unfamiliar: [faces]), day: 1)
    by_mistake = add_study(ann, unfamiliar: [faces], also_shows: [houses])
    expect book(kim, by_mistake, day: 2).text_at("code") == "already_exposed"
    scenes = add_study(ann, unfamiliar: [houses])
    _ = take_part(kim, scenes, day: 3)

    expect expose(kim, houses, day: 2).status() == 201
    expect statuses(ann, scenes) == ["excluded"]
  })
}
