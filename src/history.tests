import keys
import tasks
import server/scenarios
import ./helpers {
  add_researcher, add_set, add_study, attend, book, excluded_by, manager, sign_up, take_part,
  with_server,
}

with scenarios
with Keys, keys.KeyChecks = helpers.test_keys()

test "a booking is refused if it would be spoiled, or would spoil another" {
  with_server(() => {
    (ann, kim, faces) = (add_researcher("ann"), sign_up("kim"), add_set("Faces"))
    (recall, lineup) = (add_study(ann, unfamiliar: [faces]), add_study(ann, unfamiliar: [faces]))
    rating = add_study(ann, also_shows: [faces])

    expect book(kim, recall, day: 2).status() == 201
    expect book(kim, lineup, day: 3).text_at("code") == "already_exposed"
    expect book(kim, lineup, day: 2).text_at("code") == "already_exposed"
    expect book(kim, rating, day: 1).text_at("code") == "would_spoil"
    expect manager().get("/sessions").int_at("items.size") == 1

    expect book(kim, rating, day: 3).status() == 201
    expect book(sign_up("lee"), lineup, day: 3).status() == 201
  })
}

test "of two bookings at once for the same test pictures, only one is taken" {
  with_server(() => {
    (ann, kim, faces) = (add_researcher("ann"), sign_up("kim"), add_set("Faces"))
    studies = [add_study(ann, unfamiliar: [faces]), add_study(ann, unfamiliar: [faces])]
    expect tasks.map_index(2, i => book(kim, studies[i], day: i + 1).status()).sorted()
      == [201, 409]
  })
}

test "a session that took place early spoils the one that it overtook" {
  with_server(() => {
    (ann, kim, faces) = (add_researcher("ann"), sign_up("kim"), add_set("Faces"))
    recall = take_part(kim, add_study(ann, unfamiliar: [faces]), day: 2)
    rating = book(kim, add_study(ann, also_shows: [faces]), day: 3).int_at("id")
    expect excluded_by(attend(rating, day: 1)) == [recall]
  })
}
