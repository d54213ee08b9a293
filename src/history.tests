import keys
import server/scenarios
import ./helpers {
  add_researcher, add_set, add_study, all_at_once, at_once, attend, book, excluded_by, expose,
  manager, merge, open_places, outcome, remove_exposure, restored_by, sign_up, take_back, take_part,
  with_server,
}
import ./sample_lab

with scenarios
with Keys, keys.KeyChecks = helpers.test_keys()

test "a booking is refused if it would be spoiled, or would spoil another" {
  with_server(() => {
    (ann, kim, faces) = (add_researcher("ann"), sign_up("kim"), add_set("Faces"))
    (recall, lineup) = (add_study(ann, unfamiliar: [faces]), add_study(ann, unfamiliar: [faces]))
    rating = add_study(ann, also_shows: [faces])

    expect book(kim, recall, day: 2).status() == 201
    expect book(kim, lineup, day: 3).text_at("code") == "already_exposed"
    expect book(kim, lineup, day: 2).text_at("code") == "already_exposed"
    expect book(kim, rating, day: 1).text_at("code") == "would_spoil"
    expect manager().get("/sessions").int_at("items.size") == 1

    expect book(kim, rating, day: 3).status() == 201
    expect book(sign_up("lee"), lineup, day: 3).status() == 201
  })
}

test "of two bookings at once for the same test pictures, only one is taken" {
  with_server(() => {
    (ann, kim, faces) = (add_researcher("ann"), sign_up("kim"), add_set("Faces"))
    studies = [add_study(ann, unfamiliar: [faces]), add_study(ann, unfamiliar: [faces])]
    expect all_at_once(2, i => book(kim, studies[i], day: i + 1).status()).sorted() == [201, 409]
  })
}

test "a session that took place early spoils the one that it overtook" {
  with_server(() => {
    (ann, kim, faces) = (add_researcher("ann"), sign_up("kim"), add_set("Faces"))
    recall = take_part(kim, add_study(ann, unfamiliar: [faces]), day: 2)
    rating = book(kim, add_study(ann, also_shows: [faces]), day: 3).int_at("id")
    expect excluded_by(attend(rating, day: 1)) == [recall]
  })
}

test "an excluded booking that really started before what spoiled it is restored" {
  with_server(() => {
    (ann, kim, kimmy, faces) =
      (add_researcher("ann"), sign_up("kim"), sign_up("kimmy"), add_set("Faces"))
    recall = add_study(ann, unfamiliar: [faces], places: 1)
    names = add_study(ann, unfamiliar: [faces], places: 1)
    (in_recall, in_names) =
      (take_part(kim, recall, day: 2), book(kimmy, names, day: 9).int_at("id"))
    expect excluded_by(merge(kim, kimmy)) == [in_names]

    reply = attend(in_names, day: 1)
    expect excluded_by(reply) == [in_recall] and restored_by(reply) == [in_names]
    expect reply.json_at("restored") == manager().get("/sessions?study_id={names}").json_at("items")
    expect open_places(ann, recall) == [1, 1] and open_places(ann, names) == [0, 1]
  })
}

test "a session stays excluded until the last thing that spoils it is gone" {
  with_server(() => {
    _ = sample_lab.lab_after_a_merge()
    seen = [3, 4].map(day => expose(1, sample_lab.faces, day).int_at("id"))
    expect outcome(remove_exposure(1, seen[0])) == ([], [], [])
    expect outcome(take_back(sample_lab.in_recall)) == ([], [], [])
    expect outcome(remove_exposure(1, seen[1])) == ([], [sample_lab.in_names], [])
  })
}

test "when a session's two causes are corrected at once, one of the corrections restores it" {
  with_server(() => {
    _ = sample_lab.lab_after_a_merge()
    seen = expose(1, sample_lab.faces, day: 3).int_at("id")
    replies = at_once(() => take_back(sample_lab.in_recall), () => remove_exposure(1, seen))
    expect outcome(replies[0]).1 + outcome(replies[1]).1 == [sample_lab.in_names]
  })
}
