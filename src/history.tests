import keys
import server/db { Schema }
import server/scenarios
import server/test_db
import ./database { Migrations }
import ./main
import ./helpers {
  add_researcher, add_set, add_study, all_at_once, attend, book, erase, excluded_by, ids_in,
  manager, merge, merged_ids, open_places, refusal_in, restored_by, sign_up, spare_ids, statuses,
  take_part, unmerge, with_server,
}

with scenarios
with Keys, keys.KeyChecks = helpers.test_keys()

test "a booking is refused if it would be spoiled, or would spoil another" {
  with_server(() => {
    (ann, kim, faces) = (add_researcher("ann"), sign_up("kim"), add_set("Faces"))
    (recall, lineup) = (add_study(ann, unfamiliar: [faces]), add_study(ann, unfamiliar: [faces]))
    rating = add_study(ann, also_shows: [faces])

    expect book(kim, recall, day: 2).status() == 201
    expect book(kim, lineup, day: 3).text_at("code") == "already_exposed"
    expect book(kim, lineup, day: 2).text_at("code") == "already_exposed"
    expect book(kim, rating, day: 1).text_at("code") == "would_spoil"
    expect manager().get("/sessions").int_at("items.size") == 1

    expect book(kim, rating, day: 3).status() == 201
    expect book(sign_up("lee"), lineup, day: 3).status() == 201
  })
}

test "of two bookings at once for the same test pictures, only one is taken" {
  with_server(() => {
    (ann, kim, faces) = (add_researcher("ann"), sign_up("kim"), add_set("Faces"))
    studies = [add_study(ann, unfamiliar: [faces]), add_study(ann, unfamiliar: [faces])]
    expect all_at_once(2, i => book(kim, studies[i], day: i + 1).status()).sorted() == [201, 409]
  })
}

test "a session that took place early spoils the one that it overtook" {
  with_server(() => {
    (ann, kim, faces) = (add_researcher("ann"), sign_up("kim"), add_set("Faces"))
    recall = take_part(kim, add_study(ann, unfamiliar: [faces]), day: 2)
    rating = book(kim, add_study(ann, also_shows: [faces]), day: 3).int_at("id")
    expect excluded_by(attend(rating, day: 1)) == [recall]
  })
}

test "an excluded booking that really started before what spoiled it is restored" {
  with_server(() => {
    (ann, kim, kimmy, faces) =
      (add_researcher("ann"), sign_up("kim"), sign_up("kimmy"), add_set("Faces"))
    recall = add_study(ann, unfamiliar: [faces], places: 1)
    names = add_study(ann, unfamiliar: [faces], places: 1)
    (in_recall, in_names) =
      (take_part(kim, recall, day: 2), book(kimmy, names, day: 9).int_at("id"))
    expect excluded_by(merge(kim, kimmy)) == [in_names]

    reply = attend(in_names, day: 1)
    expect excluded_by(reply) == [in_recall] and restored_by(reply) == [in_names]
    expect reply.json_at("restored") == manager().get("/sessions?study_id={names}").json_at("items")
    expect open_places(ann, recall) == [1, 1] and open_places(ann, names) == [0, 1]
  })
}

test "a restored session takes the place that the same request reopens" {
  with_server(() => {
    (ann, kim, kimmy) = (add_researcher("ann"), sign_up("kim"), sign_up("kimmy"))
    study = add_study(ann, unfamiliar: [add_set("Faces")], orders: ["AB"])
    (first, second) = (take_part(kim, study, day: 2), book(kimmy, study, day: 9).int_at("id"))
    expect excluded_by(merge(kim, kimmy)) == [second]
    expect book(sign_up("lee"), study, day: 9).status() == 201

    reply = attend(second, day: 1)
    expect excluded_by(reply) == [first] and restored_by(reply) == [second]
    expect spare_ids() == [] and open_places(ann, study) == [0]
  })
}

// The old version merged volunteer 2 into 1, and excluded session 2 because of booking 1.
test "an upgrade lifts an exclusion that a booking caused, and doesn't know an id merged before it" {
  test_db.run(
    main.main,
    Migrations.steps[..24],
    inserts: [
      """
        insert into picture_set values (1, 'Faces', 'faces');
        insert into study values (1, 1, 'Recall', 2);
        insert into study_set values (1, 1, true);
        insert into task_order values (1, 'AB', 0);
        insert into volunteer values (1);
        insert into sign_up values (1, 1, 'Kim', 'kim@a', 'kim@a'), (2, 1, 'K', 'k@a', 'k@a');
        insert into session values
          (1, 1, 1, 'AB', 'FIRST', '2027-01-02Z', false, false),
          (2, 1, 1, 'AB', 'SECOND', '2027-01-09Z', false, true)
        """,
    ],
    () => {
      expect statuses(manager(), 1) == ["booked", "booked"]
      expect manager().delete("/sessions/1").status() == 204
      expect excluded_by(attend(2, day: 9)) == []
      expect statuses(manager(), 1) == ["attended"]

      expect manager().get("/volunteers/1").json_at("exposures") == "[]"
      expect erase(2).status() == 404 and erase(1).status() == 200
    },
  )
}

// Each volunteer has one session in AB, which has three places, and only 1's isn't excluded. 2's is
// spoiled by an exposure, and 3's by an attendance in BA. Nothing spoils the others, nor 4's in BA.
test "an upgrade gives the open places to the sessions that it restores, attended ones first" {
  test_db.run(
    main.main,
    Migrations.steps[..31],
    inserts: [
      """
        insert into picture_set values (1, 'Faces', 'faces');
        insert into study values (1, 1, 'Recall', 3);
        insert into study_set values (1, 1, true);
        insert into task_order values (1, 'AB', 0), (1, 'BA', 1);
        insert into volunteer select generate_series(1, 6);
        insert into exposure values (1, 2, 1, '2027-01-02Z'), (2, 4, 1, '2027-01-09Z');
        insert into session values
          (2, 2, 1, 'AB', 'B', '2027-01-09Z', true, true),
          (3, 3, 1, 'AB', 'C', '2027-01-09Z', true, true),
          (4, 4, 1, 'AB', 'D', '2027-01-09Z', false, true),
          (5, 5, 1, 'AB', 'E', '2027-01-02Z', false, true),
          (6, 6, 1, 'AB', 'F', '2027-01-09Z', true, true),
          (7, 1, 1, 'AB', 'A', '2027-01-09Z', false, false),
          (8, 3, 1, 'BA', 'G', '2027-01-02Z', true, false),
          (9, 4, 1, 'BA', 'H', '2027-01-09Z', false, true)
        """,
    ],
    () => {
      expect spare_ids() == [5] and open_places(manager(), 1) == [0, 1]
      expect statuses(manager(), 1)
        == ["attended", "attended", "booked", "booked", "booked", "excluded", "excluded", "spare"]
    },
  )
}

// The old version merged volunteer 3 into 2.
test "a merge from before the upgrade can't be undone, but its id goes back with a later one" {
  test_db.run(
    main.main,
    Migrations.steps[..31],
    inserts: [
      """
        insert into volunteer values (1), (2);
        insert into sign_up values
          (1, 1, 'Lee', 'lee@a', 'lee@a'), (2, 2, 'Kim', 'kim@a', 'kim@a'), (3, 2, 'K', 'k@a', 'k@a');
        insert into former_id values (3, 2)
        """,
    ],
    () => {
      expect merged_ids(2) == [] and refusal_in(unmerge(2, 3)) == (409, "not_merged")
      expect merge(1, 2).status() == 200
      expect merged_ids(1) == [2] and refusal_in(unmerge(1, 3)) == (409, "not_merged")

      expect unmerge(1, 2).status() == 200
      expect ids_in(manager().get("/volunteers/2"), "sign_ups") == [2, 3]
      expect merged_ids(2) == [] and erase(3).contains("volunteer 2.")
    },
  )
}
