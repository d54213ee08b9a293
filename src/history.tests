import keys
import tasks
import server/db { Schema }
import server/scenarios
import server/test_db
import ./database { Migrations }
import ./main
import ./helpers {
  add_researcher, add_set, add_study, attend, book, erase, excluded_by, manager, sign_up, statuses,
  take_part, with_server,
}

with scenarios
with Keys, keys.KeyChecks = helpers.test_keys()

test "a booking is refused if it would be spoiled, or would spoil another" {
  with_server(() => {
    (ann, kim, faces) = (add_researcher("ann"), sign_up("kim"), add_set("Faces"))
    (recall, lineup) = (add_study(ann, unfamiliar: [faces]), add_study(ann, unfamiliar: [faces]))
    rating = add_study(ann, also_shows: [faces])

    expect book(kim, recall, day: 2).status() == 201
    expect book(kim, lineup, day: 3).text_at("code") == "already_exposed"
    expect book(kim, lineup, day: 2).text_at("code") == "already_exposed"
    expect book(kim, rating, day: 1).text_at("code") == "would_spoil"
    expect manager().get("/sessions").int_at("items.size") == 1

    expect book(kim, rating, day: 3).status() == 201
    expect book(sign_up("lee"), lineup, day: 3).status() == 201
  })
}

test "of two bookings at once for the same test pictures, only one is taken" {
  with_server(() => {
    (ann, kim, faces) = (add_researcher("ann"), sign_up("kim"), add_set("Faces"))
    studies = [add_study(ann, unfamiliar: [faces]), add_study(ann, unfamiliar: [faces])]
    expect tasks.map_index(2, i => book(kim, studies[i], day: i + 1).status()).sorted()
      == [201, 409]
  })
}

test "a session that took place early spoils the one that it overtook" {
  with_server(() => {
    (ann, kim, faces) = (add_researcher("ann"), sign_up("kim"), add_set("Faces"))
    recall = take_part(kim, add_study(ann, unfamiliar: [faces]), day: 2)
    rating = book(kim, add_study(ann, also_shows: [faces]), day: 3).int_at("id")
    expect excluded_by(attend(rating, day: 1)) == [recall]
  })
}

// The old version merged volunteer 2 into 1, and excluded session 2 because of booking 1.
test "an upgrade keeps an exclusion that a booking caused, and doesn't know an id merged before it" {
  test_db.run(
    main.main,
    Migrations.steps[..24],
    inserts: [
      """
        insert into picture_set values (1, 'Faces', 'faces');
        insert into study values (1, 1, 'Recall', 2);
        insert into study_set values (1, 1, true);
        insert into task_order values (1, 'AB', 0);
        insert into volunteer values (1);
        insert into sign_up values (1, 1, 'Kim', 'kim@a', 'kim@a'), (2, 1, 'K', 'k@a', 'k@a');
        insert into session values
          (1, 1, 1, 'AB', 'FIRST', '2027-01-02Z', false, false),
          (2, 1, 1, 'AB', 'SECOND', '2027-01-09Z', false, true)
        """,
    ],
    () => {
      expect manager().delete("/sessions/1").status() == 204
      expect excluded_by(attend(2, day: 9)) == []
      expect statuses(manager(), 1) == ["excluded"]

      expect manager().get("/volunteers/1").json_at("exposures") == "[]"
      expect erase(2).status() == 404 and erase(1).status() == 200
    },
  )
}
