// Each test runs two labs that differ in one secret. Whatever route a researcher calls, their
// replies have to be the same in both, byte for byte.
import json
import keys
import server/scenarios { TestClient }
import server/two_worlds
import ./helpers {
  add_researcher, add_set, add_study, attend, book, erase, excluded_by, expose, manager, merge,
  redate, remove_exposure, restored_by, sign_up, spare_ids, take_back, take_part, unmerge,
  with_server,
}

with scenarios
with Keys, keys.KeyChecks = helpers.test_keys()

// Reads a study's sessions one to a page, so that each `next` is compared. Returns how many it has.
fn count_pages(researcher: TestClient, study: Int) -> Int {
  path = "/studies/{study}/sessions?limit=1"
  var page = researcher.get(path), count = 1
  while json.parse(page.body).at("next").opt_text() is some(next) {
    page = researcher.get("{path}&after={next}")
    count += 1
  }

  count
}

test "a researcher can't tell whether their volunteer is also in someone else's study" {
  set_time_limit(5m)
  two_worlds.run(with_server, worlds => {
    (ann, bo, kim, lee) =
      (add_researcher("ann"), add_researcher("bo"), sign_up("kim"), sign_up("lee"))
    anns = add_study(ann, unfamiliar: [add_set("Faces")])
    bos = add_study(bo, unfamiliar: [add_set("Houses")])
    _ = take_part(kim, bos, day: 1)
    _ = worlds.secretly_either(
      owner: manager(),
      outsiders: [ann, bo],
      () => book(kim, anns, day: 2),
      () => book(lee, anns, day: 2),
    )
  })
}

// main.stet proves that these are for managers, and the test above has researchers try them. Trying
// each again for every secret below would take minutes.
const managers_writes: [Str] = [
  "POST /accounts",
  "POST /accounts/:id/token",
  "POST /picture-sets",
  "POST /volunteers",
  "POST /volunteers/:id/merge",
  "POST /volunteers/:id/unmerge",
  "POST /volunteers/:id/exposures",
  "DELETE /volunteers/:id/exposures/:exposure_id",
  "DELETE /volunteers/:id",
  "POST /sessions",
  "POST /sessions/:id/attendance",
  "PUT /sessions/:id/attendance",
  "DELETE /sessions/:id/attendance",
  "DELETE /sessions/:id",
]

type Elsewhere =
  | booking
  | cancellation
  | attendance
  | merge_keeping_mine
  | merge_keeping_theirs
  | erasure
  | exposure
  | unmerging

test "a researcher can't tell what happens in someone else's study" {
  set_time_limit(5m)
  event = each(Elsewhere.all)
  two_worlds.run(with_server, worlds => {
    (ann, bo, houses) = (add_researcher("ann"), add_researcher("bo"), add_set("Houses"))

    // Bo's study can spoil a session in Ann's, but not the other way around.
    anns = add_study(ann, unfamiliar: [houses])
    bos = add_study(bo, unfamiliar: [add_set("Faces")], also_shows: [houses], places: 3)
    (kim, kimmy, lee, max) = (sign_up("kim"), sign_up("kimmy"), sign_up("lee"), sign_up("max"))
    for volunteer in [kim, lee] { _ = take_part(volunteer, bos, day: 3) }
    kimmys = take_part(kimmy, anns, day: 4)
    lees = book(lee, anns, day: 2).int_at("id")
    if event is :unmerging { expect excluded_by(merge(kim, kimmy)) == [kimmys] }

    reply = worlds.secretly(owner: manager(), outsiders: [bo], () => match event {
      :booking => book(max, anns, day: 1)
      :cancellation => manager().delete("/sessions/{lees}")
      :attendance => attend(lees, day: 4)
      :merge_keeping_mine => merge(kim, kimmy)
      :merge_keeping_theirs => merge(kimmy, kim)
      :erasure => erase(kimmy)
      :exposure => expose(lee, houses, day: 1)
      :unmerging => unmerge(kim, kimmy)
    })

    match event {
      :attendance | :exposure => { expect excluded_by(reply) == [lees] }
      :merge_keeping_mine | :merge_keeping_theirs => { expect excluded_by(reply) == [kimmys] }
      :unmerging => { expect restored_by(reply) == [kimmys] }
      else => { expect reply.status() < 300 }
    }

    // Bo's study goes on, in case its later codes, task orders or pages give the secret away. The
    // last page has no `next`, so two of the new sessions have to stay.
    noor = sign_up("noor")
    for volunteer in [max, noor, sign_up("omar")] {
      expect book(volunteer, bos, day: 5).status() == 201
    }

    expect erase(noor).status() == 200
    expect count_pages(bo, bos) == 5
  }, except: managers_writes)
}

type AboutMine = when_it_was | whose_codes | whose_study_spoiled_it | merge_or_exposure

// A reason does link two of a researcher's own codes, if one of those sessions spoiled the other.
test "a researcher can't tell when a session was, whose codes are whose, or what spoiled one elsewhere" {
  set_time_limit(5m)
  secret = each(AboutMine.all)
  two_worlds.run(with_server, worlds => {
    (ann, bo, faces) = (add_researcher("ann"), add_researcher("bo"), add_set("Faces"))
    (recall, survey) = (add_study(bo, unfamiliar: [faces]), add_study(bo))
    (kim, lee, max) = (sign_up("kim"), sign_up("lee"), sign_up("max"))
    (noor, omar) = (sign_up("noor"), sign_up("omar"))
    _ = (take_part(kim, recall, day: 2), take_part(lee, recall, day: 3))
    _ = take_part(max, add_study(ann, also_shows: [faces]), day: 1)
    pat = sign_up("pat")
    _ = take_part(pat, add_study(add_researcher("cy"), unfamiliar: [faces]), day: 2)
    _ = take_part(noor, survey, day: 5)
    omars = book(omar, survey, day: 5).int_at("id")

    _ = match secret {
      :when_it_was => worlds.secretly_either(
        manager(),
        [bo],
        () => attend(omars, day: 4),
        () => attend(omars, day: 6),
      )
      :whose_codes => worlds.secretly(manager(), [bo], () => merge(noor, omar))
      :whose_study_spoiled_it =>
        worlds.secretly_either(manager(), [bo], () => merge(lee, pat), () => merge(lee, max))
      :merge_or_exposure => worlds.secretly_either(
        manager(),
        [bo],
        () => merge(lee, max),
        () => expose(lee, faces, day: 1),
      )
    }

    expect count_pages(bo, recall) == 2 and count_pages(bo, survey) == 2
  }, except: managers_writes)
}

type Correction = new_time | attendance_taken_back | exposure_removed

test "a researcher can't tell which correction restored a session" {
  set_time_limit(5m)
  correction = each(Correction.all)
  two_worlds.run(with_server, worlds => {
    (ann, bo, faces) = (add_researcher("ann"), add_researcher("bo"), add_set("Faces"))
    (kim, lee) = (sign_up("kim"), sign_up("lee"))
    recall = add_study(bo, unfamiliar: [faces], orders: ["AB"], places: 1)
    spoiled = take_part(kim, recall, day: 2)
    cause = if correction is :exposure_removed {
      expose(lee, faces, day: 1).int_at("id")
    } else {
      take_part(lee, add_study(ann, also_shows: [faces]), day: 1)
    }

    expect excluded_by(merge(kim, lee)) == [spoiled]
    expect book(sign_up("max"), recall, day: 3).status() == 201

    _ = worlds.secretly_either(
      manager(),
      [bo],
      () => unmerge(kim, lee),
      () => match correction {
        :new_time => redate(cause, day: 4)
        :attendance_taken_back => take_back(cause)
        :exposure_removed => remove_exposure(kim, cause)
      },
    )

    expect spare_ids() == [spoiled] and count_pages(bo, recall) == 2
  }, except: managers_writes)
}
