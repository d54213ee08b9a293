// Runs a small, busy lab on the server and on a plain model, and compares them after each step. The
// model follows the words of SPEC.md, README.md and NOTES.md. Unlike the server, it compares every
// pair of sessions, and keeps a tally of each task order's open places.
import json { Json }
import keys
import random { Rng }
import server/scenarios { Reply, TestClient }
import ./helpers {
  add_researcher, add_set, add_study, excluded_by, ids_in, manager, open_places, restored_by,
  sign_up, with_server,
}

with scenarios
with Keys, keys.KeyChecks = helpers.test_keys()

data Reason { picture_set_id: Int, code: Text? }
Reason is Json { writes_null = true }

// A session as its study's researcher sees it.
data Coded { code: Text, task_order: Text, status: Text, reason: Reason? = none }
Coded is Json { writes_null = true }

data ModelStudy {
  id: Int,
  researcher: TestClient,
  unfamiliar: List<Int>,
  shows: List<Int>,
  orders: List<Text>,
  open: List<Int>,
  withdrawn: List<Coded> = [],
}

// The index of the first task order that has the most open places.
fn ModelStudy.next_order(self) -> Int {
  var best = 0
  for order, open in @open {
    if open > @open[best] { best = order }
  }

  best
}

// `study` and `order` are indexes.
data ModelSession {
  id: Int,
  person: Int,
  study: Int,
  order: Int,
  day: Int,
  code: Text = "",
  attended: Bool = false,
  excluded: Bool = false,
  spare: Bool = false,
}

fn ModelSession.status(self) -> Text {
  if @excluded { return "excluded" }
  if @spare { "spare" } else if @attended { "attended" } else { "booked" }
}

fn ModelSession.holds_place(self) -> Bool { not @excluded and not @spare }
fn ModelSession.is_booking_that_counts(self) -> Bool { not @excluded and not @attended }

data ModelSignUp { person: Int, signed_up_as: Int, address: Text }
data ModelExposure { id: Int, person: Int, set: Int, day: Int }

// What a duplicate had when it was merged, less what has left since. `ids` has its own id too.
data ModelMerge { duplicate: Int, ids: List<Int>, sessions: List<Int>, exposures: List<Int> }

data Lab {
  sets: List<Int>,
  studies: List<ModelStudy> = [],
  people: List<Int> = [],
  retired_ids: List<Int> = [],
  sign_ups: List<ModelSignUp> = [],
  sessions: List<ModelSession> = [],
  exposures: List<ModelExposure> = [],
  merges: List<ModelMerge> = [],
}

fn Lab.order_of(self, session: ModelSession) -> Text {
  @studies[session.study].orders[session.order]
}

fn Lab.coded(self, session: ModelSession, status: Str) -> Coded {
  Coded { code: session.code, task_order: @order_of(session), status }
}

// `first` comes before the same person's `second`, and shows pictures that it needs unfamiliar.
fn Lab.repeats(self, first: ModelSession, second: ModelSession) -> Bool {
  first.person == second.person
    and (first.day, first.id) < (second.day, second.id)
    and @studies[first.study].shows.any(set => @studies[second.study].unfamiliar.has(set))
}

// The person's attended sessions that showed the set before this one.
fn Lab.showings(self, set: Int, session: ModelSession) -> List<ModelSession> {
  @sessions.filter(first => {
    first.attended
      and first.person == session.person
      and (first.day, first.id) < (session.day, session.id)
      and @studies[first.study].shows.has(set)
  })
}

// The reason that someone gets who may see the codes in these studies, given by their indexes.
fn Lab.reason(self, session: ModelSession, visible: [Int]) -> Reason? {
  if not session.excluded { return none }
  familiar = @studies[session.study].unfamiliar.filter(set => {
    not @showings(set, session).is_empty() or @exposures.any(seen => {
      seen.person == session.person and seen.set == set and seen.day < session.day
    })
  })

  picture_set_id = familiar.min() else panic("an excluded session is spoiled")
  showings = @showings(picture_set_id, session)
  if showings.min_by(first => (first.day, first.id)) is some(first) and visible.has(first.study) {
    return Reason { picture_set_id, code: first.code }
  }

  Reason { picture_set_id, code: none }
}

fn Lab.is_spoiled(self, session: ModelSession) -> Bool {
  by_session = @sessions.any(first => first.attended and @repeats(first, session))
  by_exposure = @exposures.any(seen => {
    seen.person == session.person
      and seen.day < session.day
      and @studies[session.study].unfamiliar.has(seen.set)
  })

  by_session or by_exposure
}

fn Lab.is_at_risk(self, session: ModelSession) -> Bool {
  session.is_booking_that_counts()
    and @sessions.any(first => first.is_booking_that_counts() and @repeats(first, session))
}

fn Lab.reopen(edit self, session: ModelSession) {
  if session.holds_place() { @studies[session.study].open[session.order] += 1 }
}

// Offers a place to each attended spare, and then to each spare booking, in the order booked.
fn Lab.seat_spares(edit self) {
  for attended in [true, false] {
    for edit session in @sessions {
      edit open = @studies[session.study].open[session.order]
      if session.spare and session.attended == attended and open > 0 {
        session.spare = false
        open -= 1
      }
    }
  }
}

// Goes over every session in the lab, and returns the ids of those that it excludes and restores.
fn Lab.recheck(edit self) -> (List<Int>, List<Int>) {
  var excluded = List<Int>(), restored = List<Int>()
  for index, session in copy @sessions {
    if @is_spoiled(session) and not session.excluded {
      @reopen(session)
      @sessions[index] = ModelSession { ..copy session, excluded: true, spare: false }
      excluded.push(session.id)
    } else if session.excluded and not @is_spoiled(session) {
      @sessions[index] = ModelSession { ..copy session, excluded: false, spare: true }
      restored.push(session.id)
    }
  }

  @seat_spares()
  (excluded, restored)
}

// The reply lists what the model's own recheck changes, and says which of those are spares.
fn Lab.compare_changes(edit self, reply: Reply) {
  expect @recheck() == (excluded_by(reply), restored_by(reply))
  for at, id in restored_by(reply) {
    is_spare = @sessions.any(session => session.id == id and session.spare)
    expect reply.json_at("restored.{at}.spare") == "{is_spare}"
  }
}

fn Lab.sign_up(edit self, name: Str) {
  person = sign_up(name)
  @people.push(person)
  @sign_ups.push(ModelSignUp { person, signed_up_as: person, address: "{name}@uni.example" })
}

fn Lab.book(edit self, person: Int, study: Int, day: Int) {
  reply = helpers.book(person, @studies[study].id, day)
  order = @studies[study].next_order()
  booking = ModelSession { id: Int.max_value(), person, study, order, day }
  is_in_study = @sessions.any(
    other => other.person == person
      and other.study == study
      and (other.attended or not other.excluded)
  )

  if is_in_study {
    expect reply.text_at("code") == "already_in_study"
  } else if @studies[study].open[order] == 0 {
    expect reply.text_at("code") == "study_full"
  } else if @is_spoiled(booking) or @is_at_risk(booking) {
    expect reply.text_at("code") == "already_exposed"
  } else if @sessions.any(other => other.is_booking_that_counts() and @repeats(booking, other)) {
    expect reply.text_at("code") == "would_spoil"
  } else {
    expect reply.text_at("task_order") == @studies[study].orders[order]
    @sessions.push(ModelSession { ..booking, id: reply.int_at("id"), code: reply.text_at("code") })
    @studies[study].open[order] -= 1
  }
}

fn Lab.attend(edit self, index: Int, day: Int) {
  reply = helpers.attend(@sessions[index].id, day)
  if @sessions[index].attended {
    expect reply.status() == 409
    return
  }

  @sessions[index].attended = true
  @sessions[index].day = day
  @compare_changes(reply)
}

fn Lab.compare_correction(edit self, reply: Reply, people: [Int]) {
  @compare_changes(reply)
  at_risk = @sessions.filter(session => people.has(session.person) and @is_at_risk(session))
  expect ids_in(reply, "at_risk") == at_risk.map(session => session.id)
}

// Changes an attendance to this day, or with none takes it back.
fn Lab.correct_attendance(edit self, index: Int, day: Int?) {
  ModelSession { id, person, attended, .. } = @sessions[index]
  reply = if day is some(new) { helpers.redate(id, new) } else { helpers.take_back(id) }
  if not attended {
    expect helpers.refusal_in(reply) == (409, "not_attended")
    return
  }

  if day is some(new) { @sessions[index].day = new } else { @sessions[index].attended = false }
  @compare_correction(reply, [person])
}

fn Lab.expose(edit self, person: Int, set: Int, day: Int) {
  reply = helpers.expose(person, set, day)
  expect reply.status() == 201
  @exposures.push(ModelExposure { id: reply.int_at("id"), person, set, day })
  expect @recheck() == (excluded_by(reply), [])
}

fn Lab.remove_exposure(edit self, index: Int) {
  seen = @exposures.remove(index)
  @compare_correction(helpers.remove_exposure(seen.person, seen.id), [seen.person])
}

fn Lab.cancel(edit self, index: Int) {
  session = @sessions[index]
  expect manager().delete("/sessions/{session.id}").status()
    == if session.attended { 409 } else { 204 }
  if not session.attended { @reopen(@sessions.remove(index)) }
  @seat_spares()
}

fn Lab.ids_of(self, person: Int) -> List<Int> {
  @sign_ups.filter(entry => entry.person == person).map(entry => entry.signed_up_as)
}

fn Lab.sessions_of(self, person: Int) -> List<Int> {
  @sessions.filter(session => session.person == person).map(session => session.id)
}

fn Lab.exposures_of(self, person: Int) -> List<Int> {
  @exposures.filter(seen => seen.person == person).map(seen => seen.id)
}

fn Lab.give(edit self, brought: ModelMerge, person: Int) {
  for edit session in @sessions {
    if brought.sessions.has(session.id) { session.person = person }
  }

  for edit entry in @sign_ups {
    if brought.ids.has(entry.signed_up_as) { entry.person = person }
  }

  for edit seen in @exposures {
    if brought.exposures.has(seen.id) { seen.person = person }
  }
}

fn Lab.merge(edit self, kept: Int, duplicate: Int) {
  brought = ModelMerge {
    duplicate,
    ids: @ids_of(duplicate),
    sessions: @sessions_of(duplicate),
    exposures: @exposures_of(duplicate),
  }

  @give(brought, kept)
  @merges.push(brought)
  @people.retain(person => person != duplicate)
  @retired_ids.push(duplicate)
  reply = helpers.merge(kept, duplicate)
  expect @recheck() == (excluded_by(reply), [])
  at_risk = @sessions.filter(session => session.person == kept and @is_at_risk(session))
  expect ids_in(reply, "at_risk") == at_risk.map(session => session.id)
  @erase_retired_ids()
  @compare_register()
}

// Undoes one of the merges, and names some of the volunteer's sessions.
fn Lab.unmerge(edit self, edit rng: Rng) {
  var leaving = @merges.remove(rng.below(@merges.size))
  duplicate = leaving.duplicate
  kept = @people.filter(person => @ids_of(person).has(duplicate))[0]
  named = @sessions_of(kept).filter(_ => rng.below(4) == 0)
  leaving.sessions.extend(named)
  @give(leaving, duplicate)

  for edit staying in @merges {
    if leaving.ids.has(staying.duplicate) { continue }
    staying.ids.retain(id => not leaving.ids.has(id))
    staying.sessions.retain(id => not leaving.sessions.has(id))
    staying.exposures.retain(id => not leaving.exposures.has(id))
  }

  @people.push(duplicate)
  @retired_ids.retain(id => id != duplicate)
  @compare_correction(helpers.unmerge(kept, duplicate, named), [kept, duplicate])
  @erase_retired_ids()
  @compare_register()
}

fn Lab.erase(edit self, leaver: Int) {
  ids = @ids_of(leaver)
  @merges.retain(brought => not ids.has(brought.duplicate))
  theirs = @sessions.filter(session => session.person == leaver)
  reply = helpers.erase(leaver)
  reopened = List.filled_by(reply.int_at("reopened.size"), i => {
    (reply.int_at("reopened.{i}.study_id"), reply.text_at("reopened.{i}.task_order"))
  })

  held = theirs.filter(session => session.holds_place())
  expect reopened == held.map(session => (@studies[session.study].id, @order_of(session))).sorted()
  for session in theirs {
    @reopen(session)
    @studies[session.study].withdrawn.push(@coded(session, "withdrawn"))
  }

  @sessions.retain(session => session.person != leaver)
  @seat_spares()
  @sign_ups.retain(entry => entry.person != leaver)
  @exposures.retain(seen => seen.person != leaver)
  @people.retain(person => person != leaver)
  @retired_ids.push(leaver)
  @erase_retired_ids()
  @compare_register()
}

fn Lab.take_step(edit self, edit rng: Rng) {
  rng.shuffle(edit @people)
  (person, other, day) = (@people[0], @people[1], 1 + rng.below(4))
  match rng.below(26) {
    0 => @erase(person)
    1..=3 => @merge(person, other)
    4 if not @sessions.is_empty() => @cancel(rng.below(@sessions.size))
    5..=8 if not @sessions.is_empty() => @attend(rng.below(@sessions.size), day)
    9..=10 => @expose(person, @sets[rng.below(@sets.size)], day)
    11..=12 if not @sessions.is_empty() => @correct_attendance(rng.below(@sessions.size), day)
    13..=14 if not @sessions.is_empty() => @correct_attendance(rng.below(@sessions.size), none)
    15..=16 if not @exposures.is_empty() => @remove_exposure(rng.below(@exposures.size))
    17..=18 if not @merges.is_empty() => @unmerge(edit rng)
    else => @book(person, rng.below(@studies.size), day)
  }
}

// The study's list, in the order of its codes, as someone gets it who may see the `visible` ones.
fn Lab.list(self, study: Int, visible: [Int]) -> Text {
  current = @sessions.filter(session => session.study == study).map(session => Coded {
    ..@coded(session, session.status()),
    reason: @reason(session, visible),
  })

  json.encode((@studies[study].withdrawn + current).sorted_by(coded => coded.code[..]))
}

// Each researcher sees their study's open places, and only their own studies' codes.
fn Lab.compare_studies(self) {
  all = List.filled_by(@studies.size, index => index)
  for index, study in @studies {
    expect open_places(study.researcher, study.id) == study.open

    path = "/studies/{study.id}/sessions"
    own = all.filter(other => @studies[other].researcher.name == study.researcher.name)
    expect study.researcher.get(path).json_at("items") == @list(index, own)
    expect manager().get(path).json_at("items") == @list(index, all)
  }
}

// An erasure only finds nobody if the address that signed up under that id is gone. Otherwise it
// says who has that now.
fn Lab.erase_retired_ids(self) {
  for id in @retired_ids {
    reply = helpers.erase(id)
    if @sign_ups.first_where(entry => entry.signed_up_as == id) is some(kept) {
      expect reply.status() == 409 and reply.text_at("error").ends_with(" {kept.person}.")
    } else {
      expect reply.status() == 404
    }
  }
}

// The manager sees whose each address, code, exposure and merged id is. An id that has left the
// register never looks like someone with no sessions.
fn Lab.compare_register(self) {
  expect owners("/sign-ups", "address") == @sign_ups.map(entry => (entry.person, entry.address))
  expect owners("/sessions", "code") == @sessions.map(session => (session.person, session.code))
  for person in @people {
    shown = manager().get("/volunteers/{person}")
    expect ids_in(shown, "exposures") == @exposures_of(person)
    expect shown.json_at("merged_ids") == json.encode(@ids_of(person).filter(id => id != person))
    expect ids_in(manager().get("/sessions?volunteer_id={person}"), "items") == @sessions_of(person)
  }

  for id in @retired_ids {
    expect manager().get("/sessions?volunteer_id={id}").status() == 404
  }
}

// For each item of a list, its volunteer and the value of `field`.
fn owners(path: Str, field: Str) -> List<(Int, Text)> {
  page = json.parse(manager().get(path).body)
  var found = List<(Int, Text)>()
  for item in page.at("items").items() {
    found.push((item.at("volunteer_id").int(), item.at(field).text()))
  }

  found
}

fn Lab.add_study(
  edit self,
  researcher: TestClient,
  unfamiliar: [Int],
  also_shows: [Int],
  orders: [Str],
  places: Int,
) {
  id = add_study(researcher, unfamiliar, also_shows, orders, places)
  @studies.push(ModelStudy {
    id,
    researcher,
    unfamiliar: copy unfamiliar,
    shows: unfamiliar + also_shows,
    orders: orders.map(name => copy name),
    open: List.filled(orders.size, places),
  })
}

fn Lab.run(edit self, edit rng: Rng, steps: Int) {
  for step in 0..steps {
    while @people.size < 4 { @sign_up("v{step}-{@people.size}") }
    @take_step(edit rng)
    @compare_studies()
  }
}

test "the server agrees with a plain model of the lab" (seed: u64) {
  set_time_limit(5m)
  with_server(() => {
    (ann, bo) = (add_researcher("ann"), add_researcher("bo"))
    (faces, houses) = (add_set("Faces"), add_set("Houses"))
    var lab = Lab { sets: [faces, houses] }, rng = random.new(seed)

    // Most task orders aren't listed by name, and studies have some of their names in common.
    lab.add_study(ann, unfamiliar: [faces], also_shows: [], orders: ["AB", "BA"], places: 1)
    lab.add_study(bo, unfamiliar: [faces], also_shows: [houses], orders: ["B", "C", "A"], places: 2)
    lab.add_study(bo, unfamiliar: [houses], also_shows: [], orders: ["C", "A", "D", "B"], places: 2)
    lab.add_study(ann, unfamiliar: [], also_shows: [faces], orders: ["BA", "AB"], places: 3)

    lab.run(edit rng, steps: 80)
  })
}

// Spares are rare in the lab above. This one starts with two full task orders, each of which has
// four excluded sessions that are easy to restore.
test "the server agrees with the model in a lab that's short of places" (seed: u64) {
  set_time_limit(5m)
  with_server(() => {
    (ann, faces) = (add_researcher("ann"), add_set("Faces"))
    var lab = Lab { sets: [faces] }, rng = random.new(seed)
    for study in 0..2 {
      lab.add_study(ann, unfamiliar: [faces], also_shows: [], orders: ["AB"], places: 2)
      for i in 0..6 {
        lab.sign_up("s{study}-{i}")
        newest = lab.people.size - 1
        lab.book(lab.people[newest], study, day: 2)
        if rng.below(2) == 0 { lab.attend(newest, day: 2) }
        if i < 4 { lab.expose(lab.people[newest], faces, day: 1) }
      }
    }

    for _ in 0..4 { lab.remove_exposure(rng.below(lab.exposures.size)) }
    lab.run(edit rng, steps: 30)
  })
}
