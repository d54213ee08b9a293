// Runs a small, busy lab on the server and on a plain model, and compares them after each step. The
// model follows the words of SPEC.md and NOTES.md. Unlike the server, it compares every pair of
// sessions, and keeps a tally of each task order's open places.
import random { Rng }
import server/scenarios { TestClient }
import ./helpers {
  add_researcher, add_set, add_study, excluded_by, manager, open_places, sign_up, statuses,
  with_server,
}

with scenarios
with Keys, keys.KeyChecks = helpers.test_keys()

data ModelStudy {
  id: Int,
  unfamiliar: List<Int>,
  shows: List<Int>,
  orders: List<Text>,
  open: List<Int>,
  withdrawn: Int = 0,
}

// The index of the first task order that has the most open places.
fn ModelStudy.next_order(self) -> Int {
  var best = 0
  for order, open in @open {
    if open > @open[best] { best = order }
  }

  best
}

// `study` and `order` are indexes.
data ModelSession {
  id: Int,
  person: Int,
  study: Int,
  order: Int,
  day: Int,
  attended: Bool = false,
  excluded: Bool = false,
}

data Lab {
  studies: List<ModelStudy> = [],
  people: List<Int> = [],
  sessions: List<ModelSession> = [],
}

fn Lab.is_spoiled(self, session: ModelSession) -> Bool {
  not session.excluded and @sessions.any(first => {
    is_exposure = first.attended or (not first.excluded and not session.attended)
    is_exposure
      and first.person == session.person
      and (first.day, first.id) < (session.day, session.id)
      and @studies[first.study].shows.any(set => @studies[session.study].unfamiliar.has(set))
  })
}

fn Lab.reopen(edit self, session: ModelSession) {
  if not session.excluded { @studies[session.study].open[session.order] += 1 }
}

// Excludes the earliest spoiled session until none is left, and returns their ids.
fn Lab.recheck(edit self) -> List<Int> {
  var ids = List<Int>()
  loop {
    spoiled = @sessions.filter(session => @is_spoiled(session))
    next = spoiled.min_by(session => (session.day, session.id)) else return ids.sorted()
    @reopen(next)
    for edit session in @sessions {
      if session.id == next.id { session.excluded = true }
    }

    ids.push(next.id)
  }
}

fn Lab.book(edit self, person: Int, study: Int, day: Int) {
  reply = helpers.book(person, @studies[study].id, day)
  order = @studies[study].next_order()
  booking = ModelSession { id: Int.max_value(), person, study, order, day }
  if_booked = Lab { ..copy self, sessions: @sessions + [booking] }
  is_in_study = @sessions.any(
    other => other.person == person
      and other.study == study
      and (other.attended or not other.excluded)
  )

  if is_in_study {
    expect reply.text_at("code") == "already_in_study"
  } else if @studies[study].open[order] == 0 {
    expect reply.text_at("code") == "study_full"
  } else if if_booked.is_spoiled(booking) {
    expect reply.text_at("code") == "already_exposed"
  } else if @sessions.any(other => if_booked.is_spoiled(other)) {
    expect reply.text_at("code") == "would_spoil"
  } else {
    expect reply.text_at("task_order") == @studies[study].orders[order]
    @sessions.push(ModelSession { ..booking, id: reply.int_at("id") })
    @studies[study].open[order] -= 1
  }
}

fn Lab.attend(edit self, index: Int, day: Int) {
  reply = helpers.attend(@sessions[index].id, day)
  if @sessions[index].attended {
    expect reply.status() == 409
    return
  }

  @sessions[index].attended = true
  @sessions[index].day = day
  expect excluded_by(reply) == @recheck()
}

fn Lab.cancel(edit self, index: Int) {
  session = @sessions[index]
  expect manager().delete("/sessions/{session.id}").status()
    == if session.attended { 409 } else { 204 }
  if not session.attended { @reopen(@sessions.remove(index)) }
}

fn Lab.merge(edit self, kept: Int, duplicate: Int) {
  for edit session in @sessions {
    if session.person == duplicate { session.person = kept }
  }

  @people.retain(person => person != duplicate)
  expect excluded_by(helpers.merge(kept, duplicate)) == @recheck()
}

fn Lab.erase(edit self, leaver: Int) {
  theirs = @sessions.filter(session => session.person == leaver)
  expect helpers.erase(leaver).int_at("reopened.size")
    == theirs.count(session => not session.excluded)
  for session in theirs {
    @reopen(session)
    @studies[session.study].withdrawn += 1
  }

  @sessions.retain(session => session.person != leaver)
  @people.retain(person => person != leaver)
}

fn Lab.take_step(edit self, edit rng: Rng) {
  rng.shuffle(edit @people)
  (person, other, day) = (@people[0], @people[1], 1 + rng.below(4))
  match rng.below(16) {
    0 => @erase(person)
    1..=3 => @merge(person, other)
    4 if not @sessions.is_empty() => @cancel(rng.below(@sessions.size))
    5..=8 if not @sessions.is_empty() => @attend(rng.below(@sessions.size), day)
    else => @book(person, rng.below(@studies.size), day)
  }
}

fn Lab.compare(self, researcher: TestClient) {
  for index, study in @studies {
    expect open_places(researcher, study.id) == study.open
    var expected = List<Text>.filled(study.withdrawn, "withdrawn")
    for session in @sessions.filter(each => each.study == index) {
      expected.push(
        if session.excluded { "excluded" } else if session.attended { "attended" } else { "booked" }
      )
    }

    expect statuses(researcher, study.id) == expected.sorted()
  }
}

fn Lab.add_study(
  edit self,
  researcher: TestClient,
  unfamiliar: [Int],
  also_shows: [Int],
  orders: [Str],
  places: Int,
) {
  id = add_study(researcher, unfamiliar, also_shows, orders, places)
  @studies.push(ModelStudy {
    id,
    unfamiliar: copy unfamiliar,
    shows: unfamiliar + also_shows,
    orders: orders.map(name => copy name),
    open: List.filled(orders.size, places),
  })
}

test "the server agrees with a plain model of the lab" (seed: u64) {
  set_time_limit(5m)
  with_server(() => {
    (ann, faces, houses) = (add_researcher("ann"), add_set("Faces"), add_set("Houses"))
    var lab = Lab {}, rng = random.new(seed)

    // Most task orders aren't listed by name, and studies have some of their names in common.
    lab.add_study(ann, unfamiliar: [faces], also_shows: [], orders: ["AB", "BA"], places: 1)
    lab.add_study(
      ann,
      unfamiliar: [faces],
      also_shows: [houses],
      orders: ["B", "C", "A"],
      places: 2,
    )
    lab.add_study(
      ann,
      unfamiliar: [houses],
      also_shows: [],
      orders: ["C", "A", "D", "B"],
      places: 2,
    )
    lab.add_study(ann, unfamiliar: [], also_shows: [faces], orders: ["BA", "AB"], places: 3)

    for step in 0..50 {
      while lab.people.size < 4 { lab.people.push(sign_up("v{step}-{lab.people.size}")) }
      lab.take_step(edit rng)
      lab.compare(ann)
    }
  })
}
