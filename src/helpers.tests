// What the scenes share. Each runs the real server beside an empty database, on a simulated network
// and a clock that starts on 2027-03-01.
import json { Json }
import keys { FakeKeys }
import sql
import tasks
import server/db { Schema }
import server/scenarios { Reply, TestClient, as_user }
import server/test_db
import ./database
import ./main

const manager_token: Str = "the manager's token for tests"

// The test database accepts any client, so its password is empty.
pub fn test_keys() -> FakeKeys {
  FakeKeys.with_keys([("DATABASE_URL", "".bytes), ("MANAGER_TOKEN", manager_token.bytes)])
}

pub fn with_server(scene: fn()) { test_db.run(main.main, database.Migrations.steps, scene) }

// Sends the statements in one transaction, around the server.
pub fn run_sql(statements: [sql.Statement]) {
  with db.Pool = db.new_pool(), db.Db = test_db.of_scene() {
    db.transaction(tx => for statement in statements { tx.execute(statement) })
  }
}

// This searches every table, including any that's added later, and Postgres's samples of them.
pub fn is_stored(text: Str) -> Bool {
  dump = test_db.rows("""
    select schema_to_xml('public', false, false, '')::text
      || array(select concat(most_common_vals, histogram_bounds, most_common_elems)
        from pg_stats where schemaname = 'public')::text
    """)[0][0]
  (dump else panic("the dump is never null")).contains(text)
}

pub fn with_token(name: Str, token: Str) -> TestClient {
  as_user(name).with_header("authorization", "Bearer {token}")
}

pub fn manager() -> TestClient { with_token("manager", manager_token) }

// The manager, sending this idempotency key.
pub fn with_key(key: Str) -> TestClient { manager().with_header("idempotency-key", key) }

// Returns the account's id, and a client who has its token.
pub fn add_user(name: Str, role: Str) -> (Int, TestClient) {
  body = json.object().put("name", name).put("role", role).finish()
  id = manager().post("/accounts", body).int_at("id")
  (id, with_token(name, manager().post("/accounts/{id}/token", "").text_at("token")))
}

pub fn add_researcher(name: Str) -> TestClient { add_user(name, "researcher").1 }

pub fn try_add_set(name: Str) -> Reply {
  manager().post("/picture-sets", json.object().put("name", name).finish())
}

pub fn add_set(name: Str) -> Int { try_add_set(name).int_at("id") }

pub fn is_taken(name: Str) -> Bool { refusal_in(try_add_set(name)) == (409, "name_taken") }

data SetUse is Json { picture_set_id: Int, must_be_unfamiliar: Bool }

pub fn study_json(
  unfamiliar: [Int] = [],
  also_shows: [Int] = [],
  orders: [Str] = ["AB", "BA"],
  places: Int = 2,
  name: Str = "Recall",
) -> Text {
  sets = unfamiliar.map(id => SetUse { picture_set_id: id, must_be_unfamiliar: true })
    + also_shows.map(id => SetUse { picture_set_id: id, must_be_unfamiliar: false })
  json.object()
    .put("name", name)
    .put("picture_sets", sets)
    .put("task_orders", orders)
    .put("places_per_order", places)
    .finish()
}

pub fn add_study(
  researcher: TestClient,
  unfamiliar: [Int] = [],
  also_shows: [Int] = [],
  orders: [Str] = ["AB", "BA"],
  places: Int = 2,
) -> Int {
  researcher.post("/studies", study_json(unfamiliar, also_shows, orders, places)).int_at("id")
}

pub fn add_sign_up(name: Str, address: Str) -> Reply {
  manager().post("/volunteers", json.object().put("name", name).put("address", address).finish())
}

pub fn sign_up(name: Str) -> Int {
  add_sign_up("{name} Park", "{name}@uni.example").int_at("id")
}

// The ids of the volunteers that a search finds.
pub fn search(text: Str) -> List<Int> {
  page = manager().get("/sign-ups?search={text.percent_encode()}")
  List.filled_by(page.int_at("items.size"), i => page.int_at("items.{i}.volunteer_id"))
}

// Days count from 2027-01-01, so the first 59 are over when a scene starts.
pub fn start_of(day: Int) -> Moment { Moment.from_seconds(1_798_761_600) + 24h * (day - 1) }

pub fn book_at(volunteer: Int, study: Int, time: Str, client: TestClient? = none) -> Reply {
  body = json.object().put("volunteer_id", volunteer).put("study_id", study).put("starts_at", time)
  (client else manager()).post("/sessions", body.finish())
}

pub fn book(volunteer: Int, study: Int, day: Int, client: TestClient? = none) -> Reply {
  book_at(volunteer, study, "{start_of(day)}", client)
}

fn send_attendance(method: Str, session: Int, time: Str) -> Reply {
  body = json.object().put("started_at", time).finish()
  manager().call(method, "/sessions/{session}/attendance", body)
}

pub fn attend_at(session: Int, time: Str) -> Reply { send_attendance("POST", session, time) }
pub fn attend(session: Int, day: Int) -> Reply { attend_at(session, "{start_of(day)}") }

pub fn redate_at(session: Int, time: Str) -> Reply { send_attendance("PUT", session, time) }
pub fn redate(session: Int, day: Int) -> Reply { redate_at(session, "{start_of(day)}") }

pub fn take_back(session: Int) -> Reply { manager().delete("/sessions/{session}/attendance") }

// Books a session and records that it took place. Returns its id.
pub fn take_part(volunteer: Int, study: Int, day: Int) -> Int {
  id = book(volunteer, study, day).int_at("id")
  expect attend(id, day).status() == 200
  id
}

// Records that the volunteer saw the picture set, outside any session.
pub fn expose_at(volunteer: Int, set: Int, time: Str, client: TestClient? = none) -> Reply {
  body = json.object().put("picture_set_id", set).put("seen_at", time).finish()
  (client else manager()).post("/volunteers/{volunteer}/exposures", body)
}

pub fn expose(volunteer: Int, set: Int, day: Int, client: TestClient? = none) -> Reply {
  expose_at(volunteer, set, "{start_of(day)}", client)
}

pub fn remove_exposure(volunteer: Int, exposure: Int) -> Reply {
  manager().delete("/volunteers/{volunteer}/exposures/{exposure}")
}

// The ids of the items in one of a reply's lists.
pub fn ids_in(reply: Reply, list: Str) -> List<Int> {
  List.filled_by(reply.int_at("{list}.size"), i => reply.int_at("{list}.{i}.id"))
}

// The ids of the sessions that a recheck has excluded.
pub fn excluded_by(reply: Reply) -> List<Int> { ids_in(reply, "excluded") }

data Listed is Json { id: Int, spare: Bool }

// The ids of the lab's spares, as the manager sees them.
pub fn spare_ids() -> List<Int> {
  listed = json.decode<List<Listed>>(manager().get("/sessions").json_at("items"))
  listed.filter(session => session.spare).map(session => session.id)
}

pub fn restored_by(reply: Reply) -> List<Int> { ids_in(reply, "restored") }

// The ids in a correction's `excluded`, `restored` and `at_risk`.
pub fn outcome(reply: Reply) -> (List<Int>, List<Int>, List<Int>) {
  expect reply.status() == 200
  (excluded_by(reply), restored_by(reply), ids_in(reply, "at_risk"))
}

pub fn refusal_in(reply: Reply) -> (Int, Text) { (reply.status(), reply.text_at("code")) }

// How many places are open in each of the study's task orders.
pub fn open_places(researcher: TestClient, study: Int) -> List<Int> {
  needs = researcher.get("/studies/{study}/needs")
  List.filled_by(needs.int_at("task_orders.size"), i => needs.int_at("task_orders.{i}.open"))
}

// The statuses of the study's sessions, sorted.
pub fn statuses(researcher: TestClient, study: Int) -> List<Text> {
  page = researcher.get("/studies/{study}/sessions")
  List.filled_by(page.int_at("items.size"), i => page.text_at("items.{i}.status")).sorted()
}

pub fn merge(kept: Int, duplicate: Int, client: TestClient? = none) -> Reply {
  body = json.object().put("duplicate_id", duplicate).finish()
  (client else manager()).post("/volunteers/{kept}/merge", body)
}

data Unmerge is Json { duplicate_id: Int, session_ids: List<Int>? }

pub fn unmerge(
  kept: Int,
  duplicate: Int,
  sessions: [Int] = [],
  client: TestClient? = none,
) -> Reply {
  session_ids: List<Int>? = if sessions.is_empty() { none } else { copy sessions }
  body = json.encode(Unmerge { duplicate_id: duplicate, session_ids })
  (client else manager()).post("/volunteers/{kept}/unmerge", body)
}

pub fn merged_ids(volunteer: Int) -> List<Int> {
  json.decode<List<Int>>(manager().get("/volunteers/{volunteer}").json_at("merged_ids"))
}

pub fn erase(volunteer: Int) -> Reply { manager().delete("/volunteers/{volunteer}") }

// Calls `send` with each index at once, in many orders of the server's tasks.
pub fn all_at_once<T: Owned>(count: Int, send: concurrent fn(Int) -> T) -> List<T> {
  simulate(only: [], () => tasks.map_index(count, send))
}

pub fn at_once<T: Owned>(first: concurrent fn() -> T, second: concurrent fn() -> T) -> List<T> {
  all_at_once(2, i => if i == 0 { first() } else { second() })
}
