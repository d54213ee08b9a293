// What the scenes share. Each runs the real server beside an empty database, on a simulated network
// and a clock that starts on 2027-03-01.
import json
import keys { FakeKeys }
import server/db { Schema }
import server/scenarios { TestClient, as_user }
import server/test_db
import ./database
import ./main

const manager_token: Str = "the manager's token for tests"

// The test database accepts any client, so its password is empty.
pub fn test_keys() -> FakeKeys {
  FakeKeys.with_keys([("DATABASE_URL", "".bytes), ("MANAGER_TOKEN", manager_token.bytes)])
}

pub fn with_server(scene: fn()) { test_db.run(main.main, database.Migrations.steps, scene) }

fn with_token(name: Str, token: Str) -> TestClient {
  as_user(name).with_header("authorization", "Bearer {token}")
}

pub fn manager() -> TestClient { with_token("manager", manager_token) }

pub fn add_researcher(name: Str) -> TestClient {
  body = json.object().put("name", name).put("role", "researcher").finish()
  id = manager().post("/accounts", body).int_at("id")
  with_token(name, manager().post("/accounts/{id}/token", "").text_at("token"))
}

pub fn add_set(name: Str) -> Int {
  manager().post("/picture-sets", json.object().put("name", name).finish()).int_at("id")
}
