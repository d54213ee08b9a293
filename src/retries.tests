// How long a reply is kept for a retry.
import keys
import server/scenarios { TestClient, wait }
import server/test_db
import ./helpers {
  add_researcher, add_study, book, broken_rule, erase, manager, sign_up, with_server,
}

with scenarios
with Keys, keys.KeyChecks = helpers.test_keys()

fn with_key(key: Str) -> TestClient { manager().with_header("idempotency-key", key) }
fn count_kept() -> Int { test_db.rows("select key from acted_once").size }

test "an expired reply goes though no request arrives, and another is still repeated" {
  with_server(() => {
    (kim, lee, study) = (sign_up("kim"), sign_up("lee"), add_study(add_researcher("ann")))
    expect book(kim, study, day: 1, client: with_key("first")).status() == 201
    wait(1s)
    second = book(lee, study, day: 1, client: with_key("second"))
    expect erase(kim).status() == 200
    expect broken_rule([
      """
        update acted_once set at = at - interval '3 days', until_ms = until_ms - {72h.ms()}
        where at = (select min(at) from acted_once)
        """,
    ]) is none

    wait(10m)
    expect count_kept() == 1
    retry = book(lee, study, day: 1, client: with_key("second"))
    expect retry.status() == 201 and retry.body == second.body
    expect manager().get("/sessions?volunteer_id={lee}").int_at("items.size") == 1
  })
}
