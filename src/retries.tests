// What a retry gets, and how long a reply is kept for one.
import keys
import random
import server/scenarios { Reply, TestClient, kill, set_peer, start, wait }
import server/test_db
import ./helpers {
  add_researcher, add_set, add_study, add_user, book, erase, expose, ids_in, manager, refusal_in,
  run_sql, sign_up, with_key, with_server, with_token,
}

with scenarios
with Keys, keys.KeyChecks = helpers.test_keys()

fn count_kept() -> Int { test_db.rows("select key from acted_once").size }

test "a sign-up, an erasure and a request for a token each run again under the same key" {
  with_server(() => {
    body = `{"name":"Kim","address":"kim@uni.example"}`
    expect with_key("sign up").post("/volunteers", body).status() == 201
    expect refusal_in(with_key("sign up").post("/volunteers", body)) == (409, "address_taken")
    expect [1, 2].map(_ => with_key("erase").delete("/volunteers/1").status()) == [200, 404]

    (ann, _) = add_user("ann", "researcher")
    issued = [1, 2].map(_ => with_key("token").post("/accounts/{ann}/token", ""))
    expect issued.map(reply => reply.status()) == [201, 201]
    tokens = issued.map(reply => reply.text_at("token"))
    expect tokens[0] != tokens[1]
    expect tokens.map(token => with_token("ann", token).get("/studies").status()) == [401, 200]
  })
}

test "another request under a key that has been used is refused" {
  with_server(() => {
    recall = add_study(add_researcher("ann"), unfamiliar: [add_set("Faces")], places: 1)
    client = with_key("book")
    first = book(sign_up("kim"), recall, day: 1, client: client).int_at("id")
    expect refusal_in(book(sign_up("lee"), recall, day: 1, client: client)) == (409, "key_reused")
    expect ids_in(manager().get("/sessions?study_id={recall}"), "items") == [first]
  })
}

test "an expired reply goes though no request arrives, and another is still repeated" {
  with_server(() => {
    (kim, lee, study) = (sign_up("kim"), sign_up("lee"), add_study(add_researcher("ann")))
    expect book(kim, study, day: 1, client: with_key("first")).status() == 201
    wait(1s)
    second = book(lee, study, day: 1, client: with_key("second"))
    expect erase(kim).status() == 200
    run_sql([
      """
        update acted_once set at = at - interval '3 days', until_ms = until_ms - {72h.ms()}
        where at = (select min(at) from acted_once)
        """,
    ])

    wait(10m)
    expect count_kept() == 1
    retry = book(lee, study, day: 1, client: with_key("second"))
    expect retry.status() == 201 and retry.body == second.body
    expect manager().get("/sessions?volunteer_id={lee}").int_at("items.size") == 1
  })
}

data Sent { key: Text, at: Moment, reply: Text }

// An exposure can be recorded twice, so only its key stops a retry from adding another.
fn send(key: Str) -> Reply { expose(volunteer: 1, set: 1, day: 1, client: with_key(key)) }

test "a reply is repeated all day, and gone ten minutes later, whatever happens between" (
  seed: u64,
) {
  set_time_limit(2m)
  with_server(() => {
    _ = (sign_up("kim"), add_set("Faces"))
    var rng = random.new(seed), sent = List<Sent>()
    for step in 0..8 {
      sent.push(Sent { key: "key {step}", at: Clock.now(), reply: send("key {step}").body })

      // Go to a second before or after some reply expires, unless that has passed.
      expiry = sent[rng.below(sent.size)].at + 24h + [-1s, 1s][rng.below(2)]
      gap = if rng.below(3) == 0 { 1h } else { max(expiry - Clock.now() - 10m, 0s) }
      match rng.below(3) {
        0 => wait(gap, jumps: 3)
        1 => {
          kill()
          wait(gap, jumps: 3)
          start([])
        }
        else => {
          set_peer("sql", :down)
          wait(gap + 2m, jumps: 3)
          set_peer("sql", :ok)
        }
      }

      overdue = sent.count(earlier => earlier.at + 24h <= Clock.now())
      wait(10m)
      expect count_kept() <= sent.size - overdue
      for earlier in sent.filter(earlier => Clock.now() < earlier.at + 24h) {
        expect send(earlier.key).body == earlier.reply
      }

      expect manager().get("/volunteers/1").int_at("exposures.size") == sent.size
    }
  })
}

test "many replies that expired while the service was stopped go within ten minutes" {
  with_server(() => {
    kill()
    run_sql([
      """
        insert into acted_once (who, key, sum)
        select '1', n::text, ''::bytea from generate_series(1, 25000) n
        """,
    ])
    wait(25h)
    start([])
    wait(10m)
    expect count_kept() == 0
  })
}
