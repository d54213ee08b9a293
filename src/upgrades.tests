// Scenes that start the server on a database that an earlier version wrote.
import keys
import sql
import unicode
import server/db { Schema }
import server/scenarios { becomes_true, start, wait }
import server/test_db
import ./database { Migrations }
import ./main
import ./names
import ./helpers {
  attend, erase, excluded_by, ids_in, is_stored, is_taken, manager, merge, merged_ids, open_places,
  refusal_in, run_sql, search, spare_ids, statuses, unmerge, with_token,
}

with scenarios
with Keys, keys.KeyChecks = helpers.test_keys()

// An earlier version, and how many of the migrations it had. Each ends at a heading in
// database.stet, and its comment starts with the first step that it lacked.
table Version            | step_count: Size {
  // keep_no_samples_of_sign_ups: Postgres kept samples of names and addresses.
  before_samples_stopped | 22
  // create_former_id: a booking could spoil another, and a merge forgot the duplicate's id.
  before_exposures       | 24
  // add_session_spare: an exclusion, an attendance and a merge were all final.
  before_corrections     | 31
  // end_token_issued_for_account_1: that account could have a token, and names went by `name_key`.
  before_spelling_keys   | 57
}

// Runs the scene once the server has upgraded that version's database, which has these rows.
fn with_upgrade(version: Version, inserts: [Sql], scene: fn()) {
  test_db.run(main.main, Migrations.steps[..version.step_count], inserts: inserts, scene)
}

// The same, but the server doesn't start until the scene calls `upgrade`.
fn with_old_database(version: Version, inserts: [Sql], scene: fn()) {
  steps = Migrations.steps[..version.step_count]
  test_db.run(main.main, steps, autostart: false, inserts: inserts, scene)
}

fn upgrade() {
  start([])
  expect becomes_true(10s, () => manager().get("/healthz").end is :status(200))
}

test "an upgrade drops the samples of those who were erased before it" {
  saved: Sql = """
    insert into volunteer values (1);
    insert into sign_up (volunteer_id, name, name_key, address, address_key)
      values (1, 'kimberly', 'kimberly', 'kimberly@a', 'kimberly@a'), (1, 'K', 'k', 'k@a', 'k@a');
    analyze sign_up;
    delete from sign_up
    """
  with_old_database(:before_samples_stopped, [saved], () => {
    expect is_stored("kimberly")
    upgrade()
    expect not is_stored("kimberly")
  })
}

// The old version merged volunteer 2 into 1, and excluded session 2 because of booking 1.
test "an upgrade lifts an exclusion that a booking caused, and doesn't know an id merged before it" {
  saved: Sql = """
    insert into picture_set values (1, 'Faces', 'faces');
    insert into study values (1, 1, 'Recall', 2);
    insert into study_set values (1, 1, true);
    insert into task_order values (1, 'AB', 0);
    insert into volunteer values (1);
    insert into sign_up values (1, 1, 'Kim', 'kim@a', 'kim@a'), (2, 1, 'K', 'k@a', 'k@a');
    insert into session values
      (1, 1, 1, 'AB', 'FIRST', '2027-01-02Z', false, false),
      (2, 1, 1, 'AB', 'SECOND', '2027-01-09Z', false, true)
    """
  with_upgrade(:before_exposures, [saved], () => {
    expect statuses(manager(), 1) == ["booked", "booked"]
    expect manager().delete("/sessions/1").status() == 204
    expect excluded_by(attend(2, day: 9)) == []
    expect statuses(manager(), 1) == ["attended"]

    expect manager().get("/volunteers/1").json_at("exposures") == "[]"
    expect erase(2).status() == 404 and erase(1).status() == 200
  })
}

test "a session that an earlier version excluded has a reason" {
  saved: Sql = """
    insert into picture_set values (1, 'Faces', 'faces');
    insert into study values (1, 1, 'Recall', 2);
    insert into study_set values (1, 1, true);
    insert into task_order values (1, 'AB', 0);
    insert into volunteer values (1);
    insert into session values
      (1, 1, 1, 'AB', 'FIRST', '2027-01-02Z', true, false),
      (2, 1, 1, 'AB', 'SECOND', '2027-01-09Z', true, true)
    """
  with_upgrade(:before_exposures, [saved], () => {
    listed = manager().get("/studies/1/sessions")
    expect listed.text_at("items.1.code") == "SECOND"
    expect listed.json_at("items.1.reason") == `{"picture_set_id":1,"code":"FIRST"}`
  })
}

// Each volunteer has one session in AB, which has three places, and only 1's isn't excluded. 2's is
// spoiled by an exposure, and 3's by an attendance in BA. Nothing spoils the others, nor 4's in BA.
test "an upgrade gives the open places to the sessions that it restores, attended ones first" {
  saved: Sql = """
    insert into picture_set values (1, 'Faces', 'faces');
    insert into study values (1, 1, 'Recall', 3);
    insert into study_set values (1, 1, true);
    insert into task_order values (1, 'AB', 0), (1, 'BA', 1);
    insert into volunteer select generate_series(1, 6);
    insert into exposure values (1, 2, 1, '2027-01-02Z'), (2, 4, 1, '2027-01-09Z');
    insert into session values
      (2, 2, 1, 'AB', 'B', '2027-01-09Z', true, true),
      (3, 3, 1, 'AB', 'C', '2027-01-09Z', true, true),
      (4, 4, 1, 'AB', 'D', '2027-01-09Z', false, true),
      (5, 5, 1, 'AB', 'E', '2027-01-02Z', false, true),
      (6, 6, 1, 'AB', 'F', '2027-01-09Z', true, true),
      (7, 1, 1, 'AB', 'A', '2027-01-09Z', false, false),
      (8, 3, 1, 'BA', 'G', '2027-01-02Z', true, false),
      (9, 4, 1, 'BA', 'H', '2027-01-09Z', false, true)
    """
  with_upgrade(:before_corrections, [saved], () => {
    expect spare_ids() == [5] and open_places(manager(), 1) == [0, 1]
    expect statuses(manager(), 1)
      == ["attended", "attended", "booked", "booked", "booked", "excluded", "excluded", "spare"]
  })
}

// The old version merged volunteer 3 into 2.
test "a merge from before the upgrade can't be undone, but its id goes back with a later one" {
  saved: Sql = """
    insert into volunteer values (1), (2);
    insert into sign_up values
      (1, 1, 'Lee', 'lee@a', 'lee@a'), (2, 2, 'Kim', 'kim@a', 'kim@a'), (3, 2, 'K', 'k@a', 'k@a');
    insert into former_id values (3, 2)
    """
  with_upgrade(:before_corrections, [saved], () => {
    expect merged_ids(2) == [] and refusal_in(unmerge(2, 3)) == (409, "not_merged")
    expect merge(1, 2).status() == 200
    expect merged_ids(1) == [2] and refusal_in(unmerge(1, 3)) == (409, "not_merged")

    expect unmerge(1, 2).status() == 200
    expect ids_in(manager().get("/volunteers/2"), "sign_ups") == [2, 3]
    expect merged_ids(2) == [] and erase(3).contains("volunteer 2.")
  })
}

test "a token that was issued for account 1 ends with the upgrade, and no other does" {
  issued: Sql = """
    update account set token_hash = sha256('11111111111111111111111111111111');
    insert into account (name, role, token_hash)
      values ('max', 'manager', sha256('22222222222222222222222222222222'))
    """
  with_upgrade(:before_spelling_keys, [issued], () => {
    expect with_token("max", "2".repeat(32)).get("/sign-ups").status() == 200
    expect manager().get("/sign-ups").status() == 200
    leaver = with_token("leaver", "1".repeat(32))
    expect leaver.get("/sign-ups").status() == 401
    expect test_db.rows("select id from account where token_hash is not null").size == 1

    // A copy of the earlier version that's still running could issue it again.
    run_sql(["update account set token_hash = sha256({"1".repeat(32).bytes}) where id = 1"])
    expect leaver.get("/sign-ups").status() == 401
  })
}

test "the rule covers names from before the upgrade, and two sets stay two" {
  saved: Sql = """
    insert into volunteer values (default);
    insert into sign_up (volunteer_id, name, name_key, address, address_key)
      values (1, 'İpek Kaya', 'i' || chr(775) || 'pek kaya', 'v1@uni.example', 'v1@uni.example');
    insert into picture_set (name, name_key) values ('Faces A', 'faces a'), ('Faces  A', 'faces  a')
    """
  with_upgrade(:before_spelling_keys, [saved], () => {
    expect search("ipek") == [1]
    expect manager().get("/picture-sets").json_at("items")
      == `[{"id":1,"name":"Faces A"},{"id":2,"name":"Faces  A"}]`
    expect is_taken("Faces   A")
  })
}

test "an upgrade gives a name the key that a new one would get, unless it has a loose accent" {
  pieces = names.alphabet.flat_map(row => copy row)
  spaces = List
    .filled_by(0x3001, code => code)
    .filter_map(code => Char.of(u32(code)))
    .filter(char => char.is_space() or char == '\u{200b}')
  typed = pieces.flat_map(first => pieces.map(second => "a{first}{second}b"))
    + spaces.map(space => "c{space}d")
  old_keys = typed.map(name => unicode.name_key(name))

  with_old_database(:before_spelling_keys, [], () => {
    run_sql([
      """
        insert into picture_set (name, name_key)
        select * from unnest({typed}::text[], {old_keys}::text[]) on conflict do nothing
        """,
      "insert into volunteer values (1)",
      """
        insert into sign_up (volunteer_id, name, name_key, address, address_key)
        select 1, name, name_key, id, id from picture_set
        """,
    ])
    upgrade()

    for row in test_db.rows(
      "select name, spelling_key from sign_up union all select name, spelling_key from picture_set"
    ) {
      [some(name), saved] = row else panic("a row has a name")
      if saved is some(made) {
        expect made == names.key(name)
      } else {
        expect unicode.name_key(name)
          .replace("i\u{307}", "i").chars
          .any(char => char is '\u{300}'..='\u{36f}')
      }
    }
  })
}

// Postgres takes samples by itself, now and then, and keeps them once the table is empty.
test "no sample of a kept reply outlasts it, even one from before the upgrade" {
  kept: Sql = """
    insert into acted_once (who, key, sum, body, response)
      values ('1', 'a', 'a', 'a', 'a'), ('1', 'b', 'b', 'b', 'b');
    analyze acted_once
    """
  is_sampled_again = each(false, true)
  with_upgrade(:before_spelling_keys, [kept], () => {
    if is_sampled_again { run_sql(["analyze acted_once"]) }
    wait(25h)
    expect test_db.rows("""
      select attname from pg_stats
      where tablename = 'acted_once' and attname in ('key', 'sum', 'body', 'response')
      """)
      .is_empty()
  })
}
