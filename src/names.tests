// One rule says when two names are the same, in a search and in the catalog.
import keys
import random { Rng }
import unicode
import server/scenarios { start }
import ./helpers {
  add_researcher, add_set, add_sign_up, all_at_once, is_taken, manager, run_sql, search, sign_up,
  study_json, try_add_set, with_server,
}

with scenarios
with Keys, keys.KeyChecks = helpers.test_keys()

test "a search takes every i for one letter, and a run of spaces for one" {
  with_server(() => {
    for index, name in ["Ayşe Yılmaz", "AYŞE YILMAZ", "İpek Kaya", "Kim  Park"] {
      expect add_sign_up(name, "v{index + 1}@uni.example").status() == 201
    }

    for typed in ["Yılmaz", "YILMAZ", "yilmaz"] { expect search(typed) == [1, 2] }
    for typed in ["ipek", "IPEK", "İPEK"] { expect search(typed) == [3] }
    expect search("kim park") == [4]
    expect manager().get("/sign-ups?search=kim%20park").text_at("items.0.name") == "Kim  Park"
    expect search("ayse") == [] and search("kimpark") == []
  })
}

test "the catalog refuses a name that differs only in its i or its spaces" {
  with_server(() => {
    _ = (add_set("Faces A"), add_set("Işık"))
    for name in ["Faces  A", "Faces\tA", "Faces\u{a0}A", "IŞIK"] { expect is_taken(name) }
    expect try_add_set("FacesA").status() == 201
  })
}

test "a sign-up from before names had keys is still found by its name" {
  with_server(() => {
    kim = sign_up("kim")
    run_sql(["update sign_up set name_key = null, spelling_key = null"])
    expect search("KIM park") == [kim] and search("lee") == []
  })
}

test "a search finds a name among many that have no key" {
  with_server(() => {
    run_sql([
      "insert into volunteer select generate_series(1, 2001)",
      """
        insert into sign_up (volunteer_id, name, address, address_key)
        select id, 'İpek  ' || id, id || '@a', id || '@a' from volunteer order by id
        """,
    ])
    for id in [1000, 1001, 2001] { expect search("ipek {id}") == [id] }
  })
}

test "the rule isn't for addresses or task orders" {
  with_server(() => {
    for address in ["yılmaz@uni.example", "yilmaz@uni.example"] {
      expect add_sign_up("Lee", address).status() == 201
    }

    expect search("yılmaz@") == [1] and search("YILMAZ@") == [2]
    design = study_json(orders: ["A B", "A  B", "ı", "i"])
    expect add_researcher("ann").post("/studies", design).status() == 201
  })
}

// Each row has ways to type one thing, and no two rows are the same thing. The first is a space.
pub const alphabet: List<List<Text>> = [
  [" ", "  ", "\t", "\u{a0}", " \n\u{2003}", "\u{202f}\u{3000}"],
  ["i", "I", "ı", "İ", "I\u{307}", "i\u{307}", "ı\u{307}"],
  ["í", "Í", "i\u{301}", "ı\u{301}", "İ\u{301}"],
  ["ị", "Ị", "ı\u{323}", "İ\u{323}", "I\u{323}\u{307}"],
  ["z", "Z"],
  ["ż", "Ż", "z\u{307}"],
  ["σ", "ς", "Σ"],
  ["_"],
]

// Returns a few rows of the alphabet, with no space at an end or beside another.
fn draw_name(edit rng: Rng) -> List<Int> {
  var rows = List<Int>()
  for at in 0..(1 + rng.below(3)) {
    if at > 0 and rng.below(2) == 0 { rows.push(0) }
    rows.push(1 + rng.below(alphabet.size - 1))
  }

  rows
}

// Types the name in any of its ways, perhaps with space around it.
fn spell(rows: [Int], edit rng: Rng) -> Text {
  var typed = ""
  for row in List.filled(rng.below(2), 0) + rows + List.filled(rng.below(2), 0) {
    typed.add(alphabet[row][rng.below(alphabet[row].size)])
  }

  typed
}

fn has_part(name: [Int], part: [Int]) -> Bool {
  for at in 0..=(name.size - part.size) {
    if name[at..(at + part.size)] == part { return true }
  }

  false
}

// Saves a sign-up and a set as the version before this rule did, or as an older one.
fn save_as_before(name: Str, address: Str, has_key: Bool) {
  key = unicode.name_key(name)
  run_sql([
    "insert into volunteer values (default)",
    """
      insert into sign_up (volunteer_id, name, name_key, address, address_key)
      select max(id), {name}, case when {has_key} then {key} end, {address}, {address} from volunteer
      """,
    "insert into picture_set (name, name_key) values ({name}, {key}) on conflict do nothing",
  ])
}

// An earlier version may have saved a name before this one started, or while it runs.
test "every spelling of a name finds it and is taken, and no other name does" (seed: u64) {
  set_time_limit(2m)
  with_server(() => {
    var rng = random.new(seed), names = List<List<Int>>()
    for step in 0..30 {
      if step == 15 { start([]) }
      is_repeat = step > 0 and rng.below(2) == 0
      name = if is_repeat { names[rng.below(names.size)] } else { draw_name(edit rng) }
      (typed, address) = (spell(name, edit rng), "{step}@a.example")
      if rng.below(3) == 0 {
        save_as_before(typed, address, has_key: rng.below(2) == 0)
      } else {
        expect add_sign_up(typed, address).status() == 201
        expect try_add_set(typed).status() == if names.has(name) { 409 } else { 201 }
      }

      names.push(name)
      expect manager().get("/volunteers/{names.size}").text_at("sign_ups.0.name") == typed
      wanted = names[rng.below(names.size)]
      ids = List.filled_by(names.size, index => index + 1)
      expect search(spell(wanted, edit rng)) == ids.filter(id => has_part(names[id - 1], wanted))
    }
  })
}

test "of several spellings that are added to the catalog at once, one is taken" {
  with_server(() => {
    typed = ["Işık A", "IŞIK A", "işik  a"]
    results = all_at_once(3, i => try_add_set(typed[i]).status())
    expect results.sorted() == [201, 409, 409]
  })
}
