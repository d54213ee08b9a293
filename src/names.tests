// One rule says when two names are the same, in a search and in the catalog.
import keys
import sql
import server/scenarios
import ./helpers {
  add_researcher, add_set, add_sign_up, manager, refusal_in, search, study_json, try_add_set,
  with_server, with_upgrade,
}

with scenarios
with Keys, keys.KeyChecks = helpers.test_keys()

fn is_taken(name: Str) -> Bool { refusal_in(try_add_set(name)) == (409, "name_taken") }

test "a search takes every i for one letter, and a run of spaces for one" {
  with_server(() => {
    for index, name in ["Ayşe Yılmaz", "AYŞE YILMAZ", "İpek Kaya", "Kim  Park"] {
      expect add_sign_up(name, "v{index + 1}@uni.example").status() == 201
    }

    for typed in ["Yılmaz", "YILMAZ", "yilmaz"] { expect search(typed) == [1, 2] }
    for typed in ["ipek", "IPEK", "İPEK"] { expect search(typed) == [3] }
    expect search("kim park") == [4]
    expect manager().get("/sign-ups?search=kim%20park").text_at("items.0.name") == "Kim  Park"
    expect search("ayse") == [] and search("kimpark") == []
  })
}

test "the catalog refuses a name that differs only in its i or its spaces" {
  with_server(() => {
    _ = (add_set("Faces A"), add_set("Işık"))
    for name in ["Faces  A", "Faces\tA", "Faces\u{a0}A", "IŞIK"] { expect is_taken(name) }
    expect try_add_set("FacesA").status() == 201
  })
}

test "the rule covers names from before the upgrade, and two sets stay two" {
  saved: Sql = """
    insert into volunteer values (default);
    insert into sign_up (volunteer_id, name, name_key, address, address_key)
      values (1, 'İpek Kaya', 'i' || chr(775) || 'pek kaya', 'v1@uni.example', 'v1@uni.example');
    insert into picture_set (name, name_key) values ('Faces A', 'faces a'), ('Faces  A', 'faces  a')
    """
  with_upgrade([saved], () => {
    expect search("ipek") == [1]
    expect manager().get("/picture-sets").json_at("items")
      == `[{"id":1,"name":"Faces A"},{"id":2,"name":"Faces  A"}]`
    expect is_taken("Faces   A")
  })
}

test "the rule isn't for addresses or task orders" {
  with_server(() => {
    for address in ["yılmaz@uni.example", "yilmaz@uni.example"] {
      expect add_sign_up("Lee", address).status() == 201
    }

    expect search("yılmaz@") == [1] and search("YILMAZ@") == [2]
    design = study_json(orders: ["A B", "A  B", "ı", "i"])
    expect add_researcher("ann").post("/studies", design).status() == 201
  })
}
