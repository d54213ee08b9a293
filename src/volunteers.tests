import keys
import unicode
import server/scenarios
import ./helpers {
  add_researcher, add_set, add_sign_up, add_study, book, erase, expose, manager, merge,
  remove_exposure, search, sign_up, unmerge, with_server,
}

with scenarios
with Keys, keys.KeyChecks = helpers.test_keys()

test "an address signs up once, however it's capitalized" {
  with_server(() => {
    id = sign_up("kim")
    again = manager().post("/volunteers", `{"name":"Kim","address":"KIM@Uni.example"}`)
    expect again.text_at("code") == "address_taken"
    expect manager().get("/volunteers/{id + 1}").status() == 404
    expect manager().get("/volunteers/{id}").text_at("sign_ups.0.address") == "kim@uni.example"
    expect manager().post("/volunteers", `{"name":"Kim","address":"kim"}`).status() == 400
  })
}

test "a manager can search the register, and a researcher can't see it" {
  with_server(() => {
    (kim, lee) = (sign_up("kim"), sign_up("lee"))
    expect manager().get("/sign-ups").int_at("items.size") == 2
    expect manager().get("/sign-ups?search=LEE@").int_at("items.0.volunteer_id") == lee
    expect manager().get("/sign-ups?search=kim%20Park").int_at("items.size") == 1
    expect manager().get("/sign-ups?search=%25").int_at("items.size") == 0

    ann = add_researcher("ann")
    expect ann.get("/sign-ups").status() == 403 and ann.get("/volunteers/{kim}").status() == 403
  })
}

test "a search comes in pages of up to 100" {
  with_server(() => {
    for id in 1..=202 {
      name = if id % 2 == 1 { "Noor Ali" } else { "Lee Wong" }
      expect add_sign_up(name, "v{id}@uni.example").int_at("id") == id
    }

    path = "/sign-ups?search=noor"
    first = manager().get(path)
    expect first.int_at("items.size") == 100
    last = manager().get("{path}&after={first.text_at("next")}")
    expect last.int_at("items.size") == 1 and last.int_at("items.0.volunteer_id") == 201
    expect not last.body.contains("next")
    for limit in [0, 101] { expect manager().get("{path}&limit={limit}").status() == 400 }
  })
}

test "an address that's refused as taken is found by a search for it" {
  with_server(() => {
    // The first has its accent as part of the letter, and the second as a character after it.
    expect add_sign_up("Zoe", "zo\u{eb}@uni.example").status() == 201
    expect add_sign_up("Zoe", "zoe\u{308}@uni.example").text_at("code") == "address_taken"
    expect search("zoe\u{308}@uni.example") == [1]
  })
}

// These have accents, letters with odd cases, and characters that mean something in a SQL pattern.
const words: [Str] = ["kim", "Zoë", "Émile", "Οδυσσέας", "Nguyễn", "Иван", "o_neil", "50%"]

// Some ways to type one word, which the register takes to be the same.
fn spellings(word: Str) -> List<Text> {
  [copy word, unicode.upper(word), unicode.lower(word)].flat_map(cased => {
    [unicode.nfc(cased), unicode.nfd(cased)]
  })
}

test "however a name or an address was typed, any spelling of it finds just that volunteer" {
  stored = each(0..6)
  with_server(() => {
    // These would be found too if `_` or `%` were a wildcard.
    expect add_sign_up("o-neil 500", "o-neil.500@uni.example").status() == 201

    for index, word in words {
      typed = spellings(word)[stored]
      by_name = add_sign_up("{typed} Park", "v{index}@uni.example").int_at("id")
      by_address = add_sign_up("Lee", "{typed}@uni.example").int_at("id")
      for spelling in spellings(word) {
        expect add_sign_up("Lee", "{spelling}@uni.example").text_at("code") == "address_taken"
        expect search(" {spelling}@uni.example ") == [by_address]
        expect search(spelling) == [by_name, by_address]
      }
    }
  })
}

// An erasure, and an unmerge's `duplicate_id`, are the two places that know a merged id.
test "an id that was merged, erased or never given out gets 404 wherever a volunteer is named" {
  with_server(() => {
    expect List.filled_by(5, i => sign_up("v{i}")) == [1, 2, 3, 4, 5]
    (study, faces) = (add_study(add_researcher("ann")), add_set("Faces"))
    (code, seen) = (book(3, study, day: 1).text_at("code"), expose(3, faces, day: 1).int_at("id"))
    for reply in [merge(2, 3), merge(1, 2), merge(4, 5), erase(4)] { expect reply.status() == 200 }

    for id in [2, 3, 4, 5, 6, 0, -1, Int.max_value()] {
      for filter in ["", "&study_id={study}", "&study_id=9", "&code={code}", "&code=X&limit=1"] {
        expect manager().get("/sessions?volunteer_id={id}{filter}").status() == 404
      }

      for reply in [
        manager().get("/volunteers/{id}"),
        book(id, study, day: 2),
        expose(id, faces, day: 1),
        remove_exposure(id, seen),
        merge(1, id),
        merge(id, 1),
        unmerge(id, 3),
      ] {
        expect reply.status() == 404
      }
    }
  })
}
