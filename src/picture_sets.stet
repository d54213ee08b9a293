// The lab's catalog of picture sets. Exposure is tracked by set, so only a manager adds one: the
// same pictures under two names would hide a repeat.
import error
import json { Json }
import unicode
import server/db { Page, Tx }
import server/http { Created }
import server/verbs { Verbs }
import ./access { Login, Manager, PictureSet, User }
import ./fields { Added, Name, Paging }

pub fn add_routes(edit router: http.Router<Login>) {
  router.read("GET /picture-sets", list_sets)
  router.change("POST /picture-sets", create_set)
}

fn list_sets(_: User, paging: Paging) -> Page<PictureSet> {
  db.page<PictureSet>(access.picture_sets(), "id", paging.page())
}

data NewSet is Json { name: Name }

fn create_set(manager: Manager, edit tx: Tx, new: NewSet) -> Created<Added> {
  added = tx.execute_one<Added>("""
    insert into {access.picture_sets_to_edit(manager)} (name, name_key)
    values ({new.name}, {unicode.name_key(new.name)})
    on conflict (name_key) do nothing returning id
    """)
  Created(added else fail error.conflict("A picture set has that name.", code: "name_taken"))
}

// Fails with 400 unless all of these sets, which have to be different, are in the catalog.
pub fn check_known(edit tx: Tx, ids: [Int]) {
  known = tx.all<Int>("select id from {access.picture_sets()} where id = any({ids})")
  if known.size != ids.size {
    fail error.bad_request("A picture set isn't in the catalog.", code: "unknown_picture_set")
  }
}
