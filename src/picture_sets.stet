// The lab's catalog of picture sets. Exposure is tracked by set, so only a manager adds one: the
// same pictures under two names would hide a repeat.
import error
import json { Json }
import unicode
import server/db { Page, Tx }
import server/http { Created }
import server/row
import server/verbs { Verbs }
import ./access { Login, Manager, PictureSet, User }
import ./fields { Added, Name, Paging }
import ./names

pub fn add_routes(edit router: http.Router<Login>) {
  router.read("GET /picture-sets", list_sets)
  router.change("POST /picture-sets", create_set)
}

fn list_sets(_: User, paging: Paging) -> Page<PictureSet> {
  db.page<PictureSet>(access.picture_sets(), "id", paging.page())
}

data NewSet is Json { name: Name }

fn create_set(manager: Manager, edit tx: Tx, new: NewSet) -> Created<Added> {
  (sets, key) = (access.picture_sets_to_edit(manager), names.key(new.name))
  unkeyed = names.find_unkeyed(edit tx, sets, other => other == key)
  keyed = tx.all<Int>("select id from {sets} where spelling_key = {key}")
  if not (unkeyed + keyed).is_empty() {
    fail error.conflict("A picture set has that name.", code: "name_taken")
  }

  Created(row.required(tx.execute_one<Added>("""
    insert into {sets} (name, name_key, spelling_key)
    values ({new.name}, {unicode.name_key(new.name)}, {key}) returning id
    """)))
}

// Fails with 400 unless all of these sets, which have to be different, are in the catalog.
pub fn check_known(edit tx: Tx, ids: [Int]) {
  known = tx.all<Int>("select id from {access.picture_sets()} where id = any({ids})")
  if known.size != ids.size {
    fail error.bad_request("A picture set isn't in the catalog.", code: "unknown_picture_set")
  }
}
