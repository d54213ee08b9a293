// The register of volunteers, which only a manager sees.
import error
import json { Json }
import sql { Row }
import unicode
import server/account
import server/db { Page, Tx }
import server/http { Created }
import server/row
import server/verbs { Verbs }
import ./access { Login, Manager }
import ./spoiling { Exposure }
import ./fields { Added, Name, Paging }
import ./history
import ./names

pub fn add_routes(edit router: http.Router<Login>) {
  claim before http.Router.adds(_, route, _) { route.entry is :staff }

  // An idempotency key is stored with a hash of its request, which would outlast an erasure. This
  // needs none, since an address can only sign up once.
  router.change("POST /volunteers", register, key: :ignored)
  router.query("GET /sign-ups", list_sign_ups)
  router.query("GET /volunteers/:id", show_volunteer)
}

type Address = Text where account.is_email(it), "must be an email address"

data NewSignUp is Json { name: Name, address: Address }

fn register(manager: Manager, edit tx: Tx, new: NewSignUp) -> Created<Added> {
  added = row.required(
    tx.execute_one<Added>(
      "insert into {access.volunteers(manager)} (id) values (default) returning id"
    )
  )

  // A rejected insert would put the address in the database's log, so this one gives way instead.
  count = tx.execute_and_count("""
    insert into {access.sign_ups(manager)}
      (volunteer_id, name, name_key, spelling_key, address, address_key)
    values ({added.id}, {new.name}, {unicode.name_key(new.name)}, {names.key(new.name)},
      {new.address}, {unicode.name_key(new.address)})
    on conflict (address_key) do nothing
    """)
  if count == 0 {
    fail error.conflict("That address has signed up.", code: "address_taken")
  }

  Created(added)
}

data SignUp is Json, Row { id: Int, volunteer_id: Int, name: Text, address: Text }
data Filter is http.Query { search: Text? = none }

fn containing(part: Str) -> Text { "%{db.escape_like(part)}%" }

// A search compares keys, as a sign-up does, so it finds any address that would be refused.
fn list_sign_ups(manager: Manager, edit tx: Tx, filter: Filter, paging: Paging) -> Page<SignUp> {
  var rows = access.sign_ups(manager).read_only()
  if filter.search is some(part) {
    (in_name, in_address) = (names.key(part), unicode.name_key(part))
    unkeyed = names.find_unkeyed(edit tx, access.sign_ups(manager), key => key.contains(in_name))

    // With a second `or`, Postgres takes to reading the whole register even for a common name.
    rows = rows.where("""
      address_key like {containing(in_address)}
        or coalesce(spelling_key like {containing(in_name)}, id = any({unkeyed}))
      """)
  }

  tx.page<SignUp>(rows, "id", paging.page())
}

// Fails with 404 unless the volunteer is in the register.
pub fn check_exists(manager: Manager, edit tx: Tx, id: Int) {
  _ = error.found(tx.one<Int>("select id from {access.volunteers(manager)} where id = {id}"))
}

data Volunteer is Json {
  id: Int,
  sign_ups: List<SignUp>,
  exposures: List<Exposure>,
  merged_ids: List<Int>,
}

fn show_volunteer(manager: Manager, edit tx: Tx, id: Int) -> Volunteer {
  check_exists(manager, edit tx, id)
  sign_ups =
    tx.all<SignUp>("select * from {access.sign_ups(manager)} where volunteer_id = {id} order by id")
  merged_ids = tx.all<Int>(
    "select id from {access.former_ids(manager)} where volunteer_id = {id} and can_unmerge order by id"
  )
  Volunteer { id, sign_ups, exposures: history.load_exposures(manager, edit tx, id), merged_ids }
}
