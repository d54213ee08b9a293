// A researcher describes a study once. Its design never changes, since exclusions in other studies
// rest on which pictures it showed.
import error
import format
import json { Json }
import sql { Row }
import unicode
import server/db { Page, Tx }
import server/http { Created }
import server/row
import server/verbs { Verbs }
import ./access { Login, Researcher, User }
import ./fields { Added, Name, Paging }
import ./picture_sets

pub fn add_routes(edit router: http.Router<Login>) {
  // The largest design fits, even if each character of its names is sent as an escape.
  router.with(
    http.Options { max_body: 1 << 20 },
    group => group.change("POST /studies", create_study),
  )
  router.read("GET /studies", list_studies)
  router.query("GET /studies/:id", show_study)
}

data SetUse is Json, Row { picture_set_id: Int, must_be_unfamiliar: Bool }

type SetUses = List<SetUse>
  where it.size <= 100 and Set.of(it.map(use => use.picture_set_id)).size == it.size,
    "must have at most 100 picture sets, all different"

// There are 720 ways to order six tasks.
type OrderNames = List<Name>
  where 1 <= it.size <= 720 and are_different(it), "must have 1 to 720 names, all different"

fn are_different(names: [Name]) -> Bool {
  Set.of(names.map(name => unicode.name_key(name))).size == names.size
}

type PlaceCount = Int where 1 <= it <= 100_000

data NewStudy is Json {
  name: Name,
  picture_sets: SetUses,
  task_orders: OrderNames,
  places_per_order: PlaceCount,
}

data TaskOrder is Row { position: Int, name: Text }

fn create_study(researcher: Researcher, edit tx: Tx, new: NewStudy) -> Created<Added> {
  picture_sets.check_known(edit tx, new.picture_sets.map(use => use.picture_set_id))
  added = row.required(tx.execute_one<Added>("""
    insert into {researcher.studies()} (name, places_per_order)
    values ({new.name}, {new.places_per_order}) returning id
    """))

  orders = List.filled_by(new.task_orders.size, position => TaskOrder {
    position,
    name: new.task_orders[position],
  })

  _ = tx.insert_all(researcher.task_orders(added.id), orders)
  _ = tx.insert_all(researcher.study_sets(added.id), new.picture_sets)
  Created(added)
}

pub data Study is Json, Row { id: Int, researcher_id: Int, name: Text, places_per_order: Int }

// Someone else's study gets 404, as if it didn't exist.
pub fn find(user: User, edit tx: Tx, id: Int) -> Study {
  error.found(tx.find<Study>(access.visible_studies(user), id))
}

fn list_studies(user: User, paging: Paging) -> Page<Study> {
  db.page<Study>(access.visible_studies(user), "id", paging.page())
}

data Design is Json {
  study: format.Flat<Study>,
  picture_sets: List<SetUse>,
  task_orders: List<Text>,
}

fn show_study(user: User, edit tx: Tx, id: Int) -> Design {
  Design {
    study: format.Flat(find(user, edit tx, id)),
    picture_sets: tx.all<SetUse>(
      "select * from {access.visible_study_sets(user)} where study_id = {id} order by picture_set_id"
    ),
    task_orders: tx.all<Text>(
      "select name from {access.visible_task_orders(user)} where study_id = {id} order by position"
    ),
  }
}
