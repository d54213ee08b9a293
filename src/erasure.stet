// A manager erases a volunteer who has withdrawn.
import error
import json { Json }
import server/db { Tx }
import server/http
import server/verbs { Verbs }
import ./access { Login, Manager }
import ./places { Place }
import ./spares
import ./volunteers

pub fn add_routes(edit router: http.Router<Login>) {
  claim before http.Router.adds(_, route, _) { route.entry is :staff }

  // The reply lists one person's studies, so it mustn't be stored for a retry.
  router.change("DELETE /volunteers/:id", erase_volunteer, key: :ignored)
}

data Erased is Json { reopened: List<Place> }

// None of their sessions counts any more, whether or not it was spoiled. One that was excluded or
// a spare has no place to reopen.
fn erase_volunteer(manager: Manager, edit tx: Tx, id: Int) -> Erased {
  former_ids = access.former_ids(manager)
  if tx.one<Int>("select volunteer_id from {former_ids} where id = {id}") is some(present_id) {
    fail error.conflict("That id was merged into volunteer {present_id}.", code: "merged")
  }

  volunteers.check_exists(manager, edit tx, id)
  sessions = access.sessions(manager).where("volunteer_id = {id}")
  reopened = tx.all<Place>("""
    select study_id, task_order from {sessions} where not (excluded or spare)
    order by study_id, task_order
    """)

  tx.execute("""
    insert into {access.withdrawn_codes(manager)} (study_id, code, task_order)
    select study_id, code, task_order from {sessions}
    """)
  tx.execute("delete from {sessions}")
  tx.execute("delete from {access.exposures(manager)} where volunteer_id = {id}")
  tx.execute("delete from {former_ids} where volunteer_id = {id}")
  tx.execute("delete from {access.sign_ups(manager)} where volunteer_id = {id}")
  tx.execute("delete from {access.volunteers(manager)} where id = {id}")
  spares.fill(manager, edit tx, reopened)
  Erased { reopened }
}
