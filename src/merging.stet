// A manager merges two volunteers who turn out to be one person.
import error
import json { Json }
import sql
import server/db { Tx }
import server/http
import server/verbs { Verbs }
import ./access { Login, Manager }
import ./history
import ./sessions { Session }
import ./volunteers

pub fn add_routes(edit router: http.Router<Login>) {
  claim before http.Router.adds(_, route, _) { route.entry is :staff }

  router.change("POST /volunteers/:id/merge", merge_duplicate)
}

data Merge is Json { duplicate_id: Int }
data Merged is Json { excluded: List<Session>, at_risk: List<Session> }

// The volunteer `id` takes over the duplicate's sign-ups, sessions, exposures and ids. Each session
// keeps its code, since a researcher's data is filed under that.
fn merge_duplicate(manager: Manager, edit tx: Tx, id: Int, request: Merge) -> Merged {
  // It ends by rechecking the volunteer who is kept.
  claim if succeeds { history.recheck(_, _, id) returned _ }
  claim before Tx.execute(_, _) { history.recheck never called }

  // A booking that the merge excludes is neither at risk, nor a risk to others.
  claim before history.find_at_risk(_, _, whose) { whose == id and history.recheck returned _ }

  Merge { duplicate_id } = request
  if duplicate_id == id {
    fail error.bad_request("A merge needs two volunteers.", code: "same_volunteer")
  }

  volunteers.check_exists(manager, edit tx, id)
  volunteers.check_exists(manager, edit tx, duplicate_id)

  hand_over(edit tx, access.sign_ups(manager), duplicate_id, id)
  hand_over(edit tx, access.sessions(manager), duplicate_id, id)
  hand_over(edit tx, access.exposures(manager), duplicate_id, id)
  hand_over(edit tx, access.former_ids(manager), duplicate_id, id)
  tx.execute("""
    insert into {access.former_ids(manager)} (id, volunteer_id, can_unmerge)
    values ({duplicate_id}, {id}, true)
    """)
  tx.execute("delete from {access.volunteers(manager)} where id = {duplicate_id}")
  excluded = history.recheck(manager, edit tx, id).excluded
  Merged { excluded, at_risk: history.find_at_risk(manager, edit tx, id) }
}

// A row that the duplicate got in an earlier merge stays marked with the id that first brought it.
fn hand_over<T: sql.Named>(
  edit tx: Tx,
  rows: sql.Writable<T, sql.Everyone>,
  duplicate_id: Int,
  kept_id: Int,
) {
  tx.execute("""
    update {rows} set volunteer_id = {kept_id}, brought_by = coalesce(brought_by, volunteer_id)
    where volunteer_id = {duplicate_id}
    """)
}
