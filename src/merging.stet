// A manager merges two volunteers who turn out to be one person, or undoes that.
import error
import json { Json }
import sql
import server/db { Tx }
import server/http
import server/verbs { Verbs }
import ./access { Login, Manager }
import ./history { Outcome }
import ./sessions { Session }
import ./volunteers

pub fn add_routes(edit router: http.Router<Login>) {
  claim before http.Router.adds(_, route, _) { route.entry is :staff }

  router.change("POST /volunteers/:id/merge", merge_duplicate)
  router.change("POST /volunteers/:id/unmerge", unmerge_duplicate)
}

data Merge is Json { duplicate_id: Int }

// A merge only adds to what someone has seen, so it restores nothing.
data Merged is Json { excluded: List<Session>, at_risk: List<Session> }

// The volunteer `id` takes over the duplicate's sign-ups, sessions, exposures and ids. Each session
// keeps its code, since a researcher's data is filed under that.
fn merge_duplicate(manager: Manager, edit tx: Tx, id: Int, request: Merge) -> Merged {
  // It ends by rechecking the volunteer who is kept.
  claim if succeeds { history.recheck_and_warn(_, _, [id]) returned _ }
  claim before Tx.execute(_, _) { history.recheck never called }

  Merge { duplicate_id } = request
  if duplicate_id == id {
    fail error.bad_request("A merge needs two volunteers.", code: "same_volunteer")
  }

  volunteers.check_exists(manager, edit tx, id)
  volunteers.check_exists(manager, edit tx, duplicate_id)

  hand_over(edit tx, access.sign_ups(manager), duplicate_id, id)
  hand_over(edit tx, access.sessions(manager), duplicate_id, id)
  hand_over(edit tx, access.exposures(manager), duplicate_id, id)
  hand_over(edit tx, access.former_ids(manager), duplicate_id, id)
  tx.execute("""
    insert into {access.former_ids(manager)} (id, volunteer_id, can_unmerge)
    values ({duplicate_id}, {id}, true)
    """)
  tx.execute("delete from {access.volunteers(manager)} where id = {duplicate_id}")
  Outcome { excluded, at_risk, .. } = history.recheck_and_warn(manager, edit tx, [id])
  Merged { excluded, at_risk }
}

// A row that the duplicate got in an earlier merge stays marked with the id that first brought it.
fn hand_over<T: sql.Named>(
  edit tx: Tx,
  rows: sql.Writable<T, sql.Everyone>,
  duplicate_id: Int,
  kept_id: Int,
) {
  tx.execute("""
    update {rows} set volunteer_id = {kept_id}, brought_by = coalesce(brought_by, volunteer_id)
    where volunteer_id = {duplicate_id}
    """)
}

data Unmerge is Json { duplicate_id: Int, session_ids: List<Int>? = none }

// The duplicate returns with all that was entered under its id, or under one that it brought, and
// with the sessions in `session_ids`.
fn unmerge_duplicate(manager: Manager, edit tx: Tx, id: Int, request: Unmerge) -> Outcome {
  // It ends by rechecking both.
  claim if succeeds {
    history.recheck_and_warn(_, _, [id, request.duplicate_id]) returned _
  }

  claim before Tx.execute(_, _) { history.recheck never called }

  Unmerge { duplicate_id, session_ids } = request
  volunteers.check_exists(manager, edit tx, id)
  leaving = find_leaving_ids(manager, edit tx, id, duplicate_id)
  if leaving.is_empty() {
    fail error.conflict("That id can't be unmerged from this volunteer.", code: "not_merged")
  }

  if session_ids is some(named) {
    sessions = access.sessions(manager).where("volunteer_id = {id} and id = any({named})")
    if tx.all<Int>("select id from {sessions}").size != Set.of(named).size {
      fail error.bad_request("A session isn't this volunteer's.", code: "unknown_session")
    }

    // One that's leaving anyway keeps its mark, so that a merge inside the chain can still be
    // undone.
    tx.execute("""
      update {sessions} set brought_by = {duplicate_id}
      where (brought_by is null or brought_by <> all({leaving}))
      """)
  }

  tx.execute("insert into {access.volunteers(manager)} (id) values ({duplicate_id})")
  hand_back(edit tx, access.sign_ups(manager), leaving, duplicate_id)
  hand_back(edit tx, access.sessions(manager), leaving, duplicate_id)
  hand_back(edit tx, access.exposures(manager), leaving, duplicate_id)
  hand_back(edit tx, access.former_ids(manager), leaving, duplicate_id)
  tx.execute("delete from {access.former_ids(manager)} where id = {duplicate_id}")
  history.recheck_and_warn(manager, edit tx, [id, duplicate_id])
}

// Returns the duplicate's id, and each that it brought which hasn't left since. There are none if
// it can't be unmerged from this volunteer.
fn find_leaving_ids(manager: Manager, edit tx: Tx, kept_id: Int, duplicate_id: Int) -> List<Int> {
  former_ids = access.former_ids(manager)
  tx.all<Int>("""
    with recursive leaving as (
      select id from {former_ids}
      where id = {duplicate_id} and volunteer_id = {kept_id} and can_unmerge
      union
      select former_id.id from {former_ids} join leaving on former_id.brought_by = leaving.id)
    select id from leaving
    """)
}

fn hand_back<T: sql.Named>(
  edit tx: Tx,
  rows: sql.Writable<T, sql.Everyone>,
  leaving: [Int],
  duplicate_id: Int,
) {
  tx.execute("""
    update {rows} set volunteer_id = {duplicate_id}, brought_by = nullif(brought_by, {duplicate_id})
    where brought_by = any({leaving})
    """)
}
