// A manager records or removes an exposure: a viewing of a picture set, outside any recorded
// session.
import json { Json }
import server/db { Tx }
import server/http { Created }
import server/row
import server/row_ids { Id }
import server/verbs { Verbs }
import ./access { Exposures, Login, Manager }
import ./fields { Time }
import ./history { Outcome }
import ./picture_sets
import ./sessions { Session }
import ./volunteers

pub fn add_routes(edit router: http.Router<Login>) {
  claim before http.Router.adds(_, route, _) { route.entry is :staff }

  router.change("POST /volunteers/:id/exposures", record_exposure)
  router.change("DELETE /volunteers/:id/exposures/:exposure_id", remove_exposure)
}

data NewExposure is Json { picture_set_id: Int, seen_at: Time }
data Recorded is Json { id: Id<Exposures>, excluded: List<Session> }

fn record_exposure(manager: Manager, edit tx: Tx, id: Int, new: NewExposure) -> Created<Recorded> {
  // It ends by rechecking the volunteer.
  claim if succeeds { history.recheck(_, _, [id]) returned _ }
  claim before Tx.execute_one<Id<Exposures>>(_, _) { history.recheck never called }

  NewExposure { picture_set_id, seen_at } = new
  volunteers.check_exists(manager, edit tx, id)
  picture_sets.check_known(edit tx, [picture_set_id])
  fields.check_has_come(seen_at)

  added = row.required(tx.execute_one<Id<Exposures>>("""
    insert into {access.exposures(manager)} (volunteer_id, picture_set_id, seen_at)
    values ({id}, {picture_set_id}, {seen_at}) returning id
    """))
  Created(Recorded { id: added, excluded: history.recheck(manager, edit tx, [id]).excluded })
}

// Someone else's exposure gets 404, as an unknown one does.
fn remove_exposure(manager: Manager, edit tx: Tx, id: Int, exposure_id: Int) -> Outcome {
  claim if succeeds { history.recheck_and_warn(_, _, [id]) returned _ }
  claim before Tx.must_change(_, _) { history.recheck never called }

  tx.must_change(
    "delete from {access.exposures(manager)} where id = {exposure_id} and volunteer_id = {id}"
  )
  history.recheck_and_warn(manager, edit tx, [id])
}
