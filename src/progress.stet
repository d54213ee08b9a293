// What a researcher sees of their study's volunteers: the places left to fill, and the codes.
import json { Json }
import sql
import server/db { Page, Tx }
import server/http
import server/verbs { Verbs }
import ./access { Login, User }
import ./fields { Paging }
import ./places { Need }
import ./reasons { CodedSession }
import ./studies

pub fn add_routes(edit router: http.Router<Login>) {
  router.query("GET /studies/:id/needs", show_needs)
  router.query("GET /studies/:id/sessions", list_coded_sessions)
}

data Needs is Json { open: Int, task_orders: List<Need> }

fn show_needs(user: User, edit tx: Tx, id: Int) -> Needs {
  study = studies.find(user, edit tx, id)
  needs = places.count(edit tx, study, access.visible_tallies(user))
  Needs { open: needs.sum(need => need.open), task_orders: needs }
}

// Codes are random, so their order doesn't say who came when.
fn list_coded_sessions(user: User, edit tx: Tx, id: Int, paging: Paging) -> Page<CodedSession> {
  // The reply is a page of the codes that the caller may see, and nothing else.
  claim if succeeds {
    any access.coded_sessions(_, _) returned allowed {
      any Tx.page<CodedSession, sql.Rows<CodedSession>>(_, rows, _, _) returned page {
        identical(rows, allowed) and identical(result, page)
      }
    }
  }

  study = studies.find(user, edit tx, id)
  tx.page<CodedSession>(access.coded_sessions(user, study.id), "code", paging.page())
}
