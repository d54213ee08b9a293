// A research lab's volunteer register, as an HTTP service on Postgres. Any number of copies can
// share the database. database.stet has the tables, database_rules.stet has what the database
// checks, and access.stet says who may reach which rows.
// NOTES.md lists the rules that must always hold, and README.md says what checks each one.

import cores
import keys
import settings
import system
import server/config
import server/db { Db }
import server/http
import server/owned
import server/tables
import ./access { Login, Role }
import ./accounts
import ./database
import ./erasure
import ./merging
import ./picture_sets
import ./progress
import ./retries
import ./sessions
import ./studies
import ./exposures
import ./volunteers

// Without a `Manager`, `under` is the only way to a code. Of the functions that use it, only
// coded_sessions gives out codes, and only to one route.
claim never uses tables.OfParent.under except [
  access.coded_sessions,
  access.visible_tallies,
  access.visible_study_sets,
  access.visible_task_orders,
  access.Researcher.study_sets,
  access.Researcher.task_orders,
]

// Nothing else reads from other researchers' studies.
claim never uses owned.Whole.any_owner_read except [access.coded_sessions]

claim never uses access.coded_sessions except [progress.list_coded_sessions]

// All that a researcher can call, apart from the health check. Before adding to this, see that
// access.tests covers the route.
const researchers_routes: List<Text> = [
  "GET /picture-sets",
  "POST /studies",
  "GET /studies",
  "GET /studies/:id",
  "GET /studies/:id/needs",
  "GET /studies/:id/sessions",
]

fn add_routes(edit router: http.Router<Login>) {
  claim before http.Router.adds(_, route, _) {
    route.entry is :staff or researchers_routes.has(route.text) or route.text == "GET /healthz"
  }

  accounts.add_routes(edit router)
  picture_sets.add_routes(edit router)
  studies.add_routes(edit router)
  volunteers.add_routes(edit router)
  sessions.add_routes(edit router)
  exposures.add_routes(edit router)
  progress.add_routes(edit router)
  merging.add_routes(edit router)
  erasure.add_routes(edit router)
  router.health("/healthz", () => true)
  router.background(retries.delete_expired_replies)
}

// HOSTS lists the names that the server answers to, and DATABASE_URL names the database.
pub fn main() {
  system.private_file_modes()  // so that this machine's other users can't read what it saves
  host = settings.host("HOST") else "127.0.0.1"
  port = settings.port("PORT") else 8080
  manager_token =
    Keys.get("MANAGER_TOKEN") else fail config.invalid("MANAGER_TOKEN", "it isn't set")
  if not keys.has_min_size(manager_token, 16) {
    fail config.invalid("MANAGER_TOKEN", "it's under 16 bytes, so it could be guessed")
  }

  http_config = http.Config { max_body: 65_536, staff_role: Int(Role.manager) }

  // Check the settings first, since a migration can't be undone.
  http_config.validate(host)

  // Transactions behave as if they ran one at a time, across all copies of the server. So what a
  // handler has checked is still true when it commits.
  var opened = db.open_from_settings(db.all_serializable())
  opened.migrate<database.Migrations>()

  // Up to four cores serve requests. They share what's created above, and the database's
  // connections. Each has its own copy of anything that's created inside this call.
  cores.each(config.core_count(port), _ => {
    with Db = opened {
      http.serve(
        host,
        port,
        http_config,
        request => access.sign_in(request, manager_token),
        http.json_errors,
        add_routes,
      )
    }
  })
}
