// Builds grade pyramids from climbers' logged ascents. Any number of copies can share the database.
// NOTES.md lists the rules that must always hold.

import cores
import settings
import system
import server/config
import server/db { Db }
import server/http
import server/members_sql
import server/session
import server/session_sql
import server/slots
import ./access
import ./accounts
import ./ascents
import ./charts
import ./database
import ./logbooks
import ./parameters
import ./pyramid
import ./reports
import ./shares

// Every route's pyramid is of a view that was granted in the same transaction, so a share that has
// ended can't be used again.
claim never uses pyramid.build except [reports.report]

claim before reports.report(_, view, _) inside db.snapshot {
  any access.own_view(_) returned own { identical(own, view) }
    or any access.shared_view(_, _, _) returned given { identical(given, view) }
}

// A snapshot holds a connection for as long as its statements take, so it has to wait for a turn.
claim before db.snapshot(_, _) inside slots.run_when_free { true }

// Only the test of secrets does without the charts, and main.tests says why.
fn add_routes(edit router: http.Router<Text>, has_charts: Bool) {
  if has_charts { charts.add_routes(edit router) }
  accounts.add_routes(edit router)
  ascents.add_routes(edit router)
  logbooks.add_routes(edit router)
  reports.add_routes(edit router)
  shares.add_routes(edit router)
  router.health("/healthz", () => true)
}

fn main() { serve(has_charts: true) }

// HOSTS lists the names that the server answers to, and DATABASE_URL names the database.
fn serve(has_charts: Bool) {
  system.private_file_modes()  // so that this machine's other users can't read what it saves
  host = settings.host("HOST") else "127.0.0.1"
  port = settings.port("PORT") else 8080
  http_config = http.Config { max_body: 65_536 }

  // Check the settings first, since a migration can't be undone.
  http_config.validate(host)

  // Transactions behave as if they ran one at a time, across all copies of the server. So what a
  // handler has checked is still true when it commits.
  var opened = db.open_from_settings(db.all_serializable())
  opened.migrate<database.Migrations>()

  cores.each(config.core_count(port), _ => {
    with Db = opened, session.Sessions = session_sql.in_db() {
      http.serve(
        host,
        port,
        http_config,
        request => members_sql.identify_caller(request, database.accounts),
        http.json_errors,
        router => add_routes(edit router, has_charts),
        order: parameters.RefuseStrays {},
      )
    }
  })
}
