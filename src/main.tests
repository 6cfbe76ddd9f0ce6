// How the tests in scenes/ start the real server: beside an empty database, on a simulated network
// and clock. The clock starts on 2027-03-01.
import sql
import server/db { Schema }
import server/test_db

pub fn with_server(scene: fn()) { test_db.run(main, database.Migrations.steps, scene) }

// The database has had just its first `steps` migrations, and then these rows. The server runs the
// other migrations as it starts.
pub fn with_older_database(steps: Int, rows: [Sql], autostart: Bool = true, scene: fn()) {
  test_db.run(main, database.Migrations.steps[..steps], autostart, inserts: rows, scene)
}

// `two_worlds` tries each word that it has seen in each input. With all the grades of /systems,
// which reads no data, that takes five times as long.
pub fn with_server_but_no_charts(scene: fn()) {
  test_db.run(main_without_charts, database.Migrations.steps, scene)
}

fn main_without_charts() -> u8 {
  serve(has_charts: false) catch _ { return 1 }
  0
}
