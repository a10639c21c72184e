// The tests in scenes/ run the real server beside a database, on a simulated network and clock.
// They start it through these functions, since only this file can name `main`.
import sql
import server/db { Schema }
import server/test_db

pub fn with_server(scene: fn()) { test_db.run(main, database.Migrations.steps, scene) }

// The server starts on a database that has had just these migrations, and has these rows.
pub fn with_database(migrations: [db.Step], rows: Sql, scene: fn()) {
  test_db.run(main, migrations, inserts: [rows], scene)
}
