// These tests run the real server beside an empty database, on a simulated network and clock. The
// clock starts on 2027-03-01.
import sql
import server/db { Schema }
import server/test_db

with main

pub fn with_server(scene: fn()) { test_db.run(main, database.Migrations.steps, scene) }

// Starts the server on a database that has run only an earlier release's migrations, and has rows.
pub fn with_upgraded_server(release: [db.Step], rows: [Sql], scene: fn()) {
  test_db.run(main, release, inserts: rows, scene)
}
