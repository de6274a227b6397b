// Starts the real server for the tests in scenes/, beside its own database and on a simulated
// network and clock. The clock starts on 2027-03-01.
import keys { FakeKeys }
import sql
import server/db { Schema }
import server/scenarios { run_command }
import server/test_db

pub fn with_server(scene: fn()) { test_db.run(main, database.Migrations.steps, scene) }

// Starts the server on a database that has run only an earlier release's migrations, and has rows.
pub fn with_upgraded_server(release: [db.Step], rows: [Sql], scene: fn()) {
  test_db.run(main, release, inserts: rows, scene)
}

fn expect_token_refused() {
  test_db.run(main, database.Migrations.steps, autostart: false, () => {
    ended = run_command("")
    expect ended.exit_code == 2 and ended.stderr.contains("ADMIN_TOKEN")
  })
}

test "the server doesn't start without ADMIN_TOKEN"
    with scenarios, Keys, KeyChecks = FakeKeys.with_keys([("DATABASE_URL", "".bytes)]) {
  expect_token_refused()
}

test "the server doesn't start with an ADMIN_TOKEN of under 16 bytes"
    with scenarios,
      Keys, KeyChecks =
        FakeKeys.with_keys([("DATABASE_URL", "".bytes), ("ADMIN_TOKEN", "only 15 letters".bytes)]) {
  expect_token_refused()
}
