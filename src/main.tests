// Runs the real server beside a database, on a simulated network and clock. The scenes that call it
// are in scenes/, by subject, and each file there begins with the rules that it covers.
import keys { FakeKeys }
import sql
import server/db { Schema }
import server/scenarios
import server/test_db

with scenarios

pub fn with_server(scene: fn()) { test_db.run(main, database.Migrations.steps, scene) }

// Starts the server on what an older build left: its first `migrated` migrations, and its `rows`.
pub fn with_old_database(rows: Sql, migrated: Int, scene: fn()) {
  test_db.run(main, database.Migrations.steps[..migrated], inserts: [copy rows], scene)
}

fn expect_to_stop_for_its_token() {
  test_db.run(main, database.Migrations.steps, autostart: false, () => {
    ended = scenarios.run_command("")
    expect ended.exit_code == 2 and ended.stderr.contains("ADMIN_TOKEN") and ended.stdout == ""
  })
}

test "the server doesn't start without an admin's token"
    with Keys, KeyChecks = FakeKeys.with_keys([("DATABASE_URL", "".bytes)]) {
  expect_to_stop_for_its_token()
}

test "the server doesn't start with an admin's token of 15 bytes"
    with Keys, KeyChecks =
      FakeKeys.with_keys([("DATABASE_URL", "".bytes), ("ADMIN_TOKEN", "123456789012345".bytes)]) {
  expect_to_stop_for_its_token()
}
