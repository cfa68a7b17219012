// Runs the real server beside a database, on a simulated network and clock. The scenes that call it
// are in scenes/, by subject, and each file there begins with the rules that it covers.
import sql
import server/db { Schema }
import server/test_db

with main

pub fn with_server(scene: fn()) { test_db.run(main, database.Migrations.steps, scene) }

// Starts the server on what an older build left: its first `migrated` migrations, and its `rows`.
pub fn with_old_database(rows: Sql, migrated: Int, scene: fn()) {
  test_db.run(main, database.Migrations.steps[..migrated], inserts: [copy rows], scene)
}
