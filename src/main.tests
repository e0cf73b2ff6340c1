// Runs the real server beside an empty database, on a simulated network and clock. The tests that
// use it are in scenes/, where requests.tests and team.tests have the helpers that they share.
import keys { FakeKeys }
import sql
import server/db { Schema }
import server/test_db
import ./scenes/team { admin_token }

// The test database accepts any client, so its password is empty.
pub fn server_keys() -> FakeKeys {
  FakeKeys.with_keys([("DATABASE_URL", "".bytes), ("ADMIN_TOKEN", admin_token.bytes)])
}

// The database has had the migrations in `steps`, and the server runs the rest as it starts.
pub fn run_scene(
  steps: [db.Step] = database.Migrations.steps,
  inserts: [Sql] = [],
  settings: [Str] = [],
  scene: fn(),
) {
  test_db.run(main, steps, settings: settings, inserts: inserts, scene)
}

pub fn with_server(scene: fn()) { run_scene(scene: scene) }

pub fn with_saved_rows(rows: Sql, scene: fn()) { run_scene(inserts: [rows], scene: scene) }

pub fn with_named_server(scene: fn()) {
  run_scene(settings: ["HOSTS=notices.example"], scene: scene)
}
