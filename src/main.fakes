// Runs the real server beside a database of its own, on a simulated network and clock. The tests
// that do so are in scenes/, by subject. Each file there gets these fakes by `with main`.
import keys { FakeKeys }
import sql
import server/db { Schema }
import server/scenarios
import server/test_db

with scenarios

pub const admin_token: Str = "the admin's token for tests"

// The test database accepts any client, so its password is empty.
with Keys, KeyChecks =
  FakeKeys.with_keys([("DATABASE_URL", "".bytes), ("ADMIN_TOKEN", admin_token.bytes)])

// The database is empty, unless a test of an upgrade gives the `rows` that an older build left, and
// the number of `migrations` that it had run.
pub fn with_server(
  rows: [Sql] = [],
  migrations: Int = database.Migrations.steps.size,
  scene: fn(),
) {
  test_db.run(main, database.Migrations.steps[..migrations], inserts: rows, scene)
}
