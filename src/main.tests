// These tests run the real server beside an empty database, on a simulated network and clock.
import keys { FakeKeys }
import sql
import server/db { Schema }
import server/scenarios { anonymous }
import server/test_db

with scenarios

// The test database accepts any client, so its password is empty.
with Keys, KeyChecks = FakeKeys.with_keys([("DATABASE_URL", "".bytes)])

test "sites are listed" {
  inserts: [Sql] = ["insert into site (name, max_deviation) values ('Flow 1', 50)"]
  test_db.run(main, database.Migrations.steps, inserts: inserts, () => {
    expect anonymous().get("/sites").text_at("items.0.name") == "Flow 1"
  })
}
