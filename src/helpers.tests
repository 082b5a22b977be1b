// Helpers for tests that run the real server beside an empty database, on a simulated network and
// clock.
import csv
import json
import keys { FakeKeys }
import sql
import server/db { Schema }
import server/scenarios { Reply, TestClient, anonymous, as_user, start }
import server/sheets
import server/test_db
import ./database
import ./main

// The test database accepts any client, so its password is empty.
pub fn test_keys() -> FakeKeys { FakeKeys.with_keys([("DATABASE_URL", "".bytes)]) }

pub const settings: [Str] = ["INSTRUCTOR_NAME=prof", "INSTRUCTOR_PASSWORD=prof's password"]

pub fn with_server(scene: fn()) {
  test_db.run(main.main, database.Migrations.steps, settings: settings, scene)
}

pub fn restart_with(instructor: Str) {
  start(["INSTRUCTOR_NAME={instructor}", "INSTRUCTOR_PASSWORD={instructor}'s password"])
}

pub fn execute(statement: sql.Statement) {
  with db.Pool = db.new_pool(), db.Db = test_db.of_scene() { _ = db.execute(statement) }
}

pub fn try_login(name: Str, password: Str) -> Reply {
  anonymous().post("/login", json.object().put("name", name).put("password", password).finish())
}

pub fn log_in(name: Str) -> TestClient {
  as_user(name).with_login(try_login(name, "{name}'s password"))
}

pub fn invite(by: TestClient, name: Str, role: Str = "student") -> Reply {
  by.post("/members", json.object().put("name", name).put("role", role).finish())
}

pub fn invite_again(by: TestClient, name: Str, role: Str = "student") -> Reply {
  by.post("/members", json.object().put("name", name).put("role", role).put("again", true).finish())
}

pub fn reset(by: TestClient, id: Str) -> Reply { by.post("/members/{id}/reset", "") }

pub fn join(code: Str, password: Str) -> Reply {
  anonymous().post("/join", json.object().put("code", code).put("password", password).finish())
}

pub fn enroll(prof: TestClient, name: Str, role: Str = "student") -> TestClient {
  expect join(invite(prof, name, role).text_at("code"), "{name}'s password").status() == 204
  log_in(name)
}

pub fn id_of(name: Str) -> Text { try_login(name, "{name}'s password").text_at("id") }

// Its limit is 5 degrees, and its specimens are a, b, c and d.
pub fn add_site(prof: TestClient, name: Str) -> Int {
  specimens: List<Text> = ["a", "b", "c", "d"]
  body = json.object().put("name", name).put("max_deviation", 50).put("specimens", specimens)
  prof.post("/sites", body.finish()).int_at("id")
}

// The class of the owner's worked cases. Sites 1 and 2 have a limit of 50, and the specimens a to
// e.
pub data Course { prof: TestClient, ann: TestClient, bob: TestClient }

pub fn Course.new() -> Course {
  prof = log_in("prof")
  for name in ["Flow 1", "Flow 2"] {
    _ = prof.post("/sites/{add_site(prof, name)}/specimens", `{"specimens":["e"]}`)
  }

  Course { prof, ann: enroll(prof, "ann"), bob: enroll(prof, "bob") }
}

pub fn send_fit(
  student: TestClient,
  site: Int,
  specimen: Str,
  declination: Int,
  inclination: Int,
  deviation: Int = 10,
  kind: Str = "line",
) -> Reply {
  body = json.object()
    .put("specimen", specimen)
    .put("kind", kind)
    .put("declination", declination)
    .put("inclination", inclination)
    .put("deviation", deviation)
  student.post("/sites/{site}/fits", body.finish())
}

// Saves a line at site 1 for each of these revisions, in their order, without the route's checks.
pub fn insert_fits(
  student: Str,
  specimen: Str,
  revisions: [Int],
  declination: Int = 0,
  inclination: Int = 0,
  submitted_at: Str = "now",
) {
  execute("""
    insert into fit (student_id, site_id, specimen_id, revision, kind, declination, inclination,
      deviation, submitted_at)
    select (select id from st_member where name = {student}), 1,
      (select id from specimen where site_id = 1 and name = {specimen}),
      revision, 'line', {declination}, {inclination}, 0, {submitted_at}::text::timestamptz
    from unnest({revisions}::bigint[]) with ordinality as given (revision, place) order by place
    """)
}

pub data ReferenceFit is json.Json {
  specimen: Text,
  kind: Text,
  declination: Int,
  inclination: Int,
}

pub fn line(specimen: Str, declination: Int, inclination: Int) -> ReferenceFit {
  ReferenceFit { specimen, kind: "line", declination, inclination }
}

pub fn plane(specimen: Str, declination: Int, inclination: Int) -> ReferenceFit {
  ReferenceFit { specimen, kind: "plane", declination, inclination }
}

pub fn put_reference(
  by: TestClient,
  site: Int,
  tolerance: Int,
  fits: [ReferenceFit],
  drop: [Text] = [],
) -> Reply {
  var body = json.object().put("tolerance", tolerance).put("fits", fits)
  if not drop.is_empty() { body = body.put("drop", drop) }
  by.put("/sites/{site}/reference", body.finish())
}

pub fn lock_site(by: TestClient, site: Int) -> Reply { by.post("/sites/{site}/lock", "") }
pub fn release_site(by: TestClient, site: Int) -> Reply { by.post("/sites/{site}/release", "") }

pub fn lock_and_release(prof: TestClient, site: Int) {
  expect lock_site(prof, site).status() == 200
  expect release_site(prof, site).status() == 200
}

pub fn refusal_in(reply: Reply) -> Text { "{reply.status()} {reply.text_at("code")}" }

pub fn ids_in(reply: Reply) -> List<Int> {
  List.filled_by(reply.int_at("items.size"), at => reply.int_at("items.{at}.id"))
}

// Returns a field as a download would have it. Only a null is an empty cell.
fn cell_at(reply: Reply, path: Str) -> Text {
  value = reply.json_at(path)
  expect value != `""`
  if value == "null" { "" } else { value.replace(`"`, "") }
}

// Returns these fields as cells, joined by bars. Each one's path starts with `prefix`.
pub fn cells_in(reply: Reply, fields: [Str], prefix: Str = "") -> Text {
  fields.map(field => cell_at(reply, "{prefix}{field}")).join("|")
}

// Returns the cells of each item of the list that's at `prefix`, such as "items.".
pub fn rows_in(reply: Reply, fields: [Str], prefix: Str = "") -> List<Text> {
  List.filled_by(reply.int_at("{prefix}size"), at => cells_in(reply, fields, "{prefix}{at}."))
}

pub fn marks_in_search(reply: Reply) -> List<Text> {
  rows_in(reply, ["id", "angle", "verdict"], "items.")
}

pub fn marks_in_grade(reply: Reply) -> List<Text> {
  rows_in(reply, ["specimen", "fit_id", "angle", "verdict"], "marks.")
}

pub fn totals_in_grade(reply: Reply) -> Text {
  cells_in(reply, ["matches", "out_of", "mean_angle"])
}

pub fn search(client: TestClient, filter: Str, sort: Str = "") -> Reply {
  client.get("/fits?filter={filter.percent_encode()}&sort={sort}")
}

// Returns each row's cells, joined by bars.
pub fn table_in(reply: Reply) -> List<Text> {
  expect reply.header("content-type") == sheets.content_type
  csv.rows(reply.body.trim_prefix("\u{feff}"), ',').map(cells => cells.join("|"))
}
