// Tests of the whole server. Each feature's are beside its module.
import json
import keys
import sql
import server/access_test { Customer }
import server/scenarios
import server/test_db
import ./helpers {
  add_site, enroll, execute, id_of, insert_fits, line, lock_and_release, lock_site, log_in,
  put_reference, release_site, send_fit, test_keys, with_server,
}

with scenarios
with Keys, keys.KeyChecks = test_keys()

test "a new portal has no sites" {
  with_server(() => {
    expect log_in("prof").get("/sites").int_at("items.size") == 0
  })
}

fn is_refused(statement: sql.Statement) -> Bool {
  execute(statement) catch _ { return true }
  false
}

fn is_fit_refused(revision: Int, declination: Int, inclination: Int) -> Bool {
  insert_fits("ann", "a", [revision], declination, inclination) catch _ { return true }
  false
}

test "the database itself keeps fits in range and final, and locked sites as they are" {
  with_server(() => {
    prof = log_in("prof")
    (ann, site) = (enroll(prof, "ann"), add_site(prof, "Flow 1"))
    _ = send_fit(ann, site, "a", 0, 0)
    expect not is_fit_refused(2, 3599, -900)
    expect is_fit_refused(3, 3600, 0) and is_fit_refused(3, -1, 0) and is_fit_refused(3, 0, 901)
    expect is_refused("update fit set deviation = 0") and is_refused("delete from fit")
    expect not is_refused("update site set max_deviation = 60")
    expect is_refused("update site set released_at = now()")

    _ = lock_site(prof, site)
    expect is_fit_refused(3, 0, 0)
    expect is_refused("update site set max_deviation = 70")
    expect is_refused("update site set locked_at = null")
    expect is_refused("update site set name = 'Dike'")
    expect is_refused("update site set released_at = now(), max_deviation = 70")

    expect not is_refused("update site set released_at = now()")
    expect is_refused("update site set released_at = null")
    expect is_refused("update site set released_at = released_at + interval '1 day'")
    expect is_refused("update site set max_deviation = 70")
  })
}

test "a site that was locked before there were references can be released" {
  older = database.Migrations.steps[..16]  // The last of these is create_code.
  inserts: [Sql] = [
    "insert into site (name, max_deviation, locked_at) values ('Flow 1', 50, now())",
    "insert into specimen (site_id, name) values (1, 'a')",
  ]
  test_db.run(main, older, settings: helpers.settings, inserts: inserts, () => {
    prof = log_in("prof")
    (ann, before) = (enroll(prof, "ann"), prof.get("/sites/1"))
    expect before.json_at("released_at") == "null"
    reference = put_reference(prof, 1, 50, [line("a", 100, 500)])
    expect release_site(prof, 1).text_at("locked_at") == before.text_at("locked_at")
    expect ann.get("/sites/1/reference").body == reference.body
  })
}

fn set_up_student(name: Str) -> Customer {
  prof = log_in("prof")
  (student, site) =
    (enroll(prof, name), add_site(prof, "Site {prof.get("/sites").int_at("items.size")}"))
  for specimen in ["a", "b"] { _ = send_fit(student, site, specimen, 100, 400) }
  _ = put_reference(prof, site, 50, [line("a", 100, 500)])
  released = add_site(prof, "Released {site}")
  _ = send_fit(student, released, "a", 100, 400)
  _ = put_reference(prof, released, 50, [line("a", 100, 500)])
  lock_and_release(prof, released)
  _ = student.get("/sites/{released}/reference")
  _ = student.get("/sites/{released}/marks/{id_of(name)}")
  _ = student.get("/sites/{site}/means/{id_of(name)}")
  _ = student.get("/fits?after={student.get("/fits?limit=1").text_at("next")}")
  _ = student.get("/fits?filter=is_latest&sort=-id")
  _ = prof.get("/fits.csv?filter=is_latest&sort=-id")
  for again in [false, true] {
    body = json.object().put("name", "guest {site}").put("role", "student").put("again", again)
    expect prof.post("/members", body.finish()).status() == 201
  }

  Customer {
    people: [student],
    staff: [prof],
    staff_only: [
      "/members/*",
      "POST /sites",
      "/sites/:id/specimens",
      "/sites/:id/limit",
      "/sites/:id/lock",
      "PUT /sites/:id/reference",
      "/sites/:id/release",
      "/fits.csv",
      "/means.csv",
      "/marks.csv",
      "/grades.csv",
    ],
  }
}

// This finds each route by itself, and fails if one student can see or change another's data.
test "each route keeps students apart" {
  set_time_limit(5m)
  access_test.run(with_server, set_up_student, [
    :shared("GET /sites"),
    :shared("GET /sites/:id"),
    :shared("GET /sites/:id/mean"),
    :shared("GET /sites/:id/reference"),
    :shared_input("POST /join", "code"),
    :shared_input("POST /sites/:id/fits", "id"),
    :shared_input("GET /sites/:id/means/:student_id", "id"),
    :shared_input("GET /sites/:id/marks/:student_id", "id"),
  ])
}
