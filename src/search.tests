import keys
import server/db
import server/scenarios { TestClient }
import server/test_db
import ./helpers {
  add_site, enroll, id_of, ids_in, log_in, search, send_fit, test_keys, with_server,
}

with scenarios
with Keys, keys.KeyChecks = test_keys()

// Submits the fits 1 to 5, and returns the instructor and Bo.
fn set_up_class() -> (TestClient, TestClient) {
  prof = log_in("prof")
  (ann, bo) = (enroll(prof, "ann"), enroll(prof, "bo"))
  (flow, dike) = (add_site(prof, "Flow 1"), add_site(prof, "Dike"))
  _ = send_fit(ann, flow, "a", 100, 400, deviation: 30)
  _ = send_fit(ann, flow, "a", 200, 400, deviation: 50)
  _ = send_fit(bo, flow, "a", 300, 400, deviation: 51, kind: "plane")
  _ = send_fit(bo, flow, "b", 400, 400, deviation: 10)
  _ = send_fit(ann, dike, "a", 500, 400, deviation: 20)
  (prof, bo)
}

test "an instructor filters, sorts and pages the class's submissions" {
  with_server(() => {
    (prof, _) = set_up_class()
    expect ids_in(prof.get("/fits")) == [1, 2, 3, 4, 5]
    expect ids_in(search(prof, `student = "ann" and site starts_with "Flow"`)) == [1, 2]
    expect ids_in(search(prof, `kind = "plane" or declination > 400`)) == [3, 5]
    expect ids_in(search(prof, "not is_latest")) == [1]
    expect ids_in(search(prof, "is_over_limit")) == [3]
    expect ids_in(search(prof, "submitted_at > 2027-01-01T00:00:00Z", "-deviation"))
      == [3, 2, 1, 5, 4]

    // Ties go by id, in the same direction.
    first = prof.get("/fits?sort=-student&limit=3")
    expect ids_in(first) == [4, 3, 5]
    expect ids_in(prof.get("/fits?sort=-student&after={first.text_at("next")}")) == [2, 1]
  })
}

test "a student's search finds only their own fits" {
  with_server(() => {
    (_, bo) = set_up_class()
    expect ids_in(bo.get("/fits")) == [3, 4]
    expect ids_in(search(bo, `student = "ann" or id = 1`)).is_empty()
  })
}

test "a search and a mean take the same fit as the latest, however revisions are numbered" {
  with_server(() => {
    (_, bo) = set_up_class()
    with db.Pool = db.new_pool(), db.Db = test_db.of_scene() {
      for revision in [3, 2] {
        _ = db.execute("""
          insert into fit
            (student_id, site_id, specimen_id, revision, kind, declination, inclination, deviation)
          select student_id, site_id, specimen_id, {revision}, kind, 0, 0, 0 from fit where id = 4
          """)
      }
    }

    expect ids_in(search(bo, "is_latest and not is_over_limit")) == [7]
    expect bo.get("/sites/1/means/{id_of("bo")}").json_at("fit_ids") == "[7]"
  })
}

test "a bad search is refused, and a value isn't run as SQL" {
  with_server(() => {
    (prof, _) = set_up_class()
    for filter in ["grade = 1", `deviation = "low"`, "deviation >"] {
      expect search(prof, filter).status() == 400
    }

    expect search(prof, "", "grade").status() == 400
    expect ids_in(search(prof, `student = "' or true --"`)).is_empty()
  })
}
