// Plays a class twice, with and without Ann's work or an instructor's reference, and compares all
// that Bo is sent, byte for byte.
import keys
import server/scenarios { Reply, TestClient }
import server/two_worlds
import ./helpers {
  add_site, enroll, execute, id_of, insert_fits, line, lock_and_release, lock_site, log_in, plane,
  put_reference, search, send_fit, test_keys, with_server,
}

with scenarios
with Keys, keys.KeyChecks = test_keys()

// Ann revises the specimen that Bo has fitted, goes over the limit, and starts a second site.
fn submit_as_ann(ann: TestClient, flow: Int, dike: Int) -> Reply {
  _ = send_fit(ann, flow, "a", 1210, -430)
  _ = send_fit(ann, flow, "a", 1220, -440, kind: "plane")
  _ = send_fit(ann, flow, "c", 1230, -450, deviation: 77)
  _ = send_fit(ann, dike, "a", 1240, -460)
  send_fit(ann.with_header("idempotency-key", "same"), flow, "b", 1250, -470)
}

// Each of these replies is compared between the worlds.
fn work_as_bo(bo: TestClient, flow: Int, dike: Int) {
  expect send_fit(bo.with_header("idempotency-key", "same"), flow, "b", 200, 400).status() == 201
  expect send_fit(bo, flow, "c", 300, 400, deviation: 60).status() == 201
  expect send_fit(bo, flow, "z", 300, 400).status() == 400
  for site in [flow, dike] {
    _ = bo.get("/sites/{site}/mean")
    expect bo.get("/sites/{site}/means/{id_of("bo")}").status() == 200
    expect bo.get("/sites/{site}/means/{id_of("ann")}").status() == 404
  }

  for filter in ["is_latest", "not is_latest", "is_over_limit", `student = "ann"`, "id <= 100"] {
    expect search(bo, filter, "-deviation").status() == 200
  }

  for filter in ["angle = null", "angle > 100", `verdict = "over_limit"`] {
    expect search(bo, filter, "-angle").status() == 200
  }

  // A page's `next` has its last fit's sort keys.
  expect bo.get("/fits?sort=verdict,angle&limit=1").contains(`"next"`)

  first = bo.get("/fits?sort=declination&limit=2")
  expect bo.get("/fits?sort=declination&after={first.text_at("next")}").int_at("items.size") == 1
}

// This plays the class with Ann's work and without it. Bo then tries every route in both worlds.
test "a student can't tell what a classmate has submitted" {
  set_time_limit(10m)
  two_worlds.run(with_server, worlds => {
    prof = log_in("prof")
    (ann, bo, cy) = (enroll(prof, "ann"), enroll(prof, "bo"), enroll(prof, "cy"))
    (flow, dike) = (add_site(prof, "Flow 1"), add_site(prof, "Dike"))
    _ = send_fit(bo, flow, "a", 100, 400)

    _ = worlds.secretly(ann, outsiders: [bo], () => submit_as_ann(ann, flow, dike))

    // A gap in the ids may show that Ann has submitted, so make it the same in both worlds.
    execute("select setval('fit_id_seq', 100)")
    work_as_bo(bo, flow, dike)

    // One site stays open. The other's mean shows nothing of Ann's, since newer fits replace hers.
    _ = send_fit(cy, flow, "a", 0, 500)
    _ = put_reference(prof, flow, 50, ["a", "b", "c"].map(specimen => line(specimen, 100, 400)))
    lock_and_release(prof, flow)
    expect bo.get("/sites/{flow}/marks/{id_of("bo")}").int_at("matches") == 1
    expect bo.get("/sites/{flow}/marks/{id_of("ann")}").status() == 404
  })
}

test "until a site is released, a student can't tell whether it has a reference" {
  set_time_limit(10m)
  two_worlds.run(with_server, worlds => {
    prof = log_in("prof")
    (_, bo) = (enroll(prof, "ann"), enroll(prof, "bo"))
    (flow, dike, sill) = (add_site(prof, "Flow 1"), add_site(prof, "Dike"), add_site(prof, "Sill"))
    _ = send_fit(bo, dike, "a", 100, 400)

    // Of the secret's two sites, one is open and one is locked. A third is released in both worlds.
    _ = lock_site(prof, dike)
    _ = put_reference(prof, sill, 50, [line("a", 100, 400)])
    lock_and_release(prof, sill)
    _ = worlds.secretly(prof, outsiders: [bo], () => {
      _ = put_reference(prof, flow, 70, [
        line("b", 0, 0),
        line("a", 1210, -430),
        plane("d", 1220, -440),
        line("c", 0, 0),
      ])
      put_reference(prof, dike, 80, [line("a", 1230, -450)])
    })

    work_as_bo(bo, flow, dike)
    for site in [flow, dike, sill] {
      for view in ["reference", "marks/{id_of("bo")}"] {
        expect bo.get("/sites/{site}/{view}").status() == if site == sill { 200 } else { 403 }
      }
    }
  })
}

test "a classmate's fits don't count toward a student's quota" {
  with_server(() => {
    prof = log_in("prof")
    (ann, bo, site) = (enroll(prof, "ann"), enroll(prof, "bo"), add_site(prof, "Flow 1"))
    _ = send_fit(ann, site, "a", 0, 0)
    insert_fits("ann", "a", revisions: List.filled_by(1998, at => at + 2))

    expect send_fit(ann, site, "a", 0, 0).int_at("revision") == 2000
    expect send_fit(ann, site, "b", 0, 0).text_at("code") == "too_many_fits"
    expect send_fit(bo, site, "a", 0, 0).int_at("revision") == 1
    expect send_fit(ann, add_site(prof, "Dike"), "a", 0, 0).int_at("revision") == 1
  })
}
